#!/usr/bin/env python3
# Asks the built server for rules with exceptions, when its list and its addresses are full.
from service import Rule, Server, begin, missing, moved, post, posted, rules, served, within


def fifty_forms_are_excepted_from_a_full_folder():
    begin([f"/new/{n}.php" for n in range(1, 100_001)])
    post([missing(f"/law/{n}.asp") for n in range(1, 100_001)])
    forms = [f"/law/form{n}.asp" for n in range(1, 51)]
    post([posted(path) for path in forms])

    except_forms = [(path, 1, "in_use") for path in sorted(forms)]
    rule = Rule("/law/*.asp", "/new/*.php", 100_000, except_forms)
    for exceptions, expected in [(50, [rule]), (49, [])]:
        with within(10):
            assert rules(limit=50, exceptions=exceptions) == expected


def a_whole_site_moves_under_a_language():
    pages = [f"/กรม{n % 40}/{2550 + n % 17}/{n % 12 + 1}/ประกาศ-{n}.php" for n in range(100_000)]
    begin([f"/th{page}" for page in pages])
    post([missing(page) for page in pages])
    post([served(f"/files{n % 24}/{n}.php") for n in range(60_000)])
    post([moved(f"/go/{n}", f"/files23/{n}.php") for n in range(40_000)])
    post([posted(f"/แบบฟอร์ม{n % 25}/{n}/send.php") for n in range(200_000)])

    folders = [(f"/files{n}/*", 2_500, "in_use") for n in range(24)]
    folders += [(f"/แบบฟอร์ม{n}/*", 8_000, "in_use") for n in range(25)]
    folders += [("/th/*", 100_000, "listed")]
    assert rules(limit=50, exceptions=50) == [Rule("/*", "/th/*", 100_000, sorted(folders))]
    found = rules(limit=50, exceptions=49)
    assert [(it.visits, it.exceptions) for it in found] == [(2_500, [])] * 40


def fifty_rules_have_fifty_exceptions_each():
    def tail(n):
        return f"{n % 50}/a/b/c/d/{n}/index"

    begin([f"/new{tail(n)}.php" for n in range(100_000)])
    post([missing(f"/old{tail(n)}.asp") for n in range(100_000)])
    post([moved(f"/go/{n}", f"/old{n % 50}/a/b/c/d/form49/{n}/index.asp") for n in range(100_000)])
    post([posted(f"/old{n % 50}/a/b/c/d/form{n // 50 % 50}/{n}/index.asp") for n in range(200_000)])
    found = rules(limit=50, exceptions=50)
    assert [(it.visits, len(it.exceptions)) for it in found] == [(2_000, 50)] * 50


with Server():
    fifty_forms_are_excepted_from_a_full_folder()
    a_whole_site_moves_under_a_language()
    fifty_rules_have_fifty_exceptions_each()
