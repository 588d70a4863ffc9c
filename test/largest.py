#!/usr/bin/env python3
# Fills the built server to its limits over a real socket, and checks its reports.
from urllib.parse import quote

from service import Rule, Server, begin, call, failures, forget, missing, moved
from service import post, posted, proposals, rules, rules_in

# As deep as an address can be.
DEEP = "/ก" * 495


def spelled(path, n):
    """Returns the path in one of three spellings, using Python's own codecs."""
    return [path, quote(path), quote(path, encoding="cp874")][n % 3]


def linked(path, n):
    """Returns a failed visit in the nth spelling, from the nth page that links to it."""
    return missing(spelled(path, n), f"https://pantip.com/topic/{n}")


def tail(n):
    return f"{2550 + n % 17}/{n % 12 + 1}/ประกาศ-{n}"


def a_full_site_survives_a_kill(server):
    # 100,000 pages in 40 departments. Each department's folder was renamed, and .asp became .php.
    pages = [f"/กรม{n % 40}/{tail(n)}.php" for n in range(100_000)]
    begin([quote(page) for page in pages])

    # 200,000 addresses: renamed, with the old ending, gone, and in chains of two redirects.
    lines = [linked(f"/เก่า{n % 40}/{tail(n)}.php", n) for n in range(80_000)]
    lines += [linked(f"/กรม{n % 40}/{tail(n)}.asp", n) for n in range(50_000)]
    lines += [linked(f"/ลบแล้ว/{n}/หาย.html", n) for n in range(30_000)]
    for n in range(20_000):
        lines.append(moved(f"/go/{n}", f"/via/{n}"))
        lines.append(moved(f"/via/{n}", f"/เก่า{n % 40}/{tail(n)}.php"))

    # The same dead addresses in another spelling have to fit, as they need no more room.
    lines += [linked(f"/เก่า{n % 40}/{tail(n)}.php", n + 1) for n in range(2_000)]
    post(lines)

    # 200,000 forms, which have room of their own. The last is in the first department's old folder.
    forms = [f"/แบบฟอร์ม/{n}/send.php" for n in range(199_999)] + ["/เก่า0/send.cgi"]
    post([posted(path) for path in forms])

    server.kill_and_restart()
    assert call("GET", "/pages")["pages"] == pages
    assert call("GET", "/totals")["failed_visits"] == 162_000

    reply = call("GET", "/failures?limit=1000")
    assert reply["total"] == 160_000 and len(reply["failures"][0]["spellings"]) == 2

    reply = call("GET", "/redirects?limit=1000")
    assert (reply["total_chains"], reply["total_loops"]) == (20_000, 0)

    reply = proposals(limit=50, examples=1_000)
    first, *others = rules_in(reply)
    assert first == Rule("/*.asp", "/*.php", 50_000), first
    renamed = [Rule(f"/เก่า{n}/*", f"/กรม{n}/*", 2_050) for n in range(1, 40)]
    assert sorted(others) == sorted([Rule("/เก่า0/*.php", "/กรม0/*.php", 2_050)] + renamed), others
    assert (reply["dead_visits"], reply["rescued_visits"]) == (162_000, 132_000)

    forget()
    assert failures() == (0, {})


def a_full_batch_of_the_longest_addresses_is_rescued():
    begin([f"{DEEP}/{n}.php" for n in range(2_000)])
    post([missing(f"{DEEP}/{n}.asp", DEEP) for n in range(2_000)])
    assert proposals()["rescued_visits"] == 2_000


def the_longest_forms_are_kept_and_forgotten():
    begin([f"{DEEP}/{n}.php" for n in range(2_000)])
    a_dozen_folders = f"/{'a' * 160}" * 12
    post([posted(f"/{n}{a_dozen_folders}.php") for n in range(200_000)])
    post([linked(f"{DEEP}/0.asp", 0)])
    assert proposals()["rescued_visits"] == 1
    forget()


def a_full_sitemap_is_kept_and_replaced():
    # A title of 140 Thai letters takes 1,260 bytes in a sitemap.
    titles = [f"/{n}-{'ข่าว' * 35}" for n in range(100_000)]
    begin([f"https://moc.go.th{quote(title)}" for title in titles])
    assert call("GET", "/pages")["pages"] == titles
    begin([f"/new{n}/{n}.html" for n in range(100_000)])


def every_folder_suggests_a_rule_that_would_loop():
    begin([f"/new{n}/{n}.html" for n in range(100_000)])
    post([linked(f"/old{n}/{n}.html", 0) for n in range(100_000)])
    post([moved(f"/new{n}/y.html", f"/old{n}/y.html") for n in range(100_000)])
    assert rules() == []


def every_address_has_sixteen_lookalikes_and_hundreds_of_rules():
    begin([f"/s{n}/a/b/c/d/e/{n // 16}/index.php" for n in range(100_000)])
    post([linked(f"/o{n}/a/b/c/d/e/{n % 6_250}/index.asp", n) for n in range(200_000)])
    reply = proposals()
    assert (reply["dead_visits"], reply["rules"]) == (200_000, [])


with Server() as server:
    a_full_site_survives_a_kill(server)
    a_full_batch_of_the_longest_addresses_is_rescued()
    the_longest_forms_are_kept_and_forgotten()
    a_full_sitemap_is_kept_and_replaced()
    every_folder_suggests_a_rule_that_would_loop()
    every_address_has_sixteen_lookalikes_and_hundreds_of_rules()
