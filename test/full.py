#!/usr/bin/env python3
# Posts more addresses and forms than the built server has room for.
from concurrent.futures import ThreadPoolExecutor
from datetime import datetime, timedelta, timezone

from service import Rule, Server, begin, call, failures, forget, missing, moved
from service import post, posted, proposals, rules, served


def by_robot(line):
    return {**line, "user_agent": "Googlebot/2.1"}


def hours_ago(hours, line):
    return {**line, "time": (datetime.now(timezone.utc) - timedelta(hours=hours)).isoformat()}


def refusal():
    reply = call("GET", "/proposals", status=409)
    assert reply["error"] == "incomplete", reply
    return reply["message"]


def visits():
    totals = call("GET", "/totals")
    return totals["failed_visits"], totals["forgotten_visits"]


def the_oldest_of_the_least_visited_gives_way(server):
    def check():
        assert rules() == [Rule("/old/*.html", "/new/*.html", 6)]
        assert proposals()["dead_visits"] == 200_004
        assert visits() == (200_005, 1)

    begin(["/new/a.html"])
    junk = [missing(f"/junk/{n}") for n in range(1, 200_000)]
    junk[6] = hours_ago(1, junk[6])
    post([missing("/old/a.html")] * 5 + junk)
    post([missing("/old/a.html"), served("/old/report.pdf")])
    check()
    post([by_robot(missing(f"/scan/{n}")) for n in range(2_000)])
    check()
    server.kill_and_restart()
    check()

    # Addresses with as many visits are in order, so /junk/7 would be just before /junk/70.
    kept = sorted(line["url"] for line in junk if line["url"] != "/junk/7")
    at = kept.index("/junk/70")
    reply = call("GET", f"/failures?offset={at}&limit=2")
    assert [it["address"] for it in reply["failures"]] == kept[at - 1 : at + 1]
    assert reply["total"] == 199_999


def a_redirect_and_a_listed_page_stay():
    begin(["/new/a.html", "/docs/b.html"])
    post([missing("/old/a.html"), missing("/files/b.html")] * 2)
    post([missing("/docs/b.html"), moved("/new/c.html", "/old/c.html")])
    junk = [missing(f"/junk/{n}") for n in range(1, 250_001)]
    with ThreadPoolExecutor(5) as web_servers:
        list(web_servers.map(post, [junk[n::5] for n in range(5)]))

    assert rules() == []
    total, shown = failures(3)
    assert total == 199_999 and shown["/docs/b.html"] == (1, "listed")
    assert visits() == (250_005, 50_004)


def a_redirect_that_goes_unkept_stops_the_proposals(server):
    begin(["/new/a.html"])
    post([missing("/old/a.html")] * 10)
    post([by_robot(moved(f"/cal?d={n}", "/")) for n in range(1, 200_000)])
    assert rules() == [Rule("/old/*", "/new/*", 10)]
    post([by_robot(moved("/cal?d=200000", "/"))])
    assert "redirect" in refusal()
    server.kill_and_restart()
    assert "until DELETE /requests" in refusal()
    assert failures(1) == (1, {"/old/a.html": (10, "dead")})
    assert call("GET", "/redirects")["total_loops"] == 0
    forget()
    assert rules() == []


def a_form_that_goes_unkept_stops_them_for_a_week():
    for hours in [None, 8 * 24]:
        begin(["/new/a.html"])
        post([missing("/old/a.html")] + [posted(f"/junk/{n}") for n in range(1, 200_001)])
        form = posted("/old/send.php")
        post([missing("/old/a.html"), hours_ago(hours, form) if hours else form])
        assert failures(1) == (1, {"/old/a.html": (2, "dead")})
        if hours:
            assert rules() == [Rule("/old/*", "/new/*", 2)]
        else:
            assert "form" in refusal()


def the_largest_addresses_give_way_in_one_batch():
    def spelled(n, way):
        url = f"/{n}/{'x' * (1_000 - way)}{'%78' * (970 + way)}"
        return missing(url, f"/{way}/{pad}")

    begin(["/new/a.html"])
    pad = "x" * 1_970
    post([spelled(n, way) for n in range(2_000) for way in range(9)])
    post([moved(f"/{n}", "/") for n in range(198_000)])
    post([moved(f"/go/{n}/{pad}", f"/{pad}") for n in range(2_000)])
    assert visits() == (18_000, 18_000)

    # The store takes a change of that size, but the list of pages keeps its own limit.
    call("PUT", "/pages", {"pages": [f"/{n}/{pad}" for n in range(35_000)]}, status=413)


with Server() as server:
    the_oldest_of_the_least_visited_gives_way(server)
    a_redirect_and_a_listed_page_stay()
    a_redirect_that_goes_unkept_stops_the_proposals(server)
    a_form_that_goes_unkept_stops_them_for_a_week()
    the_largest_addresses_give_way_in_one_batch()
