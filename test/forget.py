#!/usr/bin/env python3
# Asks the built server for rules while it forgets 150,000 addresses, and after a kill partway.
from concurrent.futures import ThreadPoolExecutor

from service import call, post, posted, start

old_pages = [{"url": f"/old/{name}.asp", "status": 404} for name in "ab"]
board = [{"url": f"/board/{n}.html", "status": 404, "referrer": "/"} for n in range(150_000)]


def rules():
    return [(it["from"], it["to"], it["visits"]) for it in call("GET", "/proposals")["rules"]]


def expect_no_rule():
    reply = call("GET", "/proposals", status=(200, 409))
    assert reply.get("rules") == [] or reply.get("error") == "incomplete", reply


def forget():
    call("DELETE", "/requests", status=204)


def while_it_runs(forgotten):
    while not forgotten.done():
        expect_no_rule()
    forgotten.result()


def after_a_kill(forgotten):
    global server
    while not forgotten.done() and call("GET", "/totals")["failed_visits"] >= len(board):
        pass
    server.kill()
    server.wait()
    server = start()
    expect_no_rule()
    forget()


server = start()
try:
    call("PUT", "/pages", {"pages": ["/new/a.php", "/new/b.php"]})
    for ask in [while_it_runs, after_a_kill]:
        post(old_pages + [posted("/old/form.asp")] + board)
        assert rules() == []
        with ThreadPoolExecutor(1) as webmaster:
            ask(webmaster.submit(forget))

        assert rules() == []
        post(old_pages)
        assert rules() == [("/old/*.asp", "/new/*.php", 2)]
finally:
    server.kill()
    server.wait()
