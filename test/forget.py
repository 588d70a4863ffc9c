#!/usr/bin/env python3
# Asks the built server for rules while it forgets 150,000 addresses, and after a kill partway.
from concurrent.futures import ThreadPoolExecutor

from service import call, post, posted, start

old_pages = [{"url": f"/old/{name}.asp", "status": 404} for name in "ab"]
board = [{"url": f"/board/{n}.html", "status": 404, "referrer": "/"} for n in range(150_000)]


def rules():
    return [(it["from"], it["to"], it["visits"]) for it in call("GET", "/proposals")["rules"]]


def expect_no_rule():
    reply = call("GET", "/proposals", status=(200, 409))
    assert reply.get("rules") == [] or reply.get("error") == "incomplete", reply


def forget():
    call("DELETE", "/requests", status=204)


server = start()
try:
    call("PUT", "/pages", {"pages": ["/new/a.php", "/new/b.php"]})
    for is_killed in [False, True]:
        post(old_pages + [posted("/old/form.asp")] + board)
        assert rules() == []
        with ThreadPoolExecutor(1) as webmaster:
            forgotten = webmaster.submit(forget)
            while not forgotten.done():
                if not is_killed:
                    expect_no_rule()
                elif call("GET", "/totals")["failed_visits"] < len(board):
                    server.kill()
                    server.wait()
                    break

        if is_killed:
            server = start()
            expect_no_rule()
            forget()
        else:
            forgotten.result()

        assert rules() == []
        post(old_pages)
        assert rules() == [("/old/*.asp", "/new/*.php", 2)]
finally:
    server.kill()
    server.wait()
