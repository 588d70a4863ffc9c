#!/usr/bin/env python3
# Clears large folders on the built server.
import time
from concurrent.futures import ThreadPoolExecutor

from service import call, post, start


def missing(path, referrer=None):
    return {"url": path, "status": 404, "referrer": referrer}


def clear(folder):
    began = time.monotonic()
    reply = call("DELETE", f"/failures?folder={folder}")
    assert time.monotonic() - began < 10
    return reply["addresses"], reply["visits"]


def failures():
    reply = call("GET", "/failures?limit=1000")
    assert reply["total"] == len(reply["failures"])
    return {it["address"]: it["visits"] for it in reply["failures"]}


def a_large_folder_stays_cleared():
    global server
    post([missing(f"/board/{n}.html") for n in range(1, 150_001)] + [missing("/law/a.asp")])
    assert clear("/board/") == (150_000, 150_000)
    assert failures() == {"/law/a.asp": 1}
    server.kill()
    server.wait()
    server = start()
    assert failures() == {"/law/a.asp": 1}
    assert clear("/board/") == (0, 0)


def every_address_is_cleared_while_some_fail_again():
    call("DELETE", "/requests", status=204)
    paths = [f"/ข่าว/{n}.html" for n in range(200_000)]
    post([missing(path, "https://pantip.com/topic/1") for path in paths])
    batches = 0
    with ThreadPoolExecutor(1) as webmaster:
        cleared = webmaster.submit(clear, "/")
        while not cleared.done():
            post([missing(path) for path in paths[::2_000]])
            batches += 1

    addresses, visits = cleared.result()
    left = failures()
    assert addresses == 200_000 and set(left) <= set(paths[::2_000])
    assert visits + sum(left.values()) == 200_000 + 100 * batches
    assert call("GET", "/totals")["forgotten_visits"] == visits


# Together these are more than the store takes in one change.
def the_longest_addresses_lose_all_their_referrers_and_spellings():
    def spelled(n, way):
        return missing(f"/a/{n}/{'x' * (1_000 - way)}{'%78' * (880 + way)}", f"/{way}/{'x' * 1_970}")

    call("DELETE", "/requests", status=204)
    post([spelled(n, way) for n in range(300) for way in range(100)])
    assert clear("/a/") == (300, 30_000)
    assert failures() == {}


server = start()
try:
    a_large_folder_stays_cleared()
    every_address_is_cleared_while_some_fail_again()
    the_longest_addresses_lose_all_their_referrers_and_spellings()
finally:
    server.kill()
    server.wait()
