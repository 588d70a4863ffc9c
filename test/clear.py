#!/usr/bin/env python3
# Clears large folders on the built server.
from concurrent.futures import ThreadPoolExecutor

from service import Server, begin, call, failures, missing, post, within


def clear(folder):
    with within(10):
        reply = call("DELETE", f"/failures?folder={folder}")
    return reply["addresses"], reply["visits"]


def a_large_folder_stays_cleared(server):
    begin()
    post([missing(f"/board/{n}.html") for n in range(1, 150_001)] + [missing("/law/a.asp")])
    assert clear("/board/") == (150_000, 150_000)
    assert failures() == (1, {"/law/a.asp": (1, "dead")})
    server.kill_and_restart()
    assert failures() == (1, {"/law/a.asp": (1, "dead")})
    assert clear("/board/") == (0, 0)


def every_address_is_cleared_while_some_fail_again():
    begin()
    paths = [f"/ข่าว/{n}.html" for n in range(200_000)]
    post([missing(path, "https://pantip.com/topic/1") for path in paths])
    batches = 0
    with ThreadPoolExecutor(1) as webmaster:
        cleared = webmaster.submit(clear, "/")
        while not cleared.done():
            post([missing(path) for path in paths[::2_000]])
            batches += 1

    addresses, visits = cleared.result()
    total, left = failures()
    assert total == len(left)
    assert addresses == 200_000 and set(left) <= set(paths[::2_000])
    assert visits + sum(count for count, _ in left.values()) == 200_000 + 100 * batches
    assert call("GET", "/totals")["forgotten_visits"] == visits


# Together these are more than the store takes in one change.
def the_longest_addresses_lose_all_their_referrers_and_spellings():
    def spelled(n, way):
        return missing(f"/a/{n}/{'x' * (1_000 - way)}{'%78' * (880 + way)}", f"/{way}/{'x' * 1_970}")

    begin()
    post([spelled(n, way) for n in range(300) for way in range(100)])
    assert clear("/a/") == (300, 30_000)
    assert failures() == (0, {})


with Server() as server:
    a_large_folder_stays_cleared(server)
    every_address_is_cleared_while_some_fail_again()
    the_longest_addresses_lose_all_their_referrers_and_spellings()
