#!/usr/bin/env python3
# Asks the built server for rules while it forgets 150,000 addresses, and after a kill partway.
from concurrent.futures import ThreadPoolExecutor

from service import Rule, Server, begin, call, forget, missing, post, posted, rules

old_pages = [missing(f"/old/{name}.asp") for name in "ab"]
board = [missing(f"/board/{n}.html", "/") for n in range(150_000)]


def post_a_form_beside_a_full_board():
    begin(["/new/a.php", "/new/b.php"])
    post(old_pages + [posted("/old/form.asp")] + board)
    assert rules() == []


def expect_no_rule():
    reply = call("GET", "/proposals", status=(200, 409))
    assert reply.get("rules") == [] or reply.get("error") == "incomplete", reply


def expect_a_fresh_count():
    assert rules() == []
    post(old_pages)
    assert rules() == [Rule("/old/*.asp", "/new/*.php", 2)]


def no_rule_is_proposed_while_it_forgets():
    post_a_form_beside_a_full_board()
    with ThreadPoolExecutor(1) as webmaster:
        forgotten = webmaster.submit(forget)
        while not forgotten.done():
            expect_no_rule()

    forgotten.result()
    expect_a_fresh_count()


def no_rule_is_proposed_after_a_kill_partway(server):
    post_a_form_beside_a_full_board()
    with ThreadPoolExecutor(1) as webmaster:
        forgotten = webmaster.submit(forget)
        while not forgotten.done() and call("GET", "/totals")["failed_visits"] >= len(board):
            pass
        server.kill_and_restart()

    expect_no_rule()
    forget()
    expect_a_fresh_count()


with Server() as server:
    no_rule_is_proposed_while_it_forgets()
    no_rule_is_proposed_after_a_kill_partway(server)
