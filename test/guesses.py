#!/usr/bin/env python3
# Fills the built server with guesses that can't be proposed, and looks for the one rule that can.
from service import Rule, Server, begin, missing, moved, post, posted, proposals, rules_in, within


def expect_only_the_good_rule(pages, dead, others=()):
    """The good rule's one address has the fewest visits, so it's the last to suggest anything."""
    begin([*pages, "/new/good.html"])
    post([missing(path) for path in dead * 2 + ["/old/good.html"]] + list(others))
    for exceptions in [0, 1]:
        with within(30):
            reply = proposals(exceptions=exceptions)
        assert reply["dead_visits"] == 2 * len(dead) + 1
        assert rules_in(reply) == [Rule("/old/*", "/new/*", 1)], reply


def each_address_could_be_in_sixteen_places():
    pages = [f"/s{n}/a/b/c/{n // 16}/index.php" for n in range(99_984)]
    folders = ["old"] + [f"o{n}" for n in range(31)]
    dead = [f"/{folder}/a/b/c/{n}/index.php" for folder in folders for n in range(6_249)]
    expect_only_the_good_rule(pages, dead)


def each_guess_closes_a_loop(folder):
    count = range(99_999)
    pages = [f"/new{n}/{n}.html" for n in count]
    back = [moved(f"/new{n}/y{n}.html", f"{folder(n)}y{n}.html") for n in count]
    expect_only_the_good_rule(pages, [f"{folder(n)}{n}.html" for n in count], back)


def each_guess_captures_a_form():
    count, folders = range(99_999), "a/b/c/d/e/f/g/h"
    pages = [f"/new{n}/{folders}/{n}/index.php" for n in count]
    dead = [f"/old{n}/{folders}/{n}/index.php" for n in count]
    expect_only_the_good_rule(pages, dead, [posted(path.replace("index", "x/index")) for path in dead])


with Server():
    each_address_could_be_in_sixteen_places()
    each_guess_closes_a_loop(lambda n: "/old/")
    each_guess_closes_a_loop(lambda n: f"/old{n}/")
    each_guess_captures_a_form()
