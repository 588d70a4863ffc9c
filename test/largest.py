#!/usr/bin/env python3
# Fills the built server to its limits over a real socket, kills it, and checks its reports.
from urllib.parse import quote

from service import Server, call, missing, moved, post, posted


def spelled(path, n):
    """Returns the path in one of three spellings, using Python's own codecs."""
    return [path, quote(path), quote(path, encoding="cp874")][n % 3]


def linked(path, n):
    """Returns a failed visit in the nth spelling, from the nth page that links to it."""
    return missing(spelled(path, n), f"https://pantip.com/topic/{n}")


def tail(n):
    return f"{2550 + n % 17}/{n % 12 + 1}/ประกาศ-{n}"


# 100,000 pages in 40 departments. Each department's folder was renamed, and .asp became .php.
pages = [f"/กรม{n % 40}/{tail(n)}.php" for n in range(100_000)]

# 200,000 addresses: renamed, with the old ending, gone for good, and redirected in chains of two.
lines = [linked(f"/เก่า{n % 40}/{tail(n)}.php", n) for n in range(80_000)]
lines += [linked(f"/กรม{n % 40}/{tail(n)}.asp", n) for n in range(50_000)]
lines += [linked(f"/ลบแล้ว/{n}/หาย.html", n) for n in range(30_000)]
for n in range(20_000):
    lines.append(moved(f"/go/{n}", f"/via/{n}"))
    lines.append(moved(f"/via/{n}", f"/เก่า{n % 40}/{tail(n)}.php"))

# The same dead addresses in another spelling have to fit, as they need no more room.
lines += [linked(f"/เก่า{n % 40}/{tail(n)}.php", n + 1) for n in range(2_000)]

# 200,000 forms, which have room of their own. The last is in the first department's old folder.
forms = [f"/แบบฟอร์ม/{n}/send.php" for n in range(199_999)] + ["/เก่า0/send.cgi"]

with Server() as server:
    assert call("PUT", "/pages", {"pages": [quote(page) for page in pages]}) == {"pages": 100_000}
    post(lines)
    post([posted(path) for path in forms])

    server.kill_and_restart()
    assert call("GET", "/pages")["pages"] == pages
    assert call("GET", "/totals")["failed_visits"] == 162_000

    failures = call("GET", "/failures?limit=1000")
    assert failures["total"] == 160_000 and len(failures["failures"][0]["spellings"]) == 2

    redirects = call("GET", "/redirects?limit=1000")
    assert (redirects["total_chains"], redirects["total_loops"]) == (20_000, 0)

    proposals = call("GET", "/proposals?limit=50&examples=1000")
    found = [(rule["from"], rule["to"], rule["visits"]) for rule in proposals["rules"]]
    assert found[0] == ("/*.asp", "/*.php", 50_000), found[0]
    renamed = [(f"/เก่า{n}/*", f"/กรม{n}/*", 2_050) for n in range(1, 40)]
    assert sorted(found[1:]) == sorted([("/เก่า0/*.php", "/กรม0/*.php", 2_050)] + renamed), found
    assert (proposals["dead_visits"], proposals["rescued_visits"]) == (162_000, 132_000)

    call("DELETE", "/requests", status=204)
    assert call("GET", "/failures")["total"] == 0

    # The longest addresses, in a full batch.
    deep = "/ก" * 495
    post([{**linked(f"{deep}/{n}.asp", 0), "referrer": deep} for n in range(2_000)])
    call("PUT", "/pages", {"pages": [f"{deep}/{n}.php" for n in range(2_000)]})
    assert call("GET", "/proposals")["rescued_visits"] == 2_000
    call("DELETE", "/requests", status=204)

    # The longest forms, each in a dozen folders of its own.
    folders = f"/{'a' * 160}" * 12
    post([posted(f"/{n}{folders}.php") for n in range(200_000)])
    post([linked(f"{deep}/0.asp", 0)])
    assert call("GET", "/proposals")["rescued_visits"] == 1
    call("DELETE", "/requests", status=204)

    # A full list, as a sitemap has it: a title of 140 Thai letters takes 1,260 bytes.
    titles = [f"/{n}-{'ข่าว' * 35}" for n in range(100_000)]
    call("PUT", "/pages", {"pages": [f"https://moc.go.th{quote(title)}" for title in titles]})
    assert call("GET", "/pages")["pages"] == titles

    # Each of these folders suggests a rule that would close a loop.
    call("PUT", "/pages", {"pages": [f"/new{n}/{n}.html" for n in range(100_000)]})
    post([linked(f"/old{n}/{n}.html", 0) for n in range(100_000)])
    post([moved(f"/new{n}/y.html", f"/old{n}/y.html") for n in range(100_000)])
    assert call("GET", "/proposals")["rules"] == []
    call("DELETE", "/requests", status=204)

    # Each address has 16 lookalikes, and hundreds of rules that lead to them.
    call("PUT", "/pages", {"pages": [f"/s{n}/a/b/c/d/e/{n // 16}/index.php" for n in range(100_000)]})
    post([linked(f"/o{n}/a/b/c/d/e/{n % 6_250}/index.asp", n) for n in range(200_000)])
    proposals = call("GET", "/proposals")
    assert (proposals["dead_visits"], proposals["rules"]) == (200_000, [])
