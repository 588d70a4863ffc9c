# Broken Links Worth Fixing

An HTTP service that totals a website's failed requests, and proposes the few redirect rules that would rescue the most visits. Web servers post their logs, and the webmaster posts the list of live pages. It finds renamed folders and changed endings, and reports the redirect chains and loops that the site already has.

## Running it

    stet build
    export SITE_HOSTS=www.example.go.th,example.go.th
    export WEBMASTER_TOKENS=malee:[REDACTED]
    export SERVER_TOKENS=web1:[REDACTED]
    tmp/main

It listens on `HOST` and `PORT` (127.0.0.1:8080), and keeps its data in the folder `DATA` (data/). Tokens are comma-separated `name:token` pairs. If it's reached by a host name, list that in `HOSTS`.

    webmaster='Authorization: Bearer [REDACTED]'
    curl -X PUT 127.0.0.1:8080/pages -H "$webmaster" --json '{"pages": ["/news/1.php", "/news/2.php"]}'
    curl 127.0.0.1:8080/requests -H 'Authorization: Bearer [REDACTED]' --json '{"requests": [
      {"url": "/ข่าว/1.asp", "status": 404, "referrer": "https://pantip.com/topic/1"},
      {"url": "/%A2%E8%D2%C7/1.asp", "status": 404, "user_agent": "Mozilla/5.0"},
      {"url": "/ข่าว/2.asp", "status": 404, "user_agent": "Googlebot/2.1"}]}'
    curl 127.0.0.1:8080/proposals -H "$webmaster"

The last of those answers:

    {"dead_visits":2,"rescued_visits":2,"rules":[{"from":"/ข่าว/*.asp","to":"/news/*.php","order":1,"visits":2,"addresses":1,"examples":[{"from":"/ข่าว/1.asp","to":"/news/1.php","visits":2}]}]}

## Routes

A web server's token can only call `POST /requests`. The webmaster's can call them all.

| Route | What it does |
|-|-|
| `POST /requests` | Counts up to 2,000 requests. Each has a `url` and a `status`, a redirect has a `location`, and any may have a `referrer`, `user_agent`, `method` and `time` (RFC 3339). The reply gives the positions of any that were `unreadable`, such as another site's. Send an `Idempotency-Key` header, so that a retry isn't counted twice |
| `PUT /pages`, `GET /pages` | Replaces or shows the list of up to 100,000 live pages |
| `GET /proposals?limit=20&examples=5` | Up to 50 rules, with the most visits rescued first |
| `GET /failures?offset=0&limit=50` | Addresses by their failed visits, with their top five referrers and spellings. `now` is `dead`, `served`, `redirected`, or `listed` for a live page that fails anyway, perhaps in only one spelling |
| `GET /redirects?limit=100` | Loops, and chains of two redirects or more. A chain `ends` as `live`, `dead`, `unlisted`, `other_site`, `loops` or `too_long` (over 20) |
| `GET /totals` | All requests, divided into `failed_visits`, `other_errors`, `answered`, `robots` and `unreadable` |
| `DELETE /requests` | Forgets every request, including the redirects that were seen and what was in use, and keeps the pages |
| `GET /healthz` | Needs no token |

A URL may be whole or just a path, and its Thai may be plain, percent-encoded as UTF-8 or TIS-620 (Windows-874), encoded twice, or written as `%u0E01` or `\xE0`. Fragments, `utm_*`, `fbclid` and `gclid` are dropped. An address can have 2,000 bytes once it's decoded. Up to 200,000 addresses are kept, and as many paths that were posted to in the last 7 days. A batch that needs more gets 507. With that many, the proposals take a few seconds and under 1 GB, or some 20 seconds and 5 GB if every address and form is near the longest.

## What the rules leave alone

No rule captures a page on the list, or a path that was served in the last 7 days, by the response's `time`. No other response ends that early, whatever its status or spelling, and whatever order the logs arrive in. The price is that a folder that has just been moved gets its rule only after those 7 days, or after `DELETE /requests`.

A POST that's answered with 200 to 299, 302 or 303 protects its path in the same way, and says nothing else about the address. Other answers to a POST protect nothing, and nor do methods other than GET, HEAD and POST.

A page that `/failures` shows as `listed` is still never captured. But nobody counts as rescued to it, and a chain that ends on it is `dead`, until a later response shows it served. That holds even if it failed in only one spelling.

## Installing the rules

`*` stands for any text or none, including slashes, and the query is passed on. Put the rules **after the site's own redirects, and in their `order`**, since the first that matches applies. They're written in decoded form, so the web server has to match the other spellings too, which `/failures` shows.

## What's proved, and what's tested

Proved, for every list of pages and every log, once their addresses have been read:
- No proposed rule matches a page on the list, or a path that's on record as served or posted to in the last 7 days. Counting such a request puts it on record, and counting another never takes it off.
- No address, even one that was never seen, can be redirected for ever with a proposed rule taking part. That allows for the redirects that were reported, and takes a rule's result as it's written.
- A rule claims exactly those dead addresses that it's the first to match and sends to a live page, and its visits are their total. A live page is on the list, and if it has failed visits, its latest response shows it served.
- No address is credited to two rules, and the rules are ranked by their visits.

The first two hold because each rule is checked before it's taken, and those checks are proved sound.

Checked on every change to the data: the failed visits in the total equal those at the addresses.

Only tested:
- That an address's spellings are counted together, and that robots are set aside.
- Which responses count as served or posted to, and that old records aren't cleared away before their 7 days are over.
- Which addresses are dead or redirected, that the reports agree on it, and the chains and loops.
- That a listed page is live whenever it's neither failing nor redirected.
- That the search finds good rules, and that they're written out as they were chosen. It's greedy, so a better set may exist.
- That an accepted batch survives crashes and disk faults, and is counted once. Also who may call each route, and the limits above.
