# Broken Links Worth Fixing

After a few redesigns, a website is full of old addresses that people still follow. This HTTP service finds the few redirect rules that would rescue the most of those visits. Your web servers post their logs to it, and you, the webmaster, post the list of your pages. It counts the spellings of a Thai address together, sets robots aside, and looks for renamed folders and changed endings. It also reports the redirect chains and loops that the site already has.

To use it, read as far as [Installing the rules](#installing-the-rules). The later parts are for looking things up, and the last says [what's proved and what's only tested](#whats-proved-and-whats-only-tested). To change the program, start with AGENTS.md.

## Try it

Build the service and start it:

    stet build
    export SITE_HOSTS=www.example.go.th,example.go.th
    export WEBMASTER_TOKENS=malee:[REDACTED]
    export SERVER_TOKENS=web1:[REDACTED]
    tmp/main

In a second terminal, list two pages, post three lines of a log, and ask for rules:

    webmaster='Authorization: Bearer [REDACTED]'
    curl -X PUT 127.0.0.1:8080/pages -H "$webmaster" --json '{"pages": ["/news/1.php", "/news/2.php"]}'
    curl 127.0.0.1:8080/requests -H 'Authorization: Bearer [REDACTED]' --json '{"requests": [
      {"url": "/ข่าว/1.asp", "status": 404, "referrer": "https://pantip.com/topic/1"},
      {"url": "/%A2%E8%D2%C7/1.asp", "status": 404, "user_agent": "Mozilla/5.0"},
      {"url": "/ข่าว/2.asp", "status": 404, "user_agent": "Googlebot/2.1"}]}'
    curl 127.0.0.1:8080/proposals -H "$webmaster"

The first two lines are one address in two spellings, and the third is a robot's, so one rule rescues two visits:

    {"dead_visits":2,"rescued_visits":2,"rules":[{"from":"/ข่าว/*.asp","to":"/news/*.php","except":[],"order":1,"visits":2,"addresses":1,"examples":[{"from":"/ข่าว/1.asp","to":"/news/1.php","visits":2}]}]}

`SITE_HOSTS` has the website's names, and a Thai one needs its `xn--` form too. Tokens are comma-separated `name:token` pairs. The service listens on `HOST` and `PORT` (127.0.0.1:8080), and keeps its data in the folder `DATA` (data/). If it's reached by a host name, list that in `HOSTS`.

## The words that it uses

- An *address* is a path with its query. It's *listed* if it's on your list of pages.
- A *failed visit* is a person's GET that was answered 404 or 410.
- An address is *failing* if it has failed visits on record, and its latest response was 404 or 410.
- It's *dead* if it's failing and isn't listed. Rules rescue dead addresses.
- It's *live* if it's listed, isn't failing and doesn't redirect. A visit is only rescued if it lands on a live page. So a page that answers 404 is still live if only robots have missed it, or its visits were cleared.
- A path is *working* if it's listed, or was [in use](#which-paths-are-in-use) in the last 7 days. No rule *captures* a working path, which means that none would redirect it.

## Installing the rules

**Check each rule's `to` first.** Where two folders have the same names, as two languages or two years may, one page that's failing, redirecting or off the list can tip the whole rule to the other folder. If two folders match equally well, the first in alphabetical order wins, with no warning. And a rule may be left with a single address that could as well have gone elsewhere.

**Put the rules after the site's own redirects, and in their `order`,** since the first that matches applies. `*` stands for any text or none, including slashes, and the query is passed on. Thai is written in plain letters, so the web server has to match the other spellings too, which `/failures` shows. A visit in TIS-620 counts as rescued, but only arrives if the web server converts the part that `*` matched.

**Install each rule with all of its exceptions,** or it will capture working paths, and may loop. Rules only have [exceptions](#exceptions) if you ask for them. One that ends in `*` is a subfolder with everything in it, and any other is just that path, with any query or spelling. Make each a condition on its own rule, since an excepted path has to go on to the later rules. This is `/law/*.asp` to `/new/*.php` in Apache's server configuration, except for `/law/admin/*` and `/law/my%20form.asp`:

    RewriteCond %{REQUEST_URI} !^/law/admin/
    RewriteCond %{REQUEST_URI} !^/law/my\x20form\.asp$
    RewriteRule ^/law/(.*)\.asp$ /new/$1.php [R=301,L]

**Rewrite the escapes.** A space, control characters, `% ? # \ * " < >`, a `/` inside a name, and bytes that are neither UTF-8 nor TIS-620 stay escaped, so `%2A` is a real star. Apache and nginx match the decoded path, so in `from` and `except`, write each `%XX` as `\xXX`, or it won't match. In `to`, the escape has to reach the browser, so in Apache write `\%20` and add the flag `NE`, or quote the target with a plain space in it. None of this has been tried on a real web server, so request each such address afterwards.

**Add later exceptions by hand.** Exceptions cover only what's known to work now, so the rule above would redirect a new `/law/contact.asp`, or a form that nobody has used for 7 days, and the logs couldn't then show that it works. An installed rule is no longer proposed once its redirects are logged. So when you add a page that it fits, list the page and add the exception yourself.

## Why a rule may be missing

One working path holds back every rule whose `from` fits it, unless you allow exceptions. So a folder that has just moved gets its rule only after 7 days, or after `DELETE /requests`, and a page that was moved by a temporary redirect holds back its folder's rule. The check for loops is cautious, so a move that adds or drops a last `/` or an `index` page may get no rule. The search also tries only so many rules, as NOTES.md says.

### Which paths are in use

Only these two show that a path is in use. That lasts 7 days from the response's `time`, and no other response ends it early.
- A GET or a HEAD is served (200 to 299, or 304), or is answered 302, 303, 307 or 401.
- A POST is answered 200 to 299, 302 or 303.

A redirect that only changes the scheme, the host name, the port or the spelling is ignored, except that a temporary one to another port still shows its path in use. For that, 80, 443 and no port are one port, and a location with no host keeps the request's.

### Exceptions

With `exceptions` above 0, a rule can be proposed with its working paths left out:

    "except":[{"path":"/law/admin/*","covers":2,"why":"in_use"},{"path":"/law/my%20form.asp","covers":1,"why":"listed"}]

A rule *could rescue* a dead address if its `from` fits, the path isn't working and the result is live. Each working path's exception is the outermost subfolder, below the rule's own, that holds it and nothing that the rule could rescue, or else the path itself. They're sorted by `path`. `covers` counts the working paths in it that `from` fits, and `why` is `listed` if any of those is.

A rule's counts and examples are with every rule's exceptions in place. It has to rescue more addresses than it has exceptions, and between rules that add as many visits, the one with fewer wins. No exception is made just to break a loop, and allowing them never lowers `rescued_visits`.

## Routes

A web server's token can only call `POST /requests`, and the webmaster's can call them all.

| Route | What it does |
|-|-|
| `POST /requests` | Counts a batch of log lines |
| `PUT /pages`, `GET /pages` | Replaces or shows the list of pages |
| `GET /proposals?limit=20&examples=5&exceptions=0` | Proposes rules, with the most visits first |
| `GET /failures?offset=0&limit=50` | Lists addresses by their failed visits |
| `GET /redirects?limit=100` | Lists redirect chains and loops |
| `GET /totals` | Totals all the requests |
| `DELETE /failures?folder=/board/` | Clears a folder's failed visits |
| `DELETE /requests` | Forgets every request |
| `GET /healthz` | Answers without a token |

### POST /requests

A batch has up to 2,000 requests, in up to 16 MiB. Each has a `url` and a `status`, and may have a `location`, `referrer`, `user_agent`, `method` and `time` (RFC 3339). The reply gives the positions of any that were `unreadable`, such as another site's.

- Have the web servers log each redirect's `location`. Without it, a GET's or a HEAD's redirect is unreadable, and doesn't show its path in use.
- Have the log shipper escape raw TIS-620 bytes. One of those, or any other malformed line such as a `status` of 0, gets 400 for its whole batch.
- Send an `Idempotency-Key` header, so that a retry within a day isn't counted twice. A web server's 100,001st key in a day gets 429.
- An address's latest response by `time` decides, in whatever order the logs arrive. That's promised only for the last 7 days, and while nothing has had to [give way](#when-room-runs-out) or go unkept, since a robot's 404 and a served query only use spare room.

### PUT /pages

The list has up to 100,000 pages, in 128 MiB as it's sent and 64 MiB once it's decoded. A page with a stray space or carriage return after it is another address, so it doesn't protect the real one.

### GET /proposals

`limit` is at most 50, and `exceptions`, from 0 to 50, is the most that one rule may have. It answers 409 `incomplete` if [room ran out](#when-room-runs-out), or the requests are only partly forgotten.

On a full service it takes a few seconds and under 1 GB. It can take 10 seconds with exceptions if every address is a dozen folders deep, 15 if each has a dozen lookalikes in scattered folders, and a minute and 6 GB if every address and form is near the longest.

### GET /failures

Each address has its top five referrers and spellings. Only its first 100 of each are tallied, so a later one never reaches the top five. Spellings are shown without their query. `now` is `dead`, `served`, `redirected`, or `listed` for a listed page that's failing, perhaps in only one spelling. Nobody is rescued to that page until it's served again or its folder is cleared.

### GET /redirects

A chain has two redirects or more, and `ends` as `live`, `dead` (on any failing address), `unlisted`, `other_site`, `loops` or `too_long` (over 20). Loops between HTTP and HTTPS, or between the site's host names or ports, aren't reported. But redirects from `/` to `/portal`, and from there to `/` on port 8443, are reported as a loop.

### GET /totals

The requests are divided into `failed_visits`, `other_errors`, `answered`, `robots` and `unreadable`. `forgotten_visits` is the part of `failed_visits` that isn't kept at any address.

### DELETE /failures

This clears the failed visits, referrers and spellings in a folder and its subfolders, and answers with counts, as in `{"addresses":5,"visits":8}`. The visits become `forgotten_visits`. Redirects, what was in use and the pages are kept. A cleared address isn't failing until a person misses it again, so a chain to it ends `live` or `unlisted`.

`folder` has to begin and end with `/` and have no `?`, and `/` holds everything. Write it as `/failures` shows it, and then escape it for the query, so `/a%20b/` is sent as `/a%2520b/`.

Clearing 200,000 addresses takes about 2 seconds, or 20 if they and their referrers are near the longest, or a minute if each has 100 referrers and 100 spellings. Batches are accepted meanwhile. A call that's cut short may have cleared only a part, so call it again.

### DELETE /requests

This forgets the redirects and what was in use too, and keeps the pages. A batch that's accepted meanwhile is wholly forgotten or wholly kept. Until it has finished, `/proposals` answers 409, even after a restart, so call it again if it doesn't answer 204. While web servers post a backlog without a pause, it may answer 500 after 30 seconds, so pause them.

## How addresses are read

A URL may be whole or just a path, and its address can have 2,000 bytes once it's decoded. Thai may be plain, percent-encoded as UTF-8 or TIS-620 (Windows-874), encoded twice, or written as `%u0E01` or `\xE0`. Fragments, `utm_*`, `fbclid` and `gclid` are dropped. The site's own addresses have no port, and another site's URL is shown with its port, unless that's 80 or 443.

Some spellings are still counted, rescued and cleared apart:
- Bytes that are valid in both TIS-620 and UTF-8 have two *readings*, and the service guesses. It garbles some ordinary words in TIS-620, such as สถาบัน and อนุญาต, may garble `/oldแผน/`, and shows a name that's just `é` as Thai.
- Thai that arrives garbled, such as `¢èÒÇ` for ข่าว, isn't mended, and nor is an emoji that's written as two `%uXXXX`.
- A session id in a path, as in `/a.do;jsessionid=…`, is part of the address. So such a visit isn't rescued, and such a use doesn't protect `/a.do`.

## When room runs out

The service keeps up to 200,000 addresses, and separately as many *forms*, which are the paths that were posted to in the last 7 days. No batch is refused because of those limits.

When a use of a path, a redirect or a failed visit needs a place and there's none, the address with the fewest failed visits *gives way*, or among equals the one whose latest response is oldest. It's forgotten, and starts afresh if it returns. A path's use, a redirect, a listed page with failed visits and an address with 10 or more never give way.

If nothing can give way, or the forms are full, the line is only totalled. `/proposals` then answers 409 `incomplete` and says why, while the other reports still answer. That lasts until the line is 7 days old, or for good if it was a redirect, and `DELETE /requests` ends it either way. One redirect that's logged with over 200,000 different queries is enough to cause it.

Referrers don't give way to save memory, so many long ones can fill it, and further such batches then get 503.

## What's proved, and what's only tested

`stet prove` checks the proofs, and `stet test --scripts` runs the tests.

### Proved

**The proposed rules,** for every list and log whose addresses have been read, once they're installed as above:
- No rule captures a listed page, or a path that's on record as in use.
- No address, even an unseen one, is redirected for ever with a proposed rule taking part. That allows for the redirects on record, and for the site having dropped any that are marked *doubtful*, because a later response may have been forgotten.
- Every exception shields a working path from its rule, has true `covers` and `why`, and covers nothing that the rule could rescue. A rule has more `addresses` than exceptions.
- A rule is credited with exactly the dead addresses that it's the first to match and sends to a live page, and each example is one of them. No visit is credited twice, and `rescued_visits` and `dead_visits` are the true sums.
- The rules are ranked by visits, and their orders count up from 1.
- The answer is 409 just when it's on record that a line which still matters found no room, or that the requests are partly forgotten.

The first three hold because each rule is checked before it's taken, and those checks are proved never to pass a bad one.

**The records,** for every batch that's accepted:
- The statuses and methods that count as served, missing, redirected or in use are those given here and in NOTES.md, apart from a redirect that leads to its own address or can't be read in full.
- Each use of a path that can be read is put on record, however long its query is, or else holds back the proposals for its 7 days. No route ends a use or a 409 `incomplete` early, unless it leaves no address or form, or holds back the proposals until there's none.
- A redirect is put on record, or else holds back the proposals for good, unless the record has a later response or the batch shows that address served or missing. Neither making room nor dropping expired records loses a redirect, and an older response never replaces a newer one on record.
- A failed visit is only counted at its own address, and never if it's taken for a robot's. A listed page with failed visits, or an address with 10, loses none, and dropping expired records loses none.
- No batch overfills the addresses or the forms. If there's room for all of it, it loses no visit, doesn't hold back the proposals, and has each response put on record unless there's one as recent.
- `failed_visits` is always the sum over the addresses plus `forgotten_visits`. That's also checked on every change.
- The list is read back with just the pages that were saved.

**Clearing a folder** goes in parts. Each part skips no address in its stretch, leaves those that it clears with no visits, referrers or spellings, counts exactly what it cleared, and adds those visits to `forgotten_visits`. It changes no other total, no address outside the folder, no response, redirect or use, and nothing that holds back the proposals.

**Spellings in UTF-8.** Any character but `/ ? # & = +` gives the same address whether it's plain, has its UTF-8 bytes written as `%XX` or `\xXX`, or is one `%uXXXX`, in any mix and however often it's encoded again.

The proofs trust the store, the HTTP server and the JSON writer, and take every spelling of a live page to work. They go by what's on record, so after `DELETE /requests`, an unlisted path is only protected once it's used again. They'd also hold if no rule were ever proposed, no address could be read, or no address ever gave way.

### Only tested

- **Reading a log.** This covers the address in a URL or a list, TIS-620, look-alike Thai marks, tracking parameters, keeping different addresses apart, and which requests are robots'. It also covers where a redirect leads, and whether it's ignored or changes the port.
- **Finding good rules.** The search is greedy, so a better set may exist. Tests check which pages an address is like, that a failing page isn't replaced by a worse match, and that bad guesses don't crowd out a good rule.
- **Choosing exceptions.** Each is the outermost that it can be, they're in order and no more than were asked for, and they never lower `rescued_visits`.
- **Web servers that read an address differently.** No rule captures a path or loops through a name's two readings. Nor does one loop on a server that tidies `//` and `..`, or whose redirects apply to any query.
- **Making room.** This covers which address gives way, that one does whenever it can, which redirects are doubtful, and that records and uses expire.
- **The routes.** This covers what they hand to the proved functions, who may call them, their limits, `/failures`, `/redirects` and the rest of `/totals`. It also covers that `DELETE /failures` checks its `folder` and adds up all its parts.
- **Crashes and races.** An accepted batch survives crashes and disk faults, is counted once, and isn't split by `DELETE /requests`. A cleared folder and an unfinished forgetting survive a crash.

One test draws whole histories of a site, posts them as logs, and tries the rules on a model of a web server. Late logs are tested separately, and the scripts in test/ run the built program at its full size.
