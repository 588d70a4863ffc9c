# Broken Links Worth Fixing

An HTTP service that totals a website's failed requests, and proposes the few redirect rules that would rescue the most visits. Web servers post their logs, and the webmaster posts the list of live pages. It finds renamed folders and changed endings, and reports the redirect chains and loops that the site already has.

## Running it

    stet build
    export SITE_HOSTS=www.example.go.th,example.go.th
    export WEBMASTER_TOKENS=malee:[REDACTED]
    export SERVER_TOKENS=web1:[REDACTED]
    tmp/main

It listens on `HOST` and `PORT` (127.0.0.1:8080), and keeps its data in the folder `DATA` (data/). Tokens are comma-separated `name:token` pairs. If it's reached by a host name, list that in `HOSTS`. `SITE_HOSTS` has the website's names, and a Thai one needs its `xn--` form there too, since that's what browsers send.

    webmaster='Authorization: Bearer [REDACTED]'
    curl -X PUT 127.0.0.1:8080/pages -H "$webmaster" --json '{"pages": ["/news/1.php", "/news/2.php"]}'
    curl 127.0.0.1:8080/requests -H 'Authorization: Bearer [REDACTED]' --json '{"requests": [
      {"url": "/ข่าว/1.asp", "status": 404, "referrer": "https://pantip.com/topic/1"},
      {"url": "/%A2%E8%D2%C7/1.asp", "status": 404, "user_agent": "Mozilla/5.0"},
      {"url": "/ข่าว/2.asp", "status": 404, "user_agent": "Googlebot/2.1"}]}'
    curl 127.0.0.1:8080/proposals -H "$webmaster"

The last of those answers:

    {"dead_visits":2,"rescued_visits":2,"rules":[{"from":"/ข่าว/*.asp","to":"/news/*.php","except":[],"order":1,"visits":2,"addresses":1,"examples":[{"from":"/ข่าว/1.asp","to":"/news/1.php","visits":2}]}]}

## Routes

A web server's token can only call `POST /requests`. The webmaster's can call them all.

| Route | What it does |
|-|-|
| `POST /requests` | Counts up to 2,000 requests, in up to 16 MiB. Each has a `url` and a `status`, a redirect has a `location`, and any may have a `referrer`, `user_agent`, `method` and `time` (RFC 3339). The reply gives the positions of any that were `unreadable`, such as another site's. Send an `Idempotency-Key` header, so that a retry within a day isn't counted twice |
| `PUT /pages`, `GET /pages` | Replaces or shows the list of up to 100,000 live pages. It can take 128 MiB as it's sent, and 64 MiB once it's decoded |
| `GET /proposals?limit=20&examples=5&exceptions=0` | Up to 50 rules, with the most visits rescued first. `exceptions`, from 0 to 50, is the most that one rule may have. It answers 409 `incomplete` if there was no room for a line that still matters, or if the requests are only partly forgotten |
| `GET /failures?offset=0&limit=50` | Addresses by their failed visits, with their top five referrers and spellings. `now` is `dead`, `served`, `redirected`, or `listed` for a live page that fails anyway, perhaps in only one spelling |
| `DELETE /failures?folder=/board/` | Clears the failed visits, referrers and spellings of every address in the folder and its subfolders, and answers with how many it cleared, as in `{"addresses":5,"visits":8}`. Write `folder` as `/failures` shows it, and then escape it for the query, so `/a%20b/` is sent as `/a%2520b/`. It has to begin and end with `/` and have no `?`, and `/` holds every address. The visits stay in `/totals`, as `forgotten_visits`. Redirects, what was in use and the pages are kept |
| `GET /redirects?limit=100` | Loops, and chains of two redirects or more. A chain `ends` as `live`, `dead`, `unlisted`, `other_site`, `loops` or `too_long` (over 20) |
| `GET /totals` | All requests, divided into `failed_visits`, `other_errors`, `answered`, `robots` and `unreadable`. `forgotten_visits` is the part of `failed_visits` that's no longer, or never was, kept at an address |
| `DELETE /requests` | Forgets every request, including the redirects that were seen and what was in use, and keeps the pages. A batch that's accepted meanwhile is wholly forgotten, or wholly kept. Until it has finished, `/proposals` answers 409 `incomplete`, even after a restart, so if it doesn't answer 204, call it again |
| `GET /healthz` | Needs no token |

A URL may be whole or just a path, and its Thai may be plain, percent-encoded as UTF-8 or TIS-620 (Windows-874), encoded twice, or written as `%u0E01` or `\xE0`. Fragments, `utm_*`, `fbclid` and `gclid` are dropped. An address can have 2,000 bytes once it's decoded. The site's own addresses have no port, and another site's URL is shown with its port, unless that's 80 or 443.

## When room runs out

Up to 200,000 addresses are kept, and separately as many paths that were posted to in the last 7 days. With that many, the proposals take a few seconds and under 1 GB, or up to a minute and 6 GB if every address and form is near the longest. It can be about 15 seconds if every address has a dozen lookalikes in scattered folders. Allowing exceptions usually adds little, but can take about 10 seconds in all if every address is a dozen folders deep. No batch is refused because of those limits.

When a use of a path, a redirect or a failed visit needs a new address's place and there's none, the address with the fewest failed visits gives way. Among equals, it's the one whose latest response is oldest. It's forgotten, with its referrers and spellings, and starts afresh if it returns. These never give way: a path's protection, a redirect, a listed page with failed visits, and an address with 10 failed visits or more.

If nothing can give way, or the forms are full, the line is accepted and only totalled. `/proposals` then answers 409 `incomplete`, and says why and for how long. That's until the line's `time` is 7 days old, or for good if it was a redirect. `DELETE /requests` ends it either way, and the other reports still answer.

## Other limits

- An address's latest response by `time` decides, in whatever order the logs arrive. A robot's 404 and a served query are only remembered in spare room, so that's promised only for responses from the last 7 days, and while nothing has had to give way or go unkept.
- A listed page that only robots have missed counts as live. So does one whose failed visits were cleared, until a person misses it again, and a chain that ends on a cleared address is `live` or `unlisted`, not `dead`.
- Bytes that are valid in both TIS-620 and UTF-8 are read by a guess, so a name that's just `é` is shown as Thai, and `/oldแผน/` in TIS-620 may be counted apart from its plain spelling.
- That guess garbles some ordinary words in TIS-620, such as สถาบัน and อนุญาต, which are then counted, rescued and cleared apart from their plain spelling.
- A visit in TIS-620 counts as rescued, though it only arrives if the web server converts the part that `*` matched.
- Clearing 200,000 addresses takes about 2 seconds if each has one referrer, and batches are accepted meanwhile. It's about 20 seconds if every address and referrer is near the longest, and about a minute if each has 100 referrers and 100 spellings. A call that's cut short may have cleared only part of its folder, so call it again.
- `DELETE /requests` may not finish while web servers post a backlog without a pause, and then answers 500 after 30 seconds, so pause them and call it again.
- One malformed line, such as a `status` of 0 or a raw TIS-620 byte in a text, gets 400 for its whole batch, so have the log shipper escape such bytes.
- A web server's 100,001st `Idempotency-Key` in a day gets 429.
- Referrers don't give way to save memory, so many long ones can fill it, and further such batches then get 503.
- One redirect that's logged with over 200,000 different queries fills the addresses, and `/proposals` then answers 409 until `DELETE /requests`.
- Only an address's first 100 referrers and spellings are tallied, so a later one never reaches its top five, however many visits it has.
- `/failures` shows spellings without their query, so it can't show which spelling of a query failed.
- A session id in a path, as in `/a.do;jsessionid=…`, is part of the address, so such a visit isn't rescued, and such a use doesn't protect `/a.do`.
- A listed page with a stray space or carriage return after it is another address, so it doesn't protect the real page.
- If two folders match equally well, as `/en/news/` and `/th/news/` may, the rule leads to the first in alphabetical order with no warning, so check its language.
- Once narrower rules have taken its other addresses, a rule may be left with a single one that could as well have gone elsewhere.
- A move that adds or drops a last `/` or an `index` page may get no rule, since the check for loops is cautious.
- Garbled Thai, such as `¢èÒÇ` for ข่าว, is counted apart.
- Loops between HTTP and HTTPS, or between two of the site's host names or ports, aren't reported. And since a port isn't part of an address, redirects from `/` to `/portal`, and from there to `/` on port 8443, are reported as a loop.

## What the rules leave alone

No rule captures a *working* path, which is one that's on the list, or was in use in the last 7 days, by the response's `time`. A GET or a HEAD shows that by being served, or by being answered 302, 303, 307 or 401. No other response ends that early, whatever its status or spelling, and whatever order the logs arrive in. The price is that a folder that has just been moved gets its rule only after those 7 days, or after `DELETE /requests`, and that a page that was moved by a temporary redirect holds back its folder's rule, unless exceptions are allowed. 301, 308 and 403 protect nothing. Nor does a redirect that only changes the scheme, the host name or the spelling. But a 302, 303 or 307 that changes the port does, even if the address is otherwise the same. For that, 80, 443 and no port are one port, and a location with no host keeps the request's. A 302, 303 or 307 that's posted without its `location` is `unreadable` and protects nothing, since it can't be told from a redirect to HTTPS. So have the web servers log locations. A POST needs none.

A POST that's answered with 200 to 299, 302 or 303 protects its path in the same way, and says nothing else about the address. Other answers to a POST protect nothing, and nor do methods other than GET, HEAD and POST.

A page that `/failures` shows as `listed` is still never captured. But nobody counts as rescued to it, and a chain that ends on it is `dead`, until a later response shows it served, or its folder is cleared. That holds even if it failed in only one spelling.

## Exceptions

One working path holds back every rule whose `from` fits it. With `exceptions` above 0, such a rule can be proposed with the working paths left out:

    {"from":"/law/*.asp","to":"/new/*.php","except":[{"path":"/law/admin/*","covers":2,"why":"in_use"},{"path":"/law/search.asp","covers":1,"why":"in_use"}], …}

A rule *could rescue* a dead address if its `from` fits, the path isn't working and the result is live. For each working path that `from` fits, the exception is the outermost subfolder, below the rule's own folder, that holds this path and nothing that the rule could rescue. If there's none, it's the path itself.

`except` is sorted by `path`. `covers` is how many of the working paths that `from` fits are in the exception, and `why` is `listed` if any of those is on the list, and else `in_use`. `visits`, `addresses` and `examples` count what a rule rescues with every rule's exceptions in place.

A rule has to be credited with more addresses than it has exceptions, and between rules that add as many visits, the one with fewer exceptions wins. No exception is made just to break a loop. Allowing exceptions never lowers `rescued_visits`.

## Installing the rules

`*` stands for any text or none, including slashes, and the query is passed on. Put the rules **after the site's own redirects, and in their `order`**, since the first that matches applies. Their Thai is written in plain letters, so the web server has to match the other spellings too, which `/failures` shows.

**Check each rule's `to`.** Where two folders have the same names, as two languages or two years may, one page that's failing, redirecting or off the list can tip the whole rule to the other folder.

**Some characters stay escaped** in a rule and its exceptions: a space (`%20`), control characters, `% ? # \ * " < >`, a `/` that's inside a name, and the bytes of a name that's neither UTF-8 nor TIS-620. So `%2A` is a real star, and not the wildcard. Apache and nginx match the decoded path, so in `from` and `except`, write each `%XX` as `\xXX` in the regular expression. Copied as it is, the rule wouldn't match, or the exception would leave its page captured. The exception `/law/my%20form.asp` is:

    RewriteCond %{REQUEST_URI} !^/law/my\x20form\.asp$

In `to`, the escape has to reach the browser as it is. In Apache, write `\%20` and add the flag `NE`, or for a space, put the target in quotes with a plain space in it. None of this has been tried on a real web server, so request each such address once it's installed.

**Install each rule with all of its exceptions,** or it will capture working paths, and may loop. One that ends in `*` is a subfolder with everything in it, and any other is just that path. Each holds for every query and spelling. Make it a condition on its own rule, and not a rule that stops the matching, since an excepted path has to go on to the later rules. In Apache's server configuration, the rule above is:

    RewriteCond %{REQUEST_URI} !^/law/admin/
    RewriteCond %{REQUEST_URI} !^/law/search\.asp$
    RewriteRule ^/law/(.*)\.asp$ /new/$1.php [R=301,L]

**The price is that exceptions cover only what's known to work now.** A new `/law/contact.asp` would be redirected, and so would a form that nobody has used for 7 days. The logs can't show that such a page works while a rule redirects it. And **an installed rule is no longer proposed once its redirects are logged,** since its addresses are then no longer dead. So whenever you add a page that an installed rule fits, put it on the list, and add its exception to that rule by hand.

## What's proved, and what's tested

### Proved

**The reply of `/proposals`,** for every list of pages and every log, once their addresses have been read. The proofs take each rule's `from`, `to`, `except` and `order` as they're written, and install them as the section above says.

Here an address is *failing* if it has failed visits on record and its latest response was 404 or 410. It's *dead* if it's failing and isn't on the list. A page is *live* if it's on the list, isn't failing and doesn't redirect. So a listed page can be live while it answers 404, if its failed visits were cleared or only robots have missed it.
- With its exceptions, no rule matches a page on the list, or a path that's on record as in use in the last 7 days.
- Every exception covers one of the paths that were found to be working, and that its rule's `from` fits. Its `covers` and `why` are true of those paths. None covers an address that its rule could rescue, and a rule has more `addresses` than exceptions.
- No address, even one that was never seen, can be redirected for ever with a proposed rule taking part. That allows for the latest redirect on record for each address. It still holds if the site has dropped any that are marked as *doubtful*, which means that a later response may have been forgotten.
- A rule's `addresses` and `visits` are exactly those of the dead addresses that it's the first to match and sends to a live page. Each example is one of those, with the page that it lands on.
- No visit is credited to two rules. `rescued_visits` is their sum, and `dead_visits` counts each dead address once, with the visits on its record.
- The rules are ranked by their visits, and their orders count up from 1 without a gap.
- It answers 409 `incomplete` just when it's on record that a line which still matters found no room, or that the requests are partly forgotten.

The first three hold because each rule is checked before it's taken, and those checks are proved never to pass a rule that breaks them. A safe rule may still be missing, since the loop check is cautious and the search tries only so many rules.

**The records,** for every batch that's accepted:
- The statuses and methods that count as served, missing or posted to are the ones given here and in NOTES.md: served is 200 to 299 or 304, to a GET or a HEAD. A redirect is 301 to 303, 307 or 308, unless it leads to its own address or can't be read in full. A GET or a HEAD protects its path just if it's served, or answered 401, or 302, 303 or 307 with a redirect that isn't ignored or that changes the port.
- No batch takes the addresses or the forms over their limit.
- Each use of a path that can be read is put on record, however long its query is, or else holds back the proposals for its 7 days. No other response ends either early, and nor does making room or dropping expired records.
- A failed visit is only ever counted at its own address, and a request that's taken for a robot's adds none. A listed page with failed visits, or an address with 10, loses none. Dropping expired records loses no visit, and neither that nor making room loses a redirect.
- If there's room for the whole batch, it loses no visit and doesn't hold back the proposals, and each of its responses is put on record unless the address has one that's as recent.
- A redirect is put on record, or else holds back the proposals for good, unless the record has a later response or the batch shows that address served or missing. An older response never replaces a newer one that's on record.
- No route can make the total of failed visits differ from their sum over the addresses plus `forgotten_visits`. That's also checked on every change.
- No route can take a use of a path off the record within its 7 days, or end a 409 `incomplete` early, unless it leaves no address or form at all, or holds back the proposals until there's none. So no rule comes from requests that are partly forgotten.
- The list of pages is read back with just the pages that were saved.

**Clearing a folder.** A folder is cleared in parts, in order of address, and these are proved of each part:
- It skips no address in its stretch of the folder. Those that it clears have no failed visits, referrers or spellings left.
- Its counts are exactly the addresses and visits that it cleared. Those visits are added to `forgotten_visits`, and no other total changes.
- An address outside the folder keeps its visits, referrers and spellings.
- Every address keeps its latest response and any redirect, every path keeps its protection, and whatever held back the proposals still does.

**Spellings in UTF-8.** In a path and its query, a character gives the same address whether it's plain, has its UTF-8 bytes written as `%XX` or `\xXX`, or is written as one `%uXXXX`. That holds in any mix and however often it's encoded again, for every character but the separators `/ ? # & = +`. It doesn't cover TIS-620, or an emoji that's written as two `%uXXXX`, which is counted apart.

### Where the proofs stop
- They trust the store, the HTTP server and the JSON writer. That each route hands the right data and the time to the proved functions is only tested.
- They go by what's on record. Once `DELETE /requests` has finished, a path that isn't listed is only protected when it's used again.
- They take every spelling of a live page to work. A visitor who asked in TIS-620 counts as rescued, but only arrives if the web server converts the part that `*` matched.
- The loop proof takes a rule's result as it's written, and doesn't follow a web server that tidies `//` or `..` in it. A rule is refused if it would send a redirected visitor to such a path, and that this prevents those loops is only tested.
- They compare addresses as they were read, and take a redirect to apply to just the query that it was logged with. A name whose bytes are valid in both TIS-620 and UTF-8 can be read in two ways, as NOTES.md explains. That no rule loops through a name's two readings, or on a web server whose redirects apply to any query, is only tested.
- They'd also hold if no rule were ever proposed, if no address could be read, or if no address ever gave way.

### Only tested
- That TIS-620 gives the same address as plain Thai. It doesn't for some ordinary words, as the limits above say.
- That look-alike Thai marks and tracking parameters make no difference to an address, and that different addresses aren't taken for one.
- That no rule captures a path in the other reading of its folder, and that exceptions allow for a name's two readings.
- Taking the path and query from a logged URL, finding where a redirect leads, whether it's ignored, whether it changes the port and whether that's the very URL that was asked for, and reading the pages that are posted.
- Which requests are robots'.
- `/failures`, the other counts in `/totals`, and the chains and loops of `/redirects`.
- That `DELETE /failures` refuses a bad `folder`, goes through all the parts and adds up their counts, and that what it cleared stays cleared after a crash.
- That the search finds good rules. It's greedy, so a better set may exist.
- Which pages a dead address is like, that a failing page is never replaced by a worse match, and that guesses which can't be proposed don't crowd out a rule that can.
- That each exception is the outermost subfolder that it can be, and is given once and in order, that a rule has no more than were asked for, and that allowing them never lowers `rescued_visits`.
- Which address gives way, that one does whenever it can, and that a robot's 404 or a served query never needs a place.
- That the right redirects are marked as doubtful, so that no rule loops because a response was forgotten.
- That expired records do get dropped, and that a path stops being protected after its 7 days.
- That a batch which arrives during `DELETE /requests` is kept or forgotten whole, and that the 409 for one that was cut short survives a crash.
- That an accepted batch survives crashes and disk faults, and is counted once. Also who may call each route, and the limits above.

One test covers the whole way from log lines to installed rules. It draws a site's history, with queries, Thai in several spellings, served paths, forms, failing pages, redirects, robots and cleared folders, and tries the reply on a model of a web server, with exceptions and without. Its logs arrive in order, and late ones are tested separately, also on a service with room for only a few addresses. test/full.py runs out of room at the real size, test/exceptions.py asks for exceptions at that size, test/guesses.py looks for one rule among guesses that can't be proposed, test/clear.py clears folders, and test/forget.py kills the server while it forgets.
