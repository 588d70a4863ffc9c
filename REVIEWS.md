# Reviews

## 2027-01-09, at 5effe00

Tried on the built server:
- 15,000 drawn histories against a separate model, with late logs, Thai in four spellings, robots,
  redirects, cleared folders, exceptions and kills. `/failures`, the cleared counts, the chains and
  loops, and the rules' credit all agreed, and no rule looped or captured a working path.
- Thai words in TIS-620, odd URLs, times and JSON, folders with odd names, each route with a wrong
  token or none, and retries under one key across a restart and a clearing.
- 200,000 addresses beside 100,000 pages, a loop of 200,000 redirects, batches of hostile 8 KB URLs,
  and `DELETE /requests` beside other callers, through a kill, and with 15 million referrers.

No bug was found in `DELETE /failures`.

### Bugs

**1. Ordinary Thai words in TIS-620 are garbled, and counted apart from their plain spelling.**
- Input: post a 404 for `/สถาบัน/1.asp` ("institute"), and one for `/%CA%B6%D2%BA%D1%B9/1.asp`, which
  is the same in TIS-620.
- Right answer: one address with 2 visits. SPEC.md counts encoded and plain spellings together.
  README.md warned of a guess, as for `/oldแผน/`, but NOTES.md says that a name which makes whole
  syllables and touches no Latin letter is read as Thai.
- What it did: `/failures` has `/สถาบัน/1.asp` and `/ʶҺѹ/1.asp`, with 1 visit each. The same goes for
  อนุญาต, อดีต, สถาน, สถิต, หนัง and สนุก, and in file names and queries too.
- It reaches the other routes. With `/institute/1.php` listed, `/proposals` gives a second rule, from
  `/ʶҺѹ/*.asp`. Clearing `/สถาบัน/` leaves the TIS-620 visits. With `/doc/อนุญาต.pdf` listed, one visit
  to `/old/อนุญาต.pdf` and nine to `/old/%CD%B9%D8%AD%D2%B5.pdf` give `rescued_visits` of 1, not 10.

**2. During `DELETE /requests`, or after one that's cut short, a rule captures a working form.**
- Input: list `/new/a.php` and `/new/b.php`. Post 404s for `/old/a.asp` and `/old/b.asp`, a POST to
  `/old/form.asp` answered 200, and 404s with a referrer for `/board/0.html` to `/board/149999.html`.
  Call `DELETE /requests`, and 0.2 s later `GET /proposals`. Then kill the server, restart it and ask
  again.
- Right answer: no rules, or a refusal. There are none before the call, since the form is in use (rule
  1 in NOTES.md), and none after it, since no visits are left.
- What it did: both times it answered 200 with `/old/*.asp` to `/new/*.php`, which captures the form.
  After the restart it still had about 100,000 of the visits, and nothing said that it had forgotten
  only a part.

**3. `DELETE /requests` doesn't finish while web servers post a backlog.**
- Input: post 404s for 100,000 addresses, each with a referrer. Have two clients post batches of 2,000
  new addresses with a referrer, without a pause, and call `DELETE /requests`.
- Right answer: 204 within seconds, as README.md gives no condition. It takes 1 s if the clients pause
  for half a second between batches, so this needs heavy traffic.
- What it did: 500 `unsure` after 30 s. The addresses were full, and `/totals` had 572,045 of the two
  million requests, so most batches that were accepted meanwhile had been thrown away.

### For the owner to decide
Each was seen, and is deliberate or follows from README.md or NOTES.md.
- **Should clearing make a broken page live?** List `/new/a.html`, and post 50 404s for it and 3 for
  `/old/a.html`. There's no rule. Clear `/new/`, and `/old/*` to `/new/*` claims 3 rescued visits,
  though the page's latest response is still 404. A chain that ends there goes from `dead` to `live`,
  and one that ends on an unlisted 404 goes from `dead` to `unlisted`.
- **Should a visit count as rescued if only its TIS-620 spelling was asked for?** With `/new/ข่าว.html`
  listed, a 404 for `/old/%A2%E8%D2%C7.html` is credited to `/old/*` to `/new/*`. A rule like README.md's
  Apache example passes on the bytes that `*` matched, so the visitor only arrives if the web server
  converts them. No real web server was tried.
- **Should one bad line refuse its batch?** A `status` of 0, or a raw TIS-620 byte in one `url`,
  `referrer` or `user_agent`, gets 400 for all of the batch. If a log shipper passes such bytes on, any
  visitor can cause that.
- **Should redirects be able to stop the proposals for good?** After 301s for `/view.asp?id=0` to
  `id=200000`, which one redirect on the site can give, `/proposals` answers 409. Clearing `/` doesn't
  end it, so every count has to be thrown away.
- **Should a late referrer be able to reach the top five?** After 100 referrers with 1 visit each, one
  with 500 visits isn't shown, and nothing says that any were left out.

## 2027-01-09, second review, at 91cb6dd

This looked where the first didn't, and doesn't repeat its findings. Tried on the built server:
- Whether the search finds the obvious rule, on hand-made sites, and on 3,000 drawn ones with known
  moves. Only 8 of the drawn ones weren't wholly rescued. Each had a move that adds or drops a last
  `/` or an `index` page, which looks like the loop check's caution.
- Giving way, with 200,000 addresses kept: 4,000 drawn batches with late logs, cleared folders and
  kills. About 7,900 addresses gave way, and `/failures` always agreed with a separate model.
- Sixteen callers at once on a full service, with `PUT /pages`, `/proposals` and one batch under one
  key. Also paging through all of `/failures`, page lists of over 60 MB, a second server on the same
  data, and opening data that 7e92d15 had saved. All were right.
- Ports, spaces, session ids, real user agents, installing a rule and asking again, and low memory.

### Bugs

**1. A renamed folder gets no rule if its pages are `index.php?…`, as on a Joomla site.**
- Input: list `/main/index.php?id=1` to `id=50`, and post a 404 for each of `/web/index.php?id=1` to
  `id=50`.
- Right answer: `/web/*` to `/main/*`, with 50 visits. SPEC.md says that renamed folders are discovered.
  By NOTES.md, each address is compared with the live page that has its query and shares its last
  name, and there's just one. With `view.php` in place of `index.php`, that rule is given.
- What it did: `dead_visits` is 50 and there are no rules, even with `exceptions=50`. The same goes for
  `Default.aspx?tabid=1` and `/web/?p=1`, and for a move from `/web/` to `/`. The rule is safe: list
  `/main/a.pdf` and post a 404 for `/web/a.pdf`, and it's given, with all 51 visits.

**2. One popular page that's gone takes away the rule for its whole folder.**
- Input: list `/new/1.html` to `/new/50.html`, and `/dept1/contact.html` to `/dept8/contact.html`. Post
  a 404 for each of `/old/1.html` to `/old/50.html`. `/old/*` to `/new/*` is proposed, with 50 visits.
  Now post 51 404s for `/old/contact.html`.
- Right answer: the same rule, which is still safe and still rescues 50 visits. No other rule competes
  with it, and none of the limits in NOTES.md applies.
- What it did: `dead_visits` is 101 and there are no rules, even with `limit=50&exceptions=50`. It
  happens with 8 or 16 departments, but not with 7 or 17, nor with 49 visits to the contact page.

**3. A temporary redirect to another port doesn't protect its path, and a rule captures it.**
- Input: list `/new/a.php`. Post a 404 for `/old/a.php`, and a 302 from `https://moc.go.th/old/pay.php`
  to `https://moc.go.th:8443/old/pay.php`, where `moc.go.th` is in `SITE_HOSTS`.
- Right answer: no rule, by rule 1 in NOTES.md. A redirect is only ignored if it changes just the
  scheme, the host name or the spelling, and this one hands the visitor to another service.
- What it did: it proposed `/old/*` to `/new/*`, which captures `/old/pay.php`. Likewise, 301s from
  `https://moc.go.th/` to `/portal`, and from there to `https://moc.go.th:8443/`, are reported as a
  loop. Another site's port is lost too, so the referrer `http://intra.go.th:8080/x` is shown as
  `http://intra.go.th/x`.

**4. Rules and exceptions with a space aren't in decoded form.**
- Input: list `/new/a.php`, `/new/b.php` and `/law/my form.asp`. Post 404s for `/law/a.asp` and
  `/law/b.asp`, and ask with `exceptions=1`.
- Right answer: the exception `/law/my form.asp`, since README.md says that rules are written in
  decoded form. Or else README.md has to say what's left to decode when they're installed.
- What it did: it gave `/law/my%20form.asp`, and for another site a rule from `/old%20law/*.asp`. Apache
  matches the decoded path, so copied as in README.md's example, that exception would leave the listed
  page captured, and that rule wouldn't match. No real web server was tried.

**5. A rule is proposed on a guess about a single address.**
- Input: list `/en/a.html`, `/th/a.html`, `/en/sub/b.html`, `/th/sub/b.html`, `/z/b.html` and `/z/c.html`.
  Post a 404 for each of `/old/a.html` and `/old/sub/b.html`, and two for `/old/sub/c.html`.
- Right answer: no rule that's credited with just `/old/a.html`. NOTES.md only allows one if no other
  live page is as like that address, and `/th/a.html` is as like it as `/en/a.html`.
- What it did: after `/old/sub/*` to `/z/*`, it gave `/old/*` to `/en/*`, with `addresses` of 1.

### For the owner to decide
Each was seen, and is deliberate or follows from README.md or NOTES.md.
- **How does the webmaster get new exceptions for a rule that's installed?** README.md says to fetch
  the rules again when pages are added. But once the logs show the rule's own 301s, its addresses
  aren't dead. With `/law/*.asp` installed and `/law/contact.asp` newly listed, `/proposals` had no
  rules, and nothing said that the new page was being redirected.
- **Should Thai visitors be sent to the English pages?** With `/th/news/1.html` to `50.html` listed, and
  the same under `/en/`, 404s under `/news/` give `/news/*` to `/en/news/*`, and nothing says that `/th/`
  is as good. If `/th/news/` became `/th/press/` and `/en/news/` stayed, it gives `/th/news/*` to
  `/en/news/*`.
- **Should a session id be part of an address?** Each `/old/a.do;jsessionid=…` is counted apart, and
  isn't rescued to `/new/a.do`. A form that's only been used with one doesn't protect `/old/form.do`.
- **Should a listed page with a stray ending be refused?** `/old/live.asp` with a carriage return after
  it, as from a Windows file, is saved as `/old/live.asp%0D`. So `/old/*.asp` is proposed, and captures
  the real page. A trailing space does the same.
- **Should `/failures` show how a query was spelled?** 404s for `/a.php?q=%A2%E8%D2%C7` and
  `/a.php?q=ข่าว&fbclid=1` make that page `listed`, with `/a.php` as its only spelling. So the webmaster
  can't see what failed.
- **Should rule 7 in NOTES.md name two more limits?** A web server's 100,001st `Idempotency-Key` in a day
  gets 429. With `STET_MEMORY=2G`, about 7,000 addresses with 100 referrers of 1,900 bytes each filled
  the memory, and further such batches got 503. Visitors choose the referrers, and nothing gives way.
