# Reviews

## 2027-01-09, at 5effe00

Tried on the built server:
- 15,000 drawn histories against a separate model, with late logs, Thai in four spellings, robots,
  redirects, cleared folders, exceptions and kills. `/failures`, the cleared counts, the chains and
  loops, and the rules' credit all agreed, and no rule looped or captured a working path.
- Thai words in TIS-620, odd URLs, times and JSON, folders with odd names, each route with a wrong
  token or none, and retries under one key across a restart and a clearing.
- 200,000 addresses beside 100,000 pages, a loop of 200,000 redirects, batches of hostile 8 KB URLs,
  and `DELETE /requests` beside other callers, through a kill, and with 15 million referrers.

No bug was found in `DELETE /failures`.

### Bugs

**1. Ordinary Thai words in TIS-620 are garbled, and counted apart from their plain spelling.**
- Input: post a 404 for `/สถาบัน/1.asp` ("institute"), and one for `/%CA%B6%D2%BA%D1%B9/1.asp`, which
  is the same in TIS-620.
- Right answer: one address with 2 visits. SPEC.md counts encoded and plain spellings together.
  README.md warned of a guess, as for `/oldแผน/`, but NOTES.md says that a name which makes whole
  syllables and touches no Latin letter is read as Thai.
- What it did: `/failures` has `/สถาบัน/1.asp` and `/ʶҺѹ/1.asp`, with 1 visit each. The same goes for
  อนุญาต, อดีต, สถาน, สถิต, หนัง and สนุก, and in file names and queries too.
- It reaches the other routes. With `/institute/1.php` listed, `/proposals` gives a second rule, from
  `/ʶҺѹ/*.asp`. Clearing `/สถาบัน/` leaves the TIS-620 visits. With `/doc/อนุญาต.pdf` listed, one visit
  to `/old/อนุญาต.pdf` and nine to `/old/%CD%B9%D8%AD%D2%B5.pdf` give `rescued_visits` of 1, not 10.

**2. During `DELETE /requests`, or after one that's cut short, a rule captures a working form.**
- Input: list `/new/a.php` and `/new/b.php`. Post 404s for `/old/a.asp` and `/old/b.asp`, a POST to
  `/old/form.asp` answered 200, and 404s with a referrer for `/board/0.html` to `/board/149999.html`.
  Call `DELETE /requests`, and 0.2 s later `GET /proposals`. Then kill the server, restart it and ask
  again.
- Right answer: no rules, or a refusal. There are none before the call, since the form is in use (rule
  1 in NOTES.md), and none after it, since no visits are left.
- What it did: both times it answered 200 with `/old/*.asp` to `/new/*.php`, which captures the form.
  After the restart it still had about 100,000 of the visits, and nothing said that it had forgotten
  only a part.

**3. `DELETE /requests` doesn't finish while web servers post a backlog.**
- Input: post 404s for 100,000 addresses, each with a referrer. Have two clients post batches of 2,000
  new addresses with a referrer, without a pause, and call `DELETE /requests`.
- Right answer: 204 within seconds, as README.md gives no condition. It takes 1 s if the clients pause
  for half a second between batches, so this needs heavy traffic.
- What it did: 500 `unsure` after 30 s. The addresses were full, and `/totals` had 572,045 of the two
  million requests, so most batches that were accepted meanwhile had been thrown away.

### For the owner to decide
Each was seen, and is deliberate or follows from README.md or NOTES.md.
- **Should clearing make a broken page live?** List `/new/a.html`, and post 50 404s for it and 3 for
  `/old/a.html`. There's no rule. Clear `/new/`, and `/old/*` to `/new/*` claims 3 rescued visits,
  though the page's latest response is still 404. A chain that ends there goes from `dead` to `live`,
  and one that ends on an unlisted 404 goes from `dead` to `unlisted`.
- **Should a visit count as rescued if only its TIS-620 spelling was asked for?** With `/new/ข่าว.html`
  listed, a 404 for `/old/%A2%E8%D2%C7.html` is credited to `/old/*` to `/new/*`. A rule like README.md's
  Apache example passes on the bytes that `*` matched, so the visitor only arrives if the web server
  converts them. No real web server was tried.
- **Should one bad line refuse its batch?** A `status` of 0, or a raw TIS-620 byte in one `url`,
  `referrer` or `user_agent`, gets 400 for all of the batch. If a log shipper passes such bytes on, any
  visitor can cause that.
- **Should redirects be able to stop the proposals for good?** After 301s for `/view.asp?id=0` to
  `id=200000`, which one redirect on the site can give, `/proposals` answers 409. Clearing `/` doesn't
  end it, so every count has to be thrown away.
- **Should a late referrer be able to reach the top five?** After 100 referrers with 1 visit each, one
  with 500 visits isn't shown, and nothing says that any were left out.
