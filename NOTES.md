# Notes

README.md defines the words that these rules use.

## Rules that must always hold
1. Installed with its exceptions, no proposed rule captures a working path, however many addresses
   arrive and in whatever order. Only forgetting all the requests ends a path's use early.
2. The proposed rules never create a redirect loop, among themselves or with any redirect that was
   accepted, even when room runs out.
3. Every address that a rule claims to rescue lands on a live page, and each failed visit is credited
   to at most one rule.
4. Encoded and plain spellings of one address are counted together, within the limits in README.md.
5. A robot's request never counts as a visit.
6. No batch is refused because the addresses or the forms are full. One that was accepted stays in the
   totals until the requests are forgotten, and a retry under its key within a day isn't counted again.
7. `failed_visits` is always the sum of the visits in `/failures`, plus `forgotten_visits`.
8. A path's use, a redirect, a listed page with failed visits, and an address with 10 failed visits or
   more never give way.
9. Every exception shields a working path that its rule would otherwise capture, and none covers an
   address that its rule could rescue. A rule is credited with more addresses than it has exceptions,
   and has no more than were asked for.
10. Allowing exceptions never gives a lower `rescued_visits` than the same call with none.
11. `DELETE /failures` counts exactly the addresses and visits that it took out of `/failures`, and once
    it has answered, they stay out after a restart. Every address outside its folder keeps its visits,
    referrers and spellings.
12. No rule comes from requests that are only partly forgotten, even after a restart. A batch that's
    accepted meanwhile ends up wholly kept or wholly forgotten.
13. A listed page that starts failing never makes its old address suggest a page that shares fewer
    names with the end of its path.
14. Up to the search's limits below, guesses that can't be proposed never cost a rule that can.

## Other rules

### Reading a log
- Each request is a visit, so one person's two requests are two visits.
- Upper and lower case are different addresses, and so are `/a` and `/a/`. The order of a query's
  parameters matters too.
- Escapes are undone however deeply they're nested, so a file that's really named `%41` is taken for `A`.
- A name with two readings is read as Thai if another part of the address can only be TIS-620.
  Otherwise each of its UTF-8 characters has to be a syllable like รถ or แผน, which is two consonants
  with perhaps เ, แ or โ before them, and they mustn't touch a Latin letter or be a word in an alphabet
  such as Lao. A name that's Thai in UTF-8 is always read as that.
- A robot is known by a word in its user agent, by `compatible;` in any but an old browser's, by a
  blank one, by HEAD, or by asking for a path that scanners probe, such as `/wp-login.php`. A line with
  no `user_agent` field at all is a person's, and so is one from a library that phone apps use, such as
  okhttp.
- An address's latest response is the last, by `time` and then by arrival, that showed it served,
  missing or redirected (301 to 303, 307 or 308) to a GET or a HEAD. Responses to robots count for that,
  and for a path's use. A `time` in the future is taken as the time of arrival.
- An `unreadable` line, such as one whose path is too long, shows no path in use. One whose query is
  too long, or whose `location` is given but can't be read, is still accepted if it shows its path in
  use. It isn't then kept as a redirect.
- A request that's posted as just a path has no known scheme or host, and is taken to be on port 80 or
  443. So its redirect to its own whole URL isn't seen as a loop. And a site on another port has to
  post whole URLs, or each 302 to a whole URL of its own shows the path in use.
- A spelling of over 4,000 bytes isn't tallied, though its visit counts. A referrer on another site is
  kept without its query.

### Keeping and clearing
- An address with no failed visits and no redirect is forgotten 7 days after its latest response.
- A path's use takes one place, whatever its queries, or none if it's already over 7 days old. It shares
  that with the first address that showed it, if anything is known of that address, which then doesn't
  give way either.
- Addresses that tie on failed visits and on their latest response give way in alphabetical order.
- A cleared address keeps its latest response, and can then expire or give way like any other with no
  failed visits. Clearing doesn't end a 409 `incomplete`.
- The `folder` to clear is compared letter for letter. So `//`, `/a/../` and `/a b/` hold nothing, and a
  name with two readings is cleared in just the one that's given.
- A call clears each address only once, so a visit that's posted meanwhile is either cleared and counted
  in the reply, or kept. An `Idempotency-Key` has no effect on it.
- After a `DELETE /requests` that was cut short, batches are still accepted, and the other reports
  show what's left. The call that finishes it forgets those batches too.

### Suggesting rules
- A dead address is compared with the live pages that have the same query and share the most names
  with the end of its path. A web page is never matched with a picture or a download.
- Only a path's last 12 names are counted, and without its ending or its `index.php`. A page that has
  just the same names is more alike than one that has them under more folders.
- An address suggests no rule if more than 16 pages are equally alike, or if it shares more names with a
  failing page than with any live one. Another's rule may still rescue it. A failing page doesn't win a
  tie, and a listed page that redirects stays out of the comparison.
- An *index page* is a path that ends in `/`, or in `index`, `default` or `Default` with a web page's
  ending, as a whole name. A bare `/index` isn't one. If a dead one has a query, and shares its last
  name with no live or failing page that has that query, it's compared with the live index pages that
  have the query.
- A rule starts from a folder at most 12 deep. It may change or drop an ending, but not add one to a
  name that had none.
- A rule that could rescue only one address is only proposed if no other live page is as like that
  address. Among those that share as many names, the closest is under the most of its folders, and
  then has its ending. That's judged before narrower rules take their addresses.

### Choosing rules
- A rule is passed over if it can't be shown to be free of loops, even once any doubtful redirects have
  gone. It may still send an address that it doesn't claim into a loop that the site already has.
- A redirect is doubtful if it's older than a response, for any address, that had given way or gone
  unkept before its own address got a place. The doubt ends when the address redirects again.
- A rule is passed over if it would loop were both readings of a name one, and the site's redirects
  applied to any query. That check leaves out the redirects of a path that has a live page, or that leads
  to itself or to several places.
- A rule's result counts as it's written, so nobody is rescued to `/a/` by way of `/a//`. A rule is
  passed over if it would send a visitor whom the site has redirected to a path with `//`, `.` or `..`.
- A rule is passed over if it fits a working path only in the other reading, and no exception covers
  that, or if it would be credited with the other reading of a working path.
- An exception is written as its working path was read, and holds for the other reading too. So a
  subfolder isn't excepted if its other reading holds an address that the rule could rescue.
- An excepted subfolder may be at any depth. `/a/*` covers `/a/`, but not `/a`.
- Two rules may have the same `from`, if the later rescues addresses that the earlier excepts.
- A rule is passed over if it would leave one that has exceptions with too few addresses for them, and
  is dropped if it ends up rescuing nobody. So there may be fewer rules than `limit` allows.
- With exceptions allowed, the rules are chosen twice, with them and without. The rules without are
  only given if they rescue more visits in all.

### The search's limits
- Of the rules from one pattern, the search keeps the 8 that the most visits suggest. A guess takes no
  place if it has too little evidence, needs too many exceptions or closes a loop by itself. It does if
  its loop needs another rule, a doubtful redirect, a second turn of its own or a path with `//`.
- Dead addresses suggest rules in order of their visits, and stop after two or three million
  suggestions, or fewer if they're long. Those that are left are still credited to the rules. A guess
  with too little evidence doesn't count, though one that loops does. Those that fit a working path
  have a limit of their own.
- On a full site with long names, an address that's as like several pages may suggest no new rule once
  some 16 GB of names have been compared.
- Each search stops once it has tried 20,000 rules, or fewer on a large site, down to about 65 on the
  largest. It tries those that it kept, with the most visits first, and one that's refused is a try.
