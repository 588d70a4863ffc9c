# Notes

## Rules that must always hold
1. No proposed rule captures a listed page, or a path that an accepted line has protected in the last
   7 days: one that was served, successfully posted to, redirected temporarily or asked for a password.
   That holds however many addresses arrive, and in whatever order. Those are the *working* paths, and
   a rule doesn't capture one that its exceptions cover. Only forgetting all the requests ends a
   protection early.
2. Installed with their exceptions, the proposed rules never create a redirect loop, among themselves
   or with the site's redirects. Running out of room never lets one loop with a redirect that was
   accepted.
3. Every address that a rule claims to rescue lands on a listed page, and never on one that
   `/failures` reports as failing.
4. Each failed visit is credited to at most one rule.
5. Encoded and plain spellings of one address are counted together, within the limits in README.md.
6. A robot's request never counts as a visit.
7. No batch is refused because the addresses or the forms are full. One that was accepted stays in the
   totals until the requests are forgotten, and a retry under its key within a day isn't counted again.
8. `failed_visits` is always the sum of the visits in `/failures`, plus `forgotten_visits`.
9. These never give way: a path's protection, a redirect, a listed page with failed visits, and an
   address with 10 failed visits or more.
10. Every exception shields a working path that its rule would otherwise capture, and none covers an
    address that its rule could rescue.
11. A rule is credited with more addresses than it has exceptions, and has no more than were asked for.
12. Allowing exceptions never gives a lower `rescued_visits` than the same call with none.
13. The reply of `DELETE /failures` counts exactly the addresses and visits that it took out of
    `/failures`.
14. Clearing a folder leaves every address outside it with its visits, referrers and spellings.
15. Once `DELETE /failures` has answered, what it cleared stays cleared after a restart.
16. No rule comes from requests that are only partly forgotten, even after a restart. A batch that's
    accepted meanwhile ends up wholly kept or wholly forgotten.
17. A listed page that starts failing never makes its old address suggest a page that's less like it,
    by the names that they share at the end of the path.
18. Guesses that can't be proposed never cost a rule that can, except as the search's limits below say.

## Other rules
- A rule only leads to pages on the webmaster's list.
- The query is part of an address, so a visit counts as rescued only if the list has its query too.
- Only 404 and 410 are failures. Other errors are only totalled.
- Each request is a visit, so one person's two requests are two visits.
- Upper and lower case are different addresses, and so are `/a` and `/a/`. The order of a query's
  parameters matters too.
- Escapes are undone however deeply they're nested, so a file that's really named `%41` is taken for `A`.
- A name whose bytes are valid both as UTF-8 and as TIS-620 is read as Thai if another part of the
  address can only be TIS-620. Otherwise each of its UTF-8 characters has to be a syllable like รถ or
  แผน, which is two consonants with perhaps เ, แ or โ before them, and they mustn't touch a Latin letter
  or be a word in an alphabet such as Lao. That misses some ordinary words, such as สถาบัน. A name that's
  Thai in UTF-8 is always read as that.
- A robot is known by a word in its user agent, by `compatible;` in any but an old browser's, by a
  blank one, by HEAD, or by asking for a path that scanners probe, such as `/wp-login.php`. A line with
  no `user_agent` field at all is a person's, and so is one from a library that phone apps use, such as
  okhttp.
- Only GET and HEAD say whether a page is there.
- A line that the reply calls `unreadable`, such as one whose path is too long, protects nothing. One
  whose query is too long, or whose `location` is given but can't be read, is still accepted if it
  shows that its path is in use. It isn't then kept as a redirect.
- A redirect that only changes the scheme, the host name, the port or the spelling is ignored, except
  that a temporary one to another port protects its path. So one from `/a` to `https://site/a` is only
  seen as a loop if the request was posted as that same whole URL.
- A request that's posted as just a path is taken to be on port 80 or 443. So a site on another port
  has to post whole URLs, or each 302 to a whole URL of its own protects the path.
- An address is dead, served or redirected as its latest response says, by `time` and then by order
  of arrival. Responses to robots count for that, and for protecting a path. A `time` in the future is
  taken as the time of arrival.
- An address with no failed visits and no redirect is forgotten 7 days after its latest response.
- A path's protection takes one place, whatever its queries. It shares that with the address that
  first protected the path, if anything is known of that address, which then doesn't give way either.
- A use of a path that's already over 7 days old needs no place, so nothing gives way to it.
- Addresses with as many failed visits, and latest responses at the same time, give way in
  alphabetical order. Only a response that says whether the page is there counts as the latest.
- Cleared visits stay in `/totals`, and are added to `forgotten_visits`, as rules 7 and 8 require.
- A cleared address keeps its latest response, its redirect and its path's protection, as rules 1 and 2
  require. It's then like any other address with no failed visits: it can expire or give way, and if
  it's listed and doesn't redirect, it's live. Clearing doesn't end a 409 `incomplete`.
- The `folder` to clear is compared letter for letter with the paths that `/failures` shows. So `//`,
  `/a/../` and `/a b/` hold nothing, and a name with two readings is cleared in just the one that's given.
- A large folder is cleared in parts, and each address only once. A visit that's posted meanwhile is
  either cleared and counted in the reply, or kept. A call that fails may have cleared some addresses,
  and another clears the rest. An `Idempotency-Key` has no effect on it.
- After a `DELETE /requests` that was cut short, batches are still accepted, and the other reports
  show what's left. The call that finishes it forgets those batches too.
- Only an address's first 100 referrers and first 100 spellings are tallied, and no spelling of over
  4,000 bytes. The visits still count. A referrer on another site is kept without its query.
- A listed page that's known to redirect is never captured, but nobody counts as rescued to it.
  Dead addresses aren't compared with it.
- A dead address is compared with the live pages that have the same query and share the most names
  with the end of its path. A web page is never matched with a picture or a download. If more than 16
  pages are equally alike, the address suggests no rule, though another's rule may still rescue it.
  The same goes if it shares more names with a failing page than with any live one. A failing page
  doesn't win a tie.
- Only a path's last 12 names are counted, and without its ending or its `index.php`. A page that has
  just the same names is more alike than one that has them under more folders.
- An *index page* is a path that ends in `/`, or in `index`, `default` or `Default` with a web page's
  ending, as a whole name. A bare `/index` isn't one. If a dead one has a query, and shares its last
  name with no live or failing page that has that query, it's compared with the live index pages that
  have the query.
- A rule starts from a folder at most 12 deep. It may change or drop an ending, but not add one to a
  name that had none.
- A rule that could rescue only one address is only proposed if no other live page is as like that
  address. Among those that share as many names, the closest is under the most of its folders, and
  then has its ending. That's judged before narrower rules take their addresses.
- A rule is passed over if it can't be shown to be free of loops. It may still send an address that it
  doesn't claim into a loop that the site already has.
- A rule is passed over if it would capture a path in use in the other reading of a name, or would
  loop if both readings were one name and the site's redirects applied to any query. That last check
  leaves out the redirects of a path that has a live page, or that leads to itself or to several places.
- A redirect is doubtful if it's older than a response, for any address, that had given way or gone
  unkept before its own address got a place. A rule is passed over if it would loop once any of those
  redirects had gone. The doubt ends when the address redirects again.
- A rule's result counts as it's written, so nobody is rescued to `/a/` by way of `/a//`. A rule is
  passed over if it would send a visitor whom the site has redirected to a path with `//`, `.` or `..`.
- An exception is written as its working path was read, and holds for the other reading too. So a
  subfolder isn't excepted if its other reading holds an address that the rule could rescue. A rule is
  still passed over if it fits a working path only in the other reading, and no exception covers that,
  or if it would be credited with the other reading of a working path.
- An excepted subfolder may be at any depth. `/a/*` covers `/a/`, but not `/a`.
- Two rules may have the same `from`, if the later rescues addresses that the earlier excepts.
- A rule is passed over if it would leave one that has exceptions with too few addresses for them.
- With exceptions allowed, the rules are chosen twice, with them and without. The rules without are
  only given if they rescue more visits in all.
- A rule that ends up rescuing nobody is dropped, so there may be fewer rules than `limit` allows.
- Of the rules from one pattern, the search keeps the 8 that the most visits suggest. A guess takes no
  place if it has too little evidence, needs too many exceptions or closes a loop by itself. It does if
  its loop needs another rule, a doubtful redirect, a second turn of its own or a path with `//`.
- Dead addresses suggest rules in order of their visits, and stop after two or three million
  suggestions, or fewer if they're long. Those that are left are still credited to the rules. A guess
  with too little evidence doesn't count, though one that loops does. Those that fit a working path
  have a limit of their own.
- On a full site with long names, an address that's as like several pages may suggest no new rule once
  some 16 GB of names have been compared.
- Each search stops once it has tried 20,000 rules, or fewer on a large site, down to about 65 on the
  largest. It tries those that it kept, with the most visits first, and one that's refused is a try.
