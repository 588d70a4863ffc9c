# Notes

## Open questions
- **What counts as a live page?** A rule may only send visitors to a page on the webmaster's list.
  But such lists tend to leave out pictures and downloads, so a rule also has to leave alone whatever
  the web servers have served in the last 7 days.
- **Is the query part of an address?** It's taken to be, since `news.php?id=1` and `news.php?id=2`
  are different pages. So a visit counts as rescued only if the list has its query too.
- **Which requests have failed?** Those answered with 404 or 410. No redirect cures a 403 or a 500,
  so those are only totalled.
- **Is a visit a visitor?** Yes. No IP addresses are taken, so one person's two requests are two visits.

## Rules that must always hold
1. A proposed rule never takes visitors away from a live page.
2. The proposed rules never create a redirect loop, among themselves or with the site's redirects.
3. Every address that a rule claims to rescue lands on a live page.
4. Each failed visit is credited to at most one rule.
5. Encoded and plain spellings of one address are counted together.
6. A robot's request never counts as a visit.
7. A batch of requests that was accepted is never lost, and a retry under its key isn't counted again.

## Other rules
- Upper and lower case are different addresses, and so are `/a` and `/a/`. The order of a query's
  parameters matters too.
- Escapes are undone however deeply they're nested, so a file that's really named `%41` is taken for `A`.
- Bytes that are valid both as UTF-8 and as TIS-620 are read as UTF-8, unless another part of the
  address can only be TIS-620.
- A robot is known by its user agent, by a blank one, by HEAD, or by asking for a path that scanners
  probe, such as `/wp-login.php`. A line with no `user_agent` field at all is a person's.
- Only GET and HEAD say whether a page is there.
- A redirect that only changes the scheme, the host name or the spelling is ignored. So a loop between
  HTTP and HTTPS isn't found, and a redirect from `/a` to `https://site/a` is only seen as a loop if
  the request was posted as that same whole URL.
- An address is whatever its latest response says, by `time` and then by order of arrival. That
  includes responses to robots. A `time` in the future is taken as the time of arrival.
- Only an address's first 100 referrers and first 100 spellings are tallied, and no spelling of over
  4,000 bytes. The visits still count. A referrer on another site is kept without its query.
- A listed page that's known to redirect is never captured, but nobody counts as rescued to it.
- A dead address is compared with the live pages that have the same query and share the most names
  with the end of its path. A web page is never matched with a picture or a download. If more than 16
  pages are equally alike, the address suggests no rule, though another's rule may still rescue it.
- A rule starts from a folder at most 12 deep. It may change or drop an ending, but not add one to a
  name that had none.
- A rule that rescues a single address is only proposed if no other live page is as like that address.
- A rule is passed over if it can't be shown to be free of loops. It may still send an address that it
  doesn't claim into a loop that the site already has.
- Dead addresses suggest rules in order of their visits, and stop after two or three million
  suggestions, or fewer if they're long. Those that are left are still credited to the rules.
