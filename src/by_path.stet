// The site's redirects as they'd be on a web server that goes by the path alone.
//
// A log only shows a redirect with the queries that people have sent, but most apply to any query.
// So /new/a to /old/a?lang=th makes a loop with /old/* to /new/*, though no log has shown it yet.
import ./address { Address }
import ./chains { Redirects }
import ./links { Link }
import ./site { Site }

fn place_of(page: Address) -> Address { Address { path: page.path } }

// Leaves out a path where the query plainly matters: one that has a live page, or that redirects to
// itself or to several places.
pub fn redirects_of(website: Site) -> Redirects {
  var redirects = Redirects(), goes_by_query = Set.of(website.live.map(place_of))
  for page, link in website.redirects {
    from = place_of(page)
    to: Link = if link is :here(target) { :here(place_of(target)) } else { link }
    if to == :here(from) or redirects.get_or_insert(from, to) != to { goes_by_query.add(from) }
  }

  redirects.retain((from, _) => not goes_by_query.has(from))
  redirects
}
