// The site's redirects and the rules, as they'd be on a web server that goes by a path's bytes
// alone.
//
// A log only shows a redirect with the queries that people have sent, but most apply to any query.
// So /new/a to /old/a?lang=th makes a loop with /old/* to /new/*, though no log has shown it yet.
// Nor does such a server tell apart the two readings of a name: see `address.other_reading`.
import ./address { Address }
import ./chains { Redirects }
import ./links { Link }
import ./loop_check
import ./rule { Rule }
import ./site { Site }

pub type ByPath {
  pub readonly redirects: Redirects,
  pub readonly doubtful: Set<Address>,
  rules: List<Rule>,
}
  claim loop_check.is_safe(@rules, @redirects, @doubtful)

fn place_of(page: Address) -> Address {
  Address { path: address.other_reading(page.path) else page.path }
}

pub fn in_one_reading(rule: Rule) -> Rule {
  Rule {
    from: rule.from.other_reading() else rule.from,
    to: rule.to.other_reading() else rule.to,
    except: rule.except.map(exception => exception.other_reading() else exception),
  }
}

// Leaves out a path where the query plainly matters: one that has a live page, or that redirects to
// itself or to several places.
pub fn ByPath.new(website: Site) -> ByPath {
  var redirects = Redirects(), goes_by_query = Set.of(website.live.map(place_of))
  for page, link in website.redirects {
    from = place_of(page)
    to: Link = if link is :here(target) { :here(place_of(target)) } else { link }
    if to == :here(from) or redirects.get_or_insert(from, to) != to { goes_by_query.add(from) }
  }

  redirects.retain((from, _) => not goes_by_query.has(from))
  ByPath { redirects, doubtful: Set.of(website.doubtful.map(place_of)), rules: [] }
}

// Returns false if the rule might cause a loop.
pub fn ByPath.allows(self, rule: Rule) -> Bool {
  claim result == loop_check.is_safe(@rules + [in_one_reading(rule)], @redirects, @doubtful)

  loop_check.is_loop_free(@rules + [in_one_reading(rule)], @redirects, @doubtful)
}

pub fn ByPath.add(edit self, rule: Rule) {
  proved require @allows(rule)

  @rules = @rules + [in_one_reading(rule)]
}
