// The rules as the webmaster is shown them, and what a web server does once they're installed.
//
// The definitions here read only a rule's `from`, `to`, `except` and `order`, as README.md explains
// them. They share nothing with the code that chose the rules, so claims in these terms cover the
// writing too.
import ./address { Address }
import ./chains { Redirects }
import ./site { DeadAddress, Site }

pub data Example { from: Text, to: Text, visits: Int }

pub type Why = listed | in_use
pub data ExceptionView { path: Text, covers: Int, why: Why }

pub data RuleView {
  from: Text,
  to: Text,
  except: List<ExceptionView>,
  order: Int,
  visits: Int,
  addresses: Int,
  examples: List<Example>,
}

pub spec fn has_one_star(written: [u8]) -> Bool { written.count(byte => byte == '*') == 1 }

pub spec fn before_star(written: [u8]) -> [u8] { written[..written.find('*') else written.size] }

pub spec fn after_star(written: [u8]) -> [u8] {
  if written.find('*') is some(star) { written[star + 1..] } else { [] }
}

pub spec fn is_covered(written: [u8], path: [u8]) -> Bool {
  if written.ends_with("*") {
    path.starts_with(written[..written.size - 1])
  } else {
    path == written
  }
}

pub spec fn RuleView.fits(self, path: [u8]) -> Bool {
  path.size >= before_star(@from).size + after_star(@from).size
    and path.starts_with(before_star(@from))
    and path.ends_with(after_star(@from))
}

pub spec fn RuleView.captures(self, path: [u8]) -> Bool {
  @fits(path) and every exception in @except { not is_covered(exception.path, path) }
}

// The star in `to` stands for what the one in `from` matched, and the query is passed on.
pub spec fn RuleView.rewrites(self, page: Address, target: Address) -> Bool {
  if not @fits(page.path) { return false }
  middle = page.path.bytes[before_star(@from).size..page.path.size - after_star(@from).size]
  target.path.bytes == before_star(@to) + middle + after_star(@to) and target.query == page.query
}

pub spec fn RuleView.sends(self, page: Address, target: Address) -> Bool {
  @captures(page.path) and @rewrites(page, target)
}

// Of all the `rules`, this one is the first to match the address, and sends it to a live page.
pub spec fn RuleView.rescues(self, rules: [RuleView], live: Set<Address>, page: Address) -> Bool {
  (every other in rules { other.order >= @order or not other.captures(page.path) })
    and any target in live { @sends(page, target) }
}

// The rule's `from` fits the path, and the exception covers it.
pub spec fn RuleView.shields(self, exception: ExceptionView, path: [u8]) -> Bool {
  @fits(path) and is_covered(exception.path, path)
}

// Whatever the exceptions and the other rules do.
pub spec fn RuleView.could_rescue(self, website: Site, page: Address) -> Bool {
  not website.in_use.has(page.path) and any target in website.live { @rewrites(page, target) }
}

// Each address redirects to the next, by the site's own redirect or else by any of the rules.
pub spec fn is_journey(rules: [RuleView], redirects: Redirects, journey: [Address]) -> Bool {
  every at in 1..journey.size {
    if redirects.get(journey[at - 1]) is some(link) {
      link is :here(target) and target == journey[at]
    } else {
      any rule in rules { rule.sends(journey[at - 1], journey[at]) }
    }
  }
}

// The visits to the dead addresses that any of `some_rules` rescues, when all `rules` are
// installed.
pub spec fn visits_rescued(some_rules: [RuleView], rules: [RuleView], website: Site) -> Int {
  website.dead
    .filter(dead => some_rules.any(rule => rule.rescues(rules, website.live, dead.address)))
    .sum(dead => Int(dead.visits))
}

spec fn text_of(page: Address) -> [u8] {
  if page.query == "" { page.path.bytes } else { page.path.bytes + ['?'] + page.query.bytes }
}

pub spec fn Example.is_about(self, dead: DeadAddress, target: Address) -> Bool {
  @from.bytes == text_of(dead.address) and @to.bytes == text_of(target) and @visits == dead.visits
}
