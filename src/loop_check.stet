// Decides whether a set of rules is sure not to send anyone round a loop.
//
// A rule applies to every address that it matches, and not only to those in the logs, so this
// reasons about patterns. It may refuse rules that would have been safe, but never the reverse.
part loop_proof

import ./address { Address }
import ./chains { Redirects }
import ./rule { Pattern, Rule }

// How many rules in a row may apply to a path before it has to have become lighter.
const max_rewrites = 8

// How many more redirects may follow once one of the site's own has handed a visitor to a rule.
const max_hops = 10

// The site's own redirects apply first, but any of the `doubtful` ones may have gone. Among the
// rules, any order is allowed for.
pub fn is_loop_free(rules: [Rule], redirects: Redirects, doubtful: Set<Address>) -> Bool {
  claim result == is_safe(rules, redirects, doubtful)

  if not all_settle(rules) { return false }
  for _, link in redirects {
    if link is :here(page) and not ends_from(rules, redirects, doubtful, page) { return false }
  }

  true
}

// Returns whether the rules are sure not to loop among themselves.
pub fn all_settle(rules: [Rule]) -> Bool {
  claim result == must_settle(rules, none, 0, max_rewrites)

  settles(rules, none, 0, max_rewrites)
}

// Returns false if a rule may take a visitor whom the site has redirected to `page`, and that may
// not end.
pub fn ends_from(
  rules: [Rule],
  redirects: Redirects,
  doubtful: Set<Address>,
  page: Address,
) -> Bool {
  claim result
    == if rules_may_apply(redirects, doubtful, page)
        and any rule in rules { rule.captures(page.path) } {
          must_end(rules, redirects, doubtful, page, max_hops)
        }

  if redirects.has(page) and not doubtful.has(page) { return true }
  if not rules.any(rule => rule.matches(page.path)) { return true }
  ends_within(rules, redirects, doubtful, page, max_hops)
}

// allow(deep-input): it goes no deeper than `hops`.
fn ends_within(
  rules: [Rule],
  redirects: Redirects,
  doubtful: Set<Address>,
  page: Address,
  hops: Size,
) -> Bool {
  claim result == must_end(rules, redirects, doubtful, page, hops)
  claim terminates

  if redirects.get(page) is some(link) {
    if link is :here(next) {
      if hops == 0 or not ends_within(rules, redirects, doubtful, next, hops - 1) { return false }
    }

    if not doubtful.has(page) { return true }
  }

  for rule in rules {
    next = rule.apply(page) else continue

    // A web server reads /a// as /a/, which may redirect to where this began.
    if not address.is_tidy(next.path) { return false }
    if hops == 0 or not ends_within(rules, redirects, doubtful, next, hops - 1) { return false }
  }

  true
}

// Returns whether, within `steps` more rewrites, every path that's `known` to begin and end so is
// either left alone or weighs less than at first. It has gained `growth` so far. A path can't get
// lighter for ever, so /web/* to /* is safe, even though it may apply to its own result.
// allow(deep-input): it goes no deeper than `steps`.
fn settles(rules: [Rule], known: Pattern?, growth: Int, steps: Size) -> Bool {
  claim result == must_settle(rules, known, growth, steps)
  claim terminates

  for rule in rules {
    grown = growth + growth_of(rule)
    if grown < 0 or not may_match(known, rule) { continue }
    if steps == 0 or not settles(rules, known_after(known, rule), grown, steps - 1) { return false }
  }

  true
}

// Any measure would be sound. With this one, renaming a folder or an ending costs nothing, and
// dropping an ending pays for a move into a deeper folder.
fn weight(text: Str) -> Int {
  text.bytes.count(byte => byte == '/') + 3 * text.bytes.count(byte => byte == '.')
}

fn growth_of(rule: Rule) -> Int {
  added = weight(rule.to.folder) + weight(rule.to.ending)
  added - weight(rule.from.folder) - weight(rule.from.ending)
}

// An exception only counts here if it holds the whole of the folder that's known.
fn may_match(known: Pattern?, rule: Rule) -> Bool {
  Pattern { folder, ending } = known else return true
  (folder.starts_with(rule.from.folder) or rule.from.folder.starts_with(folder))
    and (ending.ends_with(rule.from.ending) or rule.from.ending.ends_with(ending))
    and not rule.except.any(it => it is :folder(excepted) and folder.starts_with(excepted))
}

// A rule that only changes the ending leaves what's known of the folder, and the other way round,
// unless a slash lets the two overlap.
fn known_after(known: Pattern?, rule: Rule) -> Pattern {
  Pattern { folder, ending } = known else return rule.to
  keeps_folder = rule.from.folder == rule.to.folder
    and folder.size > rule.from.folder.size
    and not rule.from.ending.has('/')

  keeps_ending = rule.from.ending == rule.to.ending
    and ending.size > rule.from.ending.size
    and not ending.has('/')

  Pattern {
    folder: if keeps_folder { folder } else { rule.to.folder },
    ending: if keeps_ending { ending } else { rule.to.ending },
  }
}
