// Gathers the rules that are worth considering, and what each would do by itself.
import ./address { Address }
import ./by_path { ByPath }
import ./exceptions
import ./lookalikes { Lookalikes, closeness, rules_between }
import ./path_index { Entry, PathIndex }
import ./path_parts { patterns_of }
import ./round_trips { RoundTrips }
import ./rule { Pattern, Rule }
import ./site { Site }

// Seldom can more than one rule start from a pattern, so only its best supported destinations are
// kept, of those that could be proposed.
const max_destinations = 8

// Each dead address can suggest hundreds of rules, so this bounds the memory and the time that they
// take. The most visited addresses suggest theirs first.
const max_suggested_bytes = 1 << 30
const bytes_per_suggestion = 300  // apart from its paths

// `matched` and `rescued` are positions in the site's dead addresses, and `matched` includes those
// in the rule's excepted folders. The rule `is_clear` if for some address, it leads to the one page
// that's closer than any other.
pub data Candidate { rule: Rule, is_clear: Bool, matched: Frozen<List<Size>>, rescued: List<Size> }

data Support { visits: Int = 0, is_clear: Bool = false }

// For each pattern that a rule could start from, where the dead addresses suggest that it goes.
type Suggestions = Map<Pattern, Map<Pattern, Support>>

// For each pattern that needs exceptions, the working paths that it fits, in order.
type Fitted = Map<Pattern, List<Str>>

// Allowing exceptions only adds candidates that have some.
pub fn find(website: Site, max_exceptions: Int) -> List<Candidate> {
  var suggestions = suggest(website, max_suggested_bytes)
  fitted = if max_exceptions > 0 { working_paths(website, suggestions) } else { Fitted() }
  if max_exceptions == 0 { drop_capturing(edit suggestions, website.in_use, fitted) }
  drop_capturing(edit suggestions, website.other_readings, fitted)

  (dead_index, live_index) = (index_dead(website), index_live(website))
  any_query = ByPath.new(website)
  trips = RoundTrips.new(website.redirects, website.doubtful)
  trips_by_path = RoundTrips.new(any_query.redirects, any_query.doubtful)
  readings = if fitted.is_empty() {
    []
  } else {
    website.dead.map(dead => address.other_reading(dead.address.path))
  }

  var found = List<Candidate>()
  for from, destinations in suggestions {
    fits = dead_index.fits(from)
    matched = Frozen.of(fits.positions())
    full_size = found.size + max_destinations
    for entry in destinations.entry_list().sorted_by(entry => -entry.value.visits) {
      if found.size == full_size { break }
      var rule = Rule { from, to: entry.key }
      rescued = fits.sent_to(live_index.fits(rule.to))

      // One address that could as well have gone elsewhere is no evidence.
      is_clear = entry.value.is_clear
      if not is_clear and rescued.size <= 1 { continue }
      if fitted.get(from) is some(paths) {
        if rescued.size <= 1 { continue }
        rescuable = rescued.map(at => {
          if readings[at] is some(other) { other[..] } else { website.dead[at].address.path[..] }
        })

        max_count = min(max_exceptions, rescued.size - 1)
        rule.except = exceptions.needed(paths, rescuable.sorted(), max_count) else continue
      }

      if trips.refuses(rule) or trips_by_path.refuses(by_path.in_one_reading(rule)) { continue }
      found.push(Candidate { rule, is_clear, matched, rescued })
    }
  }

  found
}

// No rule can rescue an address whose path is working.
fn index_dead(website: Site) -> PathIndex {
  var entries = List<Entry>()
  for position, dead in website.dead {
    if website.in_use.has(dead.address.path) { continue }
    entries.push(Entry { path: dead.address.path, query: dead.address.query, position })
  }

  PathIndex.new(entries)
}

fn index_live(website: Site) -> PathIndex {
  var pages = List<read Address>()
  for page in website.live { pages.push(page) }

  PathIndex.of(pages)
}

fn working_paths(website: Site, suggestions: Suggestions) -> Fitted {
  from website

  var fitted = Fitted()
  for path in website.in_use.map(path => path[..]).sorted() {
    for pattern in patterns_of(path) {
      if suggestions.has(pattern) { fitted.get_or_insert(pattern, []).push(path) }
    }
  }

  fitted
}

// Drops the patterns that match any of the paths, unless they're to have exceptions. A set of all
// the patterns that would capture something could take gigabytes.
fn drop_capturing(edit suggestions: Suggestions, paths: Set<Text>, fitted: Fitted) {
  for path in paths {
    for pattern in patterns_of(path) {
      if not fitted.has(pattern) { _ = suggestions.swap_remove(pattern) }
    }
  }
}

fn suggest(website: Site, max_bytes: Int) -> Suggestions {
  index = Lookalikes.new(website)
  var suggestions = Suggestions(), bytes = 0
  for dead in website.dead.sorted_by(dead => -dead.visits) {
    if bytes >= max_bytes { break }
    is_working = website.in_use.has(dead.address.path)
    alike = index.of(dead.address)
    scores = alike.map(path => closeness(dead.address.path, path))
    for at, path in alike {
      is_clear = scores.count(score => score >= scores[at]) == 1
      for rule in rules_between(dead.address.path, path) {
        bytes += bytes_per_suggestion + dead.address.path.size + path.size
        if is_working { continue }
        edit support =
          suggestions.get_or_insert(rule.from, Map()).get_or_insert(rule.to, Support {})
        support.visits += dead.visits
        if is_clear { support.is_clear = true }
      }
    }
  }

  suggestions
}
