// Gathers the rules that are worth considering, and what each would do by itself.
//
// The search has several limits, so a guess that can't be proposed is thrown out before it counts
// toward them.
import ./address { Address }
import ./by_path { ByPath }
import ./exceptions
import ./lookalikes { Lookalikes, closeness, rules_between }
import ./path_index { Entry, PathIndex }
import ./path_parts { patterns_of }
import ./round_trips { RoundTrips }
import ./rule { Pattern, Rule }
import ./site { Site }

// Seldom can more than one rule start from a pattern, so only its best supported destinations are
// kept.
const max_destinations = 8

// Each dead address can suggest hundreds of rules, so this bounds the memory and the time that they
// take. The most visited addresses suggest theirs first.
const max_suggested_bytes = 1 << 30
const bytes_per_suggestion = 300  // apart from its paths

// Throwing out a guess that isn't clear takes no memory, but may compare many names. Only a full
// site whose names are long comes to this limit, and no clear guess is affected by it.
const max_compared_bytes = 1 << 34
const bytes_per_comparison = 40  // apart from its names

// `matched` and `rescued` are positions in the site's dead addresses, and `matched` includes those
// in the rule's excepted folders. The rule `is_clear` if for some address, it leads to the one page
// that's closer than any other.
pub data Candidate { rule: Rule, is_clear: Bool, matched: Frozen<List<Size>>, rescued: List<Size> }

data Support { visits: Int = 0, is_clear: Bool = false }

// For each pattern that a rule could start from, where the dead addresses suggest that it goes.
type Suggestions = Map<Pattern, Map<Pattern, Support>>

// Allowing exceptions only adds candidates that have some.
pub fn find(website: Site, max_exceptions: Int) -> List<Candidate> {
  index = SiteIndex.new(website)
  any_query = ByPath.new(website)
  trips = RoundTrips.new(website.redirects, website.doubtful)
  trips_by_path = RoundTrips.new(any_query.redirects, any_query.doubtful)
  readings = if max_exceptions > 0 {
    website.dead.map(dead => address.other_reading(dead.address.path))
  } else {
    []
  }

  var found = List<Candidate>()
  for has_exceptions in [false, true] {
    if has_exceptions and max_exceptions <= 0 { break }
    for from, destinations in suggest(website, index, has_exceptions) {
      if not has_exceptions and index.captures_another_reading(from) { continue }
      fits = index.dead.fits(from)
      matched = Frozen.of(fits.positions())
      working = index.working.fits(from).positions().map(at => index.working_paths[at]).sorted()
      full_size = found.size + max_destinations
      for entry in destinations.entry_list().sorted_by(entry => -entry.value.visits) {
        if found.size == full_size { break }
        var rule = Rule { from, to: entry.key }
        rescued = fits.sent_to(index.live.fits(rule.to))
        if has_exceptions {
          rescuable = rescued.map(at => {
            if readings[at] is some(other) { other[..] } else { website.dead[at].address.path[..] }
          })

          max_count = min(max_exceptions, rescued.size - 1)
          rule.except = exceptions.needed(working, rescuable.sorted(), max_count) else continue
        }

        if trips.refuses(rule) or trips_by_path.refuses(by_path.in_one_reading(rule)) { continue }
        found.push(Candidate { rule, is_clear: entry.value.is_clear, matched, rescued })
      }
    }
  }

  found
}

// Returns either the suggestions that fit working paths, and so need exceptions, or the others.
fn suggest(
  website: Site,
  index: SiteIndex,
  has_exceptions: Bool,
  max_bytes: Int = max_suggested_bytes,
  max_compared: Int = max_compared_bytes,
) -> Suggestions {
  var suggestions = Suggestions(), bytes = 0, compared_bytes = 0
  for dead in website.dead.sorted_by(dead => -dead.visits) {
    if bytes >= max_bytes { break }
    if website.in_use.has(dead.address.path) { continue }
    alike = index.lookalikes.of(dead.address)
    if alike.is_empty() { continue }
    starts = patterns_of(dead.address.path)
      .filter(from => index.working.fits(from).is_empty() != has_exceptions)

    scores = alike.map(path => closeness(dead.address.path, path))
    for at, path in alike {
      is_clear = scores.count(score => score >= scores[at]) == 1

      // One address is no evidence if it could as well have gone elsewhere, and it's too few for
      // an exception.
      rules = rules_between(dead.address.path, path, starts, (from, to) => {
        if is_clear and not has_exceptions { return true }
        if suggestions.get(from) is some(known) and known.has(to) { return true }
        if not is_clear and compared_bytes >= max_compared { return false }
        (old_fits, new_fits) = (index.dead.fits(from), index.live.fits(to))
        if old_fits.sent_to(new_fits, 2).size == 2 { return true }
        name_size = dead.address.path.size - from.folder.size
        compared_bytes += min(old_fits.size(), new_fits.size()) * (bytes_per_comparison + name_size)
        false
      })

      for rule in rules {
        bytes += bytes_per_suggestion + dead.address.path.size + path.size
        edit support =
          suggestions.get_or_insert(rule.from, Map()).get_or_insert(rule.to, Support {})
        support.visits += dead.visits
        if is_clear { support.is_clear = true }
      }
    }
  }

  suggestions
}

// `dead` leaves out the addresses whose paths are working, since no rule can rescue those.
data SiteIndex {
  lookalikes: Lookalikes,
  dead: PathIndex,
  live: PathIndex,
  working_paths: List<Str>,
  working: PathIndex,
  other_readings: PathIndex,
}

fn SiteIndex.new(website: Site) -> SiteIndex {
  var dead = List<Entry>(), live = List<read Address>()
  for position, it in website.dead {
    if website.in_use.has(it.address.path) { continue }
    dead.push(Entry { path: it.address.path, query: it.address.query, position })
  }

  for page in website.live { live.push(page) }

  working_paths = website.in_use.map(path => path[..]).sorted()
  SiteIndex {
    lookalikes: Lookalikes.new(website),
    dead: PathIndex.new(dead),
    live: PathIndex.of(live),
    working: PathIndex.of_paths(working_paths),
    working_paths,
    other_readings: PathIndex.of_paths(website.other_readings.map(path => path[..])),
  }
}

fn SiteIndex.captures_another_reading(self, from: Pattern) -> Bool {
  if not @other_readings.fits(from).is_empty() { return true }
  other = from.other_reading() else return false
  not (@working.fits(other).is_empty() and @other_readings.fits(other).is_empty())
}
