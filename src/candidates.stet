// Gathers the rules that are worth considering, and what each would do by itself.
//
// The search has several limits, so a guess that can't be proposed is thrown out before it counts
// toward them.
import ./address
import ./by_path { ByPath }
import ./exceptions
import ./round_trips { RoundTrips }
import ./rule { Rule }
import ./site { Site }
import ./site_index { SiteIndex }
import ./suggestions

// Seldom can more than one rule start from a pattern, so only its best supported destinations are
// kept.
const max_destinations = 8

// `matched` and `rescued` are positions in the site's dead addresses, and `matched` includes those
// in the rule's excepted folders. The rule `is_clear` if for some address, it leads to the one page
// that's closer than any other.
pub data Candidate { rule: Rule, is_clear: Bool, matched: Frozen<List<Size>>, rescued: List<Size> }

// Allowing exceptions only adds candidates that have some.
pub fn find(website: Site, max_exceptions: Int) -> List<Candidate> {
  index = SiteIndex.new(website)
  any_query = ByPath.new(website)
  trips = RoundTrips.new(website.redirects, website.doubtful)
  trips_by_path = RoundTrips.new(any_query.redirects, any_query.doubtful)
  readings = if max_exceptions > 0 {
    website.dead.map(dead => address.other_reading(dead.address.path))
  } else {
    []
  }

  var found = List<Candidate>()
  for has_exceptions in [false, true] {
    if has_exceptions and max_exceptions <= 0 { break }
    for from, destinations in suggestions.gather(
      website,
      index,
      if has_exceptions { :excepting } else { :plain },
    ) {
      if not has_exceptions and index.captures_another_reading(from) { continue }
      fits = index.dead.fits(from)
      matched = Frozen.of(fits.positions())
      working = index.working_paths_in(from)
      full_size = found.size + max_destinations
      for entry in destinations.entry_list().sorted_by(entry => -entry.value.visits) {
        if found.size == full_size { break }
        var rule = Rule { from, to: entry.key }
        rescued = fits.sent_to(index.live.fits(rule.to))
        if has_exceptions {
          rescuable = rescued.map(at => {
            if readings[at] is some(other) { other[..] } else { website.dead[at].address.path[..] }
          })

          max_count = min(max_exceptions, rescued.size - 1)
          rule.except = exceptions.needed(working, rescuable.sorted(), max_count) else continue
        }

        if trips.refuses(rule) or trips_by_path.refuses(by_path.in_one_reading(rule)) { continue }
        found.push(Candidate { rule, is_clear: entry.value.is_clear, matched, rescued })
      }
    }
  }

  found
}
