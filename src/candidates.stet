// Gathers the rules that are worth considering, and what each would do by itself.
//
// The search has several limits, so a guess that can't be proposed is thrown out before it counts
// toward them.
import ./address
import ./by_path { ByPath }
import ./exceptions
import ./round_trips { RoundTrips }
import ./rule { Exception, Pattern, Rule }
import ./site { Site }
import ./site_index { SiteIndex }
import ./suggestions { Destinations }

// Seldom can more than one rule start from a pattern, so only its best supported destinations are
// kept.
const max_destinations = 8

// `matched` and `rescued` are positions in the site's dead addresses, and `matched` includes those
// in the rule's excepted folders. The rule `is_clear` if for some address, it leads to the one page
// that's closer than any other.
pub data Candidate { rule: Rule, is_clear: Bool, matched: Frozen<List<Size>>, rescued: List<Size> }

// Allowing exceptions only adds candidates that have some.
pub fn find(website: Site, max_exceptions: Int) -> List<Candidate> {
  paths_only = ByPath.new(website)
  finder = Finder {
    website,
    index: SiteIndex.new(website),
    trips: RoundTrips.new(website.redirects, website.doubtful),
    trips_by_path: RoundTrips.new(paths_only.redirects, paths_only.doubtful),
  }

  var found = finder.plain_candidates()
  if max_exceptions > 0 { found.append(finder.excepting_candidates(max_exceptions)) }
  found
}

type Finder { website: read Site, index: SiteIndex, trips: RoundTrips, trips_by_path: RoundTrips }

fn Finder.plain_candidates(self) -> List<Candidate> {
  var found = List<Candidate>()
  for from, destinations in suggestions.gather(@website, @index, :plain) {
    if @index.captures_another_reading(from) { continue }
    found.append(@best_from(from, destinations, _ => some([])))
  }

  found
}

fn Finder.excepting_candidates(self, max_exceptions: Int) -> List<Candidate> {
  dead = @website.dead
  readings = dead.map(it => address.other_reading(it.address.path))
  var found = List<Candidate>()
  for from, destinations in suggestions.gather(@website, @index, :excepting) {
    working = @index.working_paths_in(from)
    found.append(@best_from(from, destinations, rescued => {
      rescuable = rescued.map(at => {
        if readings[at] is some(other) { other[..] } else { dead[at].address.path[..] }
      })

      // A rule has to rescue more addresses than it has exceptions.
      exceptions.needed(working, rescuable.sorted(), min(max_exceptions, rescued.size - 1))
    }))
  }

  found
}

// Returns the best supported candidates that start from the pattern. `exceptions_for` is given what
// a rule would rescue, and returns none if the rule can't have the exceptions that it needs.
fn Finder.best_from(
  self,
  from: Pattern,
  destinations: Destinations,
  exceptions_for: fn([Size]) -> List<Exception>?,
) -> List<Candidate> {
  fits = @index.dead.fits(from)
  matched = Frozen.of(fits.positions())
  var best = List<Candidate>()
  for entry in destinations.entry_list().sorted_by(entry => -entry.value.visits) {
    if best.size == max_destinations { break }
    rescued = fits.sent_to(@index.live.fits(entry.key))
    rule = Rule { from, to: entry.key, except: exceptions_for(rescued) else continue }
    if @loops_by_itself(rule) { continue }
    best.push(Candidate { rule, is_clear: entry.value.is_clear, matched, rescued })
  }

  best
}

fn Finder.loops_by_itself(self, rule: Rule) -> Bool {
  @trips.refuses(rule) or @trips_by_path.refuses(by_path.in_one_reading(rule))
}
