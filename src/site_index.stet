// The site, arranged so that the search can quickly ask what a pattern fits.
import ./address { Address }
import ./lookalikes { Lookalikes }
import ./path_index { Entry, PathIndex }
import ./rule { Pattern }
import ./site { Site }

// `dead` leaves out the addresses whose paths are working, since no rule can rescue those.
pub data SiteIndex {
  lookalikes: Lookalikes,
  dead: PathIndex,
  live: PathIndex,
  working_paths: List<Str>,
  working: PathIndex,
  other_readings: PathIndex,
}

pub fn SiteIndex.new(website: Site) -> SiteIndex {
  var dead = List<Entry>(), live = List<read Address>()
  for position, it in website.dead {
    if website.in_use.has(it.address.path) { continue }
    dead.push(Entry { path: it.address.path, query: it.address.query, position })
  }

  for page in website.live { live.push(page) }

  working_paths = website.in_use.map(path => path[..]).sorted()
  SiteIndex {
    lookalikes: Lookalikes.new(website),
    dead: PathIndex.new(dead),
    live: PathIndex.of(live),
    working: PathIndex.of_paths(working_paths),
    working_paths,
    other_readings: PathIndex.of_paths(website.other_readings.map(path => path[..])),
  }
}

// Returns the working paths that the pattern fits, in order.
pub fn SiteIndex.working_paths_in(self, from: Pattern) -> List<Str> {
  @working.fits(from).positions().map(at => @working_paths[at]).sorted()
}

pub fn SiteIndex.captures_another_reading(self, from: Pattern) -> Bool {
  if not @other_readings.fits(from).is_empty() { return true }
  other = from.other_reading() else return false
  not (@working.fits(other).is_empty() and @other_readings.fits(other).is_empty())
}
