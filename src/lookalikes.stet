// Guesses which live pages a dead address has become, and which rules would lead there.
import ./address { Address }
import ./path_parts { is_page, stem_and_ending }
import ./rule { Pattern, Rule }
import ./site { Site }

// A name that more live pages than this share says nothing about where a page went.
const max_lookalikes = 16

// What a dead address has to share with a page: the last names of its stem, its query, and whether
// it's a web page. Two index pages may share no names.
type Likeness = (Text?, Text, Bool)

// Returns the address's likenesses, from the closest, which is the whole stem, to its last name.
// An index page's name is its folder's, so once that's renamed, only its query is left to go by.
fn likenesses_of(page: Address) -> List<Likeness> {
  stem = stem_and_ending(page.path).0
  var tails: List<Text?> = [stem]
  var starts = List<Size>()
  for at, byte in stem.bytes {
    if byte == '/' { starts.push(at + 1) }
  }

  for start in starts.last_items(path_parts.max_depth) { tails.push(stem[start..]) }

  if page.query != "" and path_parts.is_index_page(page.path) { tails.push(none) }

  is_web_page = is_page(page.path)
  tails.map(tail => (copy tail, copy page.query, is_web_page))
}

// Each likeness has the positions of its live pages, up to one more than could be of use. One that
// only failing pages have is kept with none, so that a worse likeness doesn't stand in for it.
pub type Lookalikes { pages: List<Address>, by_likeness: Map<Likeness, List<Size>> }

pub fn Lookalikes.new(website: Site) -> Lookalikes {
  pages = website.live.keys()
  var by_likeness = Map<Likeness, List<Size>>()
  for position, page in pages {
    for likeness in likenesses_of(page) {
      edit alike = by_likeness.get_or_insert(likeness, [])
      if alike.size <= max_lookalikes { alike.push(position) }
    }
  }

  for page in website.failing {
    for likeness in likenesses_of(page) {
      if not by_likeness.has(likeness) { by_likeness[likeness] = [] }
    }
  }

  Lookalikes { pages, by_likeness }
}

// Returns the paths of the live pages that share the most names with the end of the dead address,
// unless a failing page shares more.
pub fn Lookalikes.of(self, dead: Address) -> List<Text> {
  for likeness in likenesses_of(dead) {
    alike = @by_likeness.get(likeness) else continue
    if alike.size > max_lookalikes { break }
    return alike.map(position => @pages[position].path)
  }

  []
}

// Higher is closer. Among lookalikes, the best is under the same folders and has the same ending.
pub fn closeness(dead: Str, live: Str) -> (Int, Bool) {
  folders = dead.bytes.common_prefix(live).count(byte => byte == '/')
  (min(folders, path_parts.max_depth + 1), stem_and_ending(dead).1 == stem_and_ending(live).1)
}

// What a rule between two paths keeps out of its star at the end of each.
data Endings { dead: Str, live: Str }

// A rule is a narrower form of another if it moves some text from the star into both its endings.
// So between /old/a/index.asp and /new/a/index.php, *index.asp to *index.php is a narrower form of
// *.asp to *.php. The paths agree on that text, so only its size has to be compared.
fn Endings.are_as_narrow_as(self, other: Endings) -> Bool {
  moved_in_dead = @dead.size - other.dead.size
  moved_in_live = @live.size - other.live.size
  moved_in_dead >= 0 and moved_in_live == moved_in_dead
}

// Returns the rules that send the dead path to the live one, from the widest to the narrowest,
// since a wide one may turn out to capture a live page. `starts` has some of the dead path's
// patterns, in order. If a rule doesn't rescue enough, nor would its narrower forms, so those
// aren't asked about.
pub fn rules_between(
  dead: Str,
  live: Str,
  starts: [Pattern],
  rescues_enough: fn(Pattern, Pattern) -> Bool,
) -> List<Rule> {
  live_endings = path_parts.endings_of(live)
  var rules = List<Rule>(), refused = List<Endings>()
  for from in starts {
    middle = dead[from.folder.size..dead.size - from.ending.size]
    for ending in live_endings {
      // An ending can't be added to everything, as the rule would then match its own results.
      if from.ending == "" and ending != "" { continue }

      // The patterns are in order, so this folder is at least as deep as any that was refused.
      endings = Endings { dead: from.ending, live: ending }
      if refused.any(wider => endings.are_as_narrow_as(wider)) { continue }
      folder = live[..live.size - ending.size].strip_suffix(middle) else continue
      if not folder.ends_with("/") { continue }
      to = Pattern { folder, ending }
      if to == from { continue }
      if rescues_enough(from, to) { rules.push(Rule { from, to }) } else { refused.push(endings) }
    }
  }

  rules
}
