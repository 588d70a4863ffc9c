// Finds the addresses that a pattern fits, and those that a rule sends from one list to another,
// without going through the rest.
import ./address { Address }
import ./path_parts
import ./rule { Pattern }

// An address, with its position in the caller's list.
pub data Entry { path: Str, query: Str, position: Size }

// Each ending has the entries that end with it, with that taken off their paths. They're sorted, so
// those in a folder are together.
pub type PathIndex { by_ending: Map<Str, List<Entry>> }

// An address that's given twice is only found once.
pub fn PathIndex.new(pages: [Entry]) -> PathIndex {
  var by_ending = Map<Str, List<Entry>>()
  for page in pages {
    for ending in path_parts.endings_of(page.path) {
      path = page.path[..page.path.size - ending.size]
      by_ending.get_or_insert(ending, []).push(Entry { ..page, path })
    }
  }

  for _, edit entries in by_ending {
    entries.sort_by(entry => (entry.path, entry.query))
    entries.dedup_by(entry => (entry.path, entry.query))
  }

  PathIndex { by_ending }
}

pub fn PathIndex.of(pages: [read Address]) -> PathIndex {
  PathIndex.new(List.filled_by(pages.size, position => {
    Entry { path: pages[position].path, query: pages[position].query, position }
  }))
}

pub fn PathIndex.of_paths(paths: [Str]) -> PathIndex {
  PathIndex.new(List.filled_by(paths.size, position => {
    Entry { path: paths[position], query: "", position }
  }))
}

// The addresses that a pattern fits, in order of what its star stands for and then of their query.
pub type Fits { entries: [Entry], folder_size: Size }

// The pattern's ending has to be one that `path_parts.endings_of` can give.
pub fn PathIndex.fits(self, pattern: Pattern) -> Fits {
  from self

  all = @by_ending.get(pattern.ending) else return Fits { entries: [], folder_size: 0 }
  rest = all[all.partition_point(entry => entry.path < pattern.folder)..]
  count = rest.size - skip_while(rest, entry => entry.path.starts_with(pattern.folder)).size
  Fits { entries: rest[..count], folder_size: pattern.folder.size }
}

pub fn Fits.size(self) -> Size { @entries.size }

pub fn Fits.is_empty(self) -> Bool { @entries.is_empty() }

pub fn Fits.positions(self) -> List<Size> { @entries.map(entry => entry.position) }

fn Fits.key_of(self, entry: Entry) -> ([u8], Str) {
  (entry.path.bytes[@folder_size..], entry.query)
}

// Returns the positions of up to `limit` addresses that a rule from this pattern to the other's
// would send to one of the other's. It takes about as long as the shorter of the two.
pub fn Fits.sent_to(self, other: Fits, limit: Int = Int.max_value()) -> List<Size> {
  var positions = List<Size>(), ours = @entries, theirs = other.entries
  while positions.size < limit and ours.first() is some(from) and theirs.first() is some(to) {
    (our_key, their_key) = (@key_of(from), other.key_of(to))
    if our_key == their_key {
      positions.push(from.position)
      (ours, theirs) = (ours[1..], theirs[1..])
    } else if our_key < their_key {
      ours = skip_while(ours[1..], entry => @key_of(entry) < their_key)
    } else {
      theirs = skip_while(theirs[1..], entry => other.key_of(entry) < our_key)
    }
  }

  positions
}

// Like a binary search, but quicker if few are skipped, as is usual.
fn skip_while(entries: [Entry], is_skipped: fn(Entry) -> Bool) -> [Entry] {
  from entries

  var rest = entries, stride = 1
  while stride <= rest.size and is_skipped(rest[stride - 1]) {
    rest = rest[stride..]
    stride *= 2
  }

  rest[rest.first_items(stride - 1).partition_point(is_skipped)..]
}
