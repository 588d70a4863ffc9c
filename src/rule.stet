// Redirect rules, such as /old/*.asp to /new/*.php.
import ./address { Address }
import ./installed

// An address's own stars are escaped, so the only one in a written pattern is the wildcard.
pub type Folder = Text where it.ends_with("/") and not it.has('*')
pub type Ending = Text where not it.has('*')

// The paths that begin with the folder and end with the ending, with anything or nothing between.
pub data Pattern { folder: Folder, ending: Ending = "" }
pub Pattern is Ordered

pub fn Pattern.text(self) -> Text {
  claim installed.has_one_star(result)
  claim installed.before_star(result) == @folder.bytes
  claim installed.after_star(result) == @ending.bytes

  "{@folder}*{@ending}"
}

// The path is the folder, then `middle`, then the ending.
pub spec fn Pattern.spells(self, middle: [u8], path: [u8]) -> Bool {
  path == @folder.bytes + middle + @ending.bytes
}

// What the star would have to stand for.
pub spec fn Pattern.middle_of(self, path: [u8]) -> [u8] {
  if path.size < @folder.size + @ending.size { return [] }
  path[@folder.size..path.size - @ending.size]
}

pub spec fn Pattern.fits(self, path: [u8]) -> Bool { @spells(@middle_of(path), path) }

pub fn Pattern.matches(self, path: Str) -> Bool {
  claim result == @fits(path)

  path.size >= @folder.size + @ending.size and path.starts_with(@folder) and path.ends_with(@ending)
}

// See `address.other_reading`.
pub fn Pattern.other_reading(self) -> Pattern? {
  Pattern { folder: try address.other_reading(@folder), ending: @ending }
}

pub type PlainPath = Text where not it.has('*')

// What a rule leaves alone: one path, or a folder with everything in it.
pub type Exception = path(PlainPath) | folder(Folder)

pub fn Exception.text(self) -> Text {
  claim every path: [u8] { installed.is_covered(result, path) == @holds(path) }

  match self {
    :path(only) => only
    :folder(folder) => "{folder}*"
  }
}

pub spec fn Exception.holds(self, path: [u8]) -> Bool {
  match self {
    :path(only) => path == only.bytes
    :folder(folder) => path.starts_with(folder)
  }
}

pub fn Exception.covers(self, path: Str) -> Bool {
  claim result == @holds(path)

  match self {
    :path(only) => path == only
    :folder(folder) => path.starts_with(folder)
  }
}

pub fn Exception.other_reading(self) -> Exception? {
  match self {
    :path(only) => :path(try address.other_reading(only))
    :folder(folder) => :folder(try address.other_reading(folder))
  }
}

pub data Rule { from: Pattern, to: Pattern, except: List<Exception> = [] }

pub spec fn Rule.captures(self, path: [u8]) -> Bool {
  @from.fits(path) and every exception in @except { not exception.holds(path) }
}

pub fn Rule.matches(self, path: Str) -> Bool {
  claim result == @captures(path)

  @from.matches(path) and not @excepts(path)
}

pub fn Rule.excepts(self, path: Str) -> Bool { @except.any(exception => exception.covers(path)) }

// Where the rule would send the address if it had no exceptions.
pub spec fn Rule.rewrites(self, page: Address, target: Address) -> Bool {
  @from.fits(page.path)
    and @to.spells(@from.middle_of(page.path), target.path)
    and target.query == page.query
}

pub spec fn Rule.sends(self, page: Address, target: Address) -> Bool {
  @captures(page.path) and @rewrites(page, target)
}

// Returns where the rule sends an address, or none if it doesn't match. The query is passed on.
pub fn Rule.apply(self, page: Address) -> Address? {
  claim (result is not none) == @captures(page.path)
  claim if result is some(target) {
    every other: Address { @sends(page, other) == (other == target) }
  }

  if not @matches(page.path) { return none }
  middle = page.path[@from.folder.size..page.path.size - @from.ending.size]
  Address { path: @to.folder + middle + @to.ending, query: page.query }
}

// Where two rules match, the narrower one applies, so that a subfolder can go somewhere else than
// its parent did. Two different patterns that match the same path always differ in this.
pub fn Pattern.is_narrower_than(self, other: Pattern) -> Bool {
  (@folder.size, @ending.size) > (other.folder.size, other.ending.size)
}
