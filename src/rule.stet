// Redirect rules, such as /old/*.asp to /new/*.php.
import ./address { Address }

pub type Folder = Text where it.ends_with("/")

// The paths that begin with the folder and end with the ending, with anything or nothing between.
pub data Pattern { folder: Folder, ending: Text = "" }
pub Pattern is Ordered

pub fn Pattern.text(self) -> Text { "{@folder}*{@ending}" }

pub fn Pattern.matches(self, path: Str) -> Bool {
  path.size >= @folder.size + @ending.size and path.starts_with(@folder) and path.ends_with(@ending)
}

pub data Rule { from: Pattern, to: Pattern }
pub Rule is Ordered

// Returns where the rule sends an address, or none if it doesn't match. The query is passed on.
pub fn Rule.apply(self, page: Address) -> Address? {
  if not @from.matches(page.path) { return none }
  middle = page.path[@from.folder.size..page.path.size - @from.ending.size]
  Address { path: @to.folder + middle + @to.ending, query: page.query }
}

// Where two rules match, the narrower one applies, so that a subfolder can go somewhere else than
// its parent did. Two different patterns that match the same path always differ in this.
pub fn Pattern.is_narrower_than(self, other: Pattern) -> Bool {
  (@folder.size, @ending.size) > (other.folder.size, other.ending.size)
}
