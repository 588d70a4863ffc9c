// Takes a path apart, so that two paths can be compared.
import ./rule { Folder, Pattern }

// No rule starts from a deeper folder, so that a scanner's endless path costs little.
pub const max_depth = 12

const page_extensions: List<Str> = [
  "", ".htm", ".html", ".shtml", ".php", ".php3", ".asp", ".aspx", ".jsp", ".do", ".cfm", ".cgi",
]

// Thai abbreviations are full of dots, as in พ.ร.บ., and so are version numbers. Neither is one.
fn extension_of(path: Str) -> Str {
  rest = path.cut_last('.').1 else return ""
  is_extension = 1 <= rest.size <= 5
    and rest[0].is_letter()
    and rest.bytes.all(byte => byte.is_letter() or byte.is_digit())

  if is_extension { path[path.size - rest.size - 1..] } else { "" }
}

// Returns whether the path is a web page, and not a picture or a download.
pub fn is_page(path: Str) -> Bool { page_extensions.has(extension_of(path).lower_ascii()) }

// Returns the endings that a rule for this path could name, from the empty one to the longest.
pub fn endings_of(path: Str) -> List<Str> {
  if path.ends_with("/") { return ["", "/"] }
  extension = extension_of(path)
  if extension == "" { return [""] }
  var endings: List<Str> = ["", extension]
  for name in ["index", "/index", "default", "/default", "Default", "/Default"] {
    if path[..path.size - extension.size].ends_with(name) {
      endings.push(path[path.size - extension.size - name.size..])
    }
  }

  endings
}

// Splits a path into what names the page and what only says how it's served. So /about.asp,
// /about/ and /about/index.php all have the stem /about.
pub fn stem_and_ending(path: Str) -> (Str, Str) {
  ending = endings_of(path).last_where(it => it.starts_with("/")) else extension_of(path)
  (path[..path.size - ending.size], path[path.size - ending.size..])
}

// Returns whether the path is a folder's own page, such as /about/ or /about/index.php.
pub fn is_index_page(path: Str) -> Bool {
  is_page(path) and stem_and_ending(path).1.starts_with("/")
}

// Returns the folders that the path is in, from the root down.
fn folders_of(path: Str) -> List<Folder> {
  var folders = List<Folder>()
  for at, byte in path.bytes {
    if folders.size > max_depth { break }
    if byte == '/' { folders.push(path[..at + 1]) }
  }

  folders
}

// Returns the patterns that match the path, of all those that a rule could start from.
pub fn patterns_of(path: Str) -> List<Pattern> {
  endings = endings_of(path)
  folders_of(path)
    .flat_map(folder => endings.map(ending => Pattern { folder, ending }))
    .filter(pattern => pattern.matches(path))
}
