// Addresses within the site, each with a single spelling.
part address_proof

import ./spelling { Reading }

// The longest address once it's unified, in bytes. A Thai letter takes three.
pub const max_size = 2_000

// The query has no `?`, and is empty if there's none.
pub data Address { path: Text, query: Text = "" }
pub Address is Ordered

// Stands for a query that isn't kept. No real one has a #.
pub const any_query = "#"

pub fn Address.text(self) -> Text {
  if @query == "" { @path } else { "{@path}?{@query}" }
}

const visible = ascii_set_where(byte => byte is '!'..='~')

// A star stays escaped, so that in a rule it can only be the wildcard.
const plain_in_path = visible.without(`%/?#\*"<>`)
const plain_in_query = visible.without(`%&=+#\"<>`)

// Reads a path that may have a query and a fragment, however it's encoded. Returns none if it
// doesn't begin with a slash, or is too long.
pub fn read(written: Str) -> Address? {
  if not written.starts_with("/") { return none }
  (path, query) = written.cut('#').0.cut('?')
  assemble(segments_of(path), parameters_of(query else ""))
}

// A folder's or a file's name, or one side of a parameter, with its escapes undone.
type Piece = List<u8>

// A name, and then its value if it has one.
type Parameter = List<Piece>

fn segments_of(path: Str) -> List<Piece> {
  claim result == segments_in(path)

  path.split('/').list().map(segment => spelling.unescape(segment))
}

fn parameters_of(query: Str) -> List<Parameter> {
  claim result == parameters_in(query)

  query.replace("+", " ")
    .split('&')
    .list()
    .filter(pair => pair != "")
    .map(pair => parameter_of(pair))
}

fn parameter_of(pair: Str) -> Parameter {
  claim result == sides_of(pair)

  (name, rest) = pair.cut('=')
  value = rest else return [spelling.unescape(name)]
  [spelling.unescape(name), spelling.unescape(value)]
}

fn assemble(segments: [Piece], all_parameters: [Parameter]) -> Address? {
  names = tidied(segments)
  parameters = all_parameters.filter(parameter => not is_tracking(parameter[0]))
  is_legacy = names.any(name => spelling.is_legacy(name))
    or parameters.any(parameter => parameter.any(part => spelling.is_legacy(part)))

  reading: Reading = if is_legacy { :legacy } else { :likelier }
  address = Address { path: unify_path(names, reading), query: unify_query(parameters, reading) }

  if address.text().size > max_size { return none }
  address
}

// The same bytes can be one name in one address and another in the next: in TIS-620,
// /oldแผน/ข่าว.pdf is read as that, but /oldแผน/1.pdf as /oldἹ/1.pdf. Returns a unified path with
// every name that's valid in both codes read as UTF-8, or none if it has no such name.
pub fn other_reading(path: Str) -> Text? {
  if path.is_ascii()
      or not path.split('/').any(name => spelling.ambiguous_bytes(name) is not none) {
    return none
  }

  path.split('/')
    .map(name => {
      bytes = spelling.ambiguous_bytes(name) else return copy name
      spelling.unify(spelling.unescape(bytes), plain_in_path, :utf8)
    })
    .join("/")
}

// Doubled slashes, `.` and `..` are resolved, as a web server would.
fn tidied(segments: [Piece]) -> List<Piece> {
  var names = List<Piece>(), is_folder = false
  for segment in segments {
    is_folder = segment is "" | "." | ".."
    if segment is ".." { _ = names.pop() }
    if not is_folder { names.push(segment) }
  }

  if is_folder { names.push([]) }
  names
}

// Returns whether the path has none of those, so that a web server takes it as it's written.
pub fn is_tidy(path: Str) -> Bool {
  not (path.contains("//") or path.contains("/./") or path.contains("/../"))
    and not (path.ends_with("/.") or path.ends_with("/.."))
}

// These are added to a link as it's shared, and don't choose a page.
fn is_tracking(name: [u8]) -> Bool { name.starts_with("utm_") or name is "fbclid" | "gclid" }

fn unify_path(names: [Piece], reading: Reading) -> Text {
  "/" + names.map(name => spelling.unify(name, plain_in_path, reading)).join("/")
}

fn unify_query(parameters: [Parameter], reading: Reading) -> Text {
  parameters
    .map(parameter => parameter.map(part => spelling.unify(part, plain_in_query, reading)))
    .map(parameter => parameter.join("="))
    .join("&")
}
