// Addresses within the site.

// The longest address, in bytes. A Thai letter takes three.
pub const max_size = 2_000

// The query has no `?`, and is empty if there's none.
pub data Address { path: Text, query: Text = "" }
pub Address is Ordered

pub fn Address.text(self) -> Text {
  if @query == "" { @path } else { "{@path}?{@query}" }
}

// Reads a path that may have a query and a fragment. Returns none if it doesn't begin with a slash,
// or is too long.
pub fn read(written: Str) -> Address? {
  if not written.starts_with("/") { return none }
  (path, query) = written.cut('#').0.cut('?')
  address = Address { path, query: query else "" }
  if address.text().size > max_size { return none }
  address
}
