// Reads the URLs in a log or a list of pages, which may be whole, relative or another site's.
import url
import ./address { Address }

// The host names that the site goes by, as `link` reads them from a URL.
pub data Hosts { names: List<Text> }

pub fn Hosts.new(written: [Text]) -> Hosts {
  Hosts { names: written.map(name => copy escaped(name).lower_ascii().trim_suffix(".")) }
}

// Stands for the site in a URL whose scheme and host weren't given. No real host has this name.
const unnamed_host = "site.invalid"

// Another site's URL is kept without its query, which may hold what somebody searched for.
pub type Link = here(Address) | elsewhere(Text)

pub fn Link.text(self) -> Text {
  match self {
    :here(page) => page.text()
    :elsewhere(other) => other
  }
}

// Logs hold characters that a URL mustn't. Escaping them doesn't change the address.
const plain_in_url = ascii_set_where(byte => byte is '!'..='~').without(`\`)

fn escaped(written: Str) -> Text { written.bytes.percent_encode(plain_in_url) }

// In a request, `//a/b` is a path, and doesn't name the host `a`.
fn whole_url(written: Str) -> Text {
  if written.starts_with("/") {
    "http://{unnamed_host}{escaped(written)}"
  } else {
    escaped(written)
  }
}

// What a browser asks for when it's given a whole URL.
data Request { scheme: Text, host: Text, port: Int, path: Text, query: Text? }

fn request_for(whole: Str) -> Request? {
  parts = try Url.raw_parts(whole)
  scheme = (try parts.scheme).lower_ascii()
  Request {
    port: parts.port else if scheme == "https" { 443 } else { 80 },
    scheme,
    host: (try parts.host).lower_ascii(),
    path: if parts.path == "" { "/" } else { parts.path },
    query: parts.query,
  }
}

// Ports 80 and 443 both reach a host's main website, and any other is a service of its own.
fn Request.own_port(self) -> Int? {
  if @port is 80 | 443 { none } else { @port }
}

// Reads a whole URL, or a path within the site. Returns none if it's neither, or is too long.
pub fn Hosts.link(self, written: Str) -> Link? {
  request = try request_for(whole_url(written))
  Request { scheme, host: written_host, path, query, .. } = request
  host = written_host.trim_suffix(".")
  if scheme is "http" | "https" and (host == unnamed_host or @names.has(host)) {
    return :here(try address.read("{path}?{query else ""}"))
  }

  port = if request.own_port() is some(number) { ":{number}" } else { "" }
  other = "{scheme}://{host}{port}{(try address.read(path)).path}"
  if other.size > address.max_size { return none }
  :elsewhere(other)
}

// Like `link`, but returns none for another site's URL too.
pub fn Hosts.address(self, written: Str) -> Address? {
  :here(page) = try @link(written) else return none
  page
}

// Returns whether two URLs are one address of this site. Queries that are too long to read are
// compared as they're written.
fn Hosts.is_same_address(self, first: Str, second: Str) -> Bool {
  if @address(first) is some(page) { return @address(second) == page }
  @address(first.cut('?').0) is some(page)
    and @address(second.cut('?').0) == page
    and escaped(first).cut('?').1 == escaped(second).cut('?').1
}

// `destination` is the whole URL that the visitor is sent to, or none if the location isn't a URL.
pub type Redirect { hosts: read Hosts, requested: Str, destination: Text? }

// Reads the Location header of the response to `requested`.
pub fn Hosts.redirect(self, requested: Str, location: Str) -> Redirect {
  destination = url.resolve_as_written(whole_url(requested), escaped(location))
  Redirect { hosts: self, requested, destination }
}

// Returns none if the destination can't be read in full.
pub fn Redirect.target(self) -> Link? { @hosts.link(try @destination) }

// Returns false if it only changes the scheme, the host name, the port or the spelling. Such a
// redirect comes back to the same address, but isn't a loop as one to the very same URL is.
pub fn Redirect.leads_on(self) -> Bool {
  not @hosts.is_same_address(@requested, @destination else return true) or @is_to_same_url()
}

// Returns whether it hands the visitor to a service on another port.
pub fn Redirect.changes_port(self) -> Bool {
  @requests() is some((first, second)) and first.own_port() != second.own_port()
}

fn Redirect.is_to_same_url(self) -> Bool {
  @requests() is some((first, second)) and first == second
}

// Returns what the browser asked for, and what it asks for next.
fn Redirect.requests(self) -> (Request, Request)? {
  (try request_for(whole_url(@requested)), try request_for(try @destination))
}
