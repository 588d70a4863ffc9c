import ./spelling

const hosts = Hosts { names: ["www.moc.go.th", "moc.go.th"] }

test "the site's own URLs are addresses, under any of its names" {
  written = each(
    "/ข่าว?id=1",
    "https://www.moc.go.th/ข่าว?id=1#top",
    `HTTP://MOC.go.th.:80/\xa2%E8%D2%C7?id=1`,
  )
  expect hosts.address(written) == Address { path: "/ข่าว", query: "id=1" }
}

test "a bare host is the home page, and a doubled slash isn't a host" {
  expect hosts.address("https://moc.go.th") == Address { path: "/" }
  expect hosts.address("//old/a b") == Address { path: "/old/a%20b" }
}

test "another site's URL loses its query and its password" {
  expect hosts.link("https://ann:pw@Pantip.com/%A2?q=private")
    == Link.elsewhere("https://pantip.com/ข")
  expect hosts.address(each("https://moc.go.th.example.com/", "https://moc.go.th@example.com/"))
    is none
}

test "what isn't a URL isn't read" {
  expect hosts.link(each("", "-", "*", "a/b", "mailto:ann@example.com", "http://")) is none
}

fn destination(requested: Str, location: Str) -> Text? {
  (try hosts.redirect(requested, location).target()).text()
}

test "a location is relative to the request" {
  expect destination("/a/b/c", "../ข่าว") == "/a/ข่าว"
  expect destination("/a/b?x=1", "?x=2") == "/a/b?x=2"
  expect destination("https://moc.go.th/a", "//example.com/b") == "https://example.com/b"
}

fn is_same_url(requested: Str, location: Str) -> Bool {
  hosts.redirect(requested, location).is_to_same_url()
}

test "a redirect to another scheme or spelling isn't one to the same URL" {
  expect is_same_url("/a", "/a") and is_same_url("https://moc.go.th/a", "https://moc.go.th/a")
  expect not is_same_url("http://moc.go.th/a", "https://moc.go.th/a")
  expect not is_same_url("/a", "https://moc.go.th/a") and not is_same_url("/%A2", "/%E0%B8%82")
}

test "two URLs are the same just if a browser sends the same request for them" {
  // Each row has the ways to write one request.
  requests: List<List<Str>> = [
    ["https://moc.go.th/", "https://moc.go.th", "HTTPS://MOC.go.th/", "https://moc.go.th:443/#"],
    ["http://moc.go.th/", "http://moc.go.th:80", "http://moc.go.th#top"],
    ["https://moc.go.th:80/"],
    ["https://www.moc.go.th/"],
    ["https://moc.go.th/a", "https://moc.go.th/a#b?c"],
    ["https://moc.go.th/%61"],
    ["https://moc.go.th/?q", "https://moc.go.th?q#top"],
    ["https://moc.go.th/?"],
  ]

  for i, first in requests {
    for j, second in requests {
      expect first.all(a => second.all(b => is_same_url(a, b) == (i == j)))
    }
  }
}

test "no text makes the readers panic" (requested: Text, location: Text) {
  _ = hosts.link(requested)
  _ = destination("/{requested}", location)
}

test "a request, a link and a redirect name one address, however it's escaped" (name: Text) {
  page = address.read("/a/{name}") else return
  written = "/a/{name}".bytes.percent_encode(ascii_set("/?#&=+"))
  for spelled in ["/a/{name}", written, written.replace("%", "%25")] {
    expect hosts.address(spelled) == page and hosts.address("https://moc.go.th{spelled}") == page

    // A location's `..` is for the browser to resolve: see below.
    if not spelling.unescape(name).contains("..") {
      expect destination("/b/c", spelled) == page.text()
    }
  }
}

test "a browser resolves a location's dots before the web server can merge its slashes" {
  expect destination("/b", each("/a//..", "/a//%2E%2E")) == "/a/"
  expect destination("/b", "/a/b/%2e%2e/..") == "/"
  expect hosts.address("/a//..") == Address { path: "/" }
}
