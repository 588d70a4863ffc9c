import ./samples { site_of, text_of }

fn found(dead: Str, live: [Str]) -> List<Text> {
  Lookalikes.new(site_of(live, []).live).of(address.read(dead) else panic("not an address"))
}

test "the pages that share the most of an address's last names are its lookalikes" {
  expect found("/old/2560/a.asp", ["/x/a.asp", "/new/2560/a.php"]) == ["/new/2560/a.php"]
  expect found("/news/a.asp", ["/en/news/a.asp", "/news/a/"]) == ["/news/a/"]
  expect found("/old/a", ["/th/a", "/en/a", "/th/ba"]) == ["/th/a", "/en/a"]
}

test "a picture isn't like a page, and one query isn't like another" {
  expect found("/logo.png", ["/logo.html", "/img/logo.svg"]) == ["/img/logo.svg"]
  expect found("/a.asp?id=1", ["/a.php?id=2", "/a.php"]).is_empty()
}

test "a name that's everywhere has no lookalikes" {
  live = List.filled_by(17, n => "/{n}/contact")
  expect found("/old/contact", live.map(it => it[..])).is_empty()
  expect found("/old/contact", live[1..].map(it => it[..])).size == 16
}

test "the rules between two paths go from wide to narrow" {
  expect rules_between("/old/x/a.asp", "/new/x/a.php").map(text_of)
    == ["/old/*.asp /new/*.php", "/old/x/*.asp /new/x/*.php"]

  expect rules_between("/old/a.pdf", "/a.pdf").map(text_of) == ["/old/* /*", "/old/*.pdf /*.pdf"]
  expect rules_between("/index.php", "/").map(text_of) == ["/*index.php /*"]
  expect rules_between("/a.html", "/a/").map(text_of) == ["/*.html /*/"]
}
