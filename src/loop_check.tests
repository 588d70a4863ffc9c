import ./links { Link }
import ./samples { rule_of }

fn allows(rules: [Str], existing: [(Str, Str)] = [], doubtful: [Str] = []) -> Bool {
  redirects =
    Map.of(existing, ((from, to)) => (Address { path: from }, Link.here(Address { path: to })))
  is_loop_free(rules.map(rule_of), redirects, Set.of(doubtful.map(path => Address { path })))
}

test "the rules that redesigns call for are allowed together" {
  expect allows([
    "/old/* /ข่าวประชาสัมพันธ์/เก่า/*",
    "/web/* /*",
    "/*.htm /*.html",
    "/*.asp /th/*.php",
    "/blog/*.html /blog/*/",
    "/docs/*.php /documents/*",
    "/*index.php /*",
    "/files/*.pdf /download/*.pdf",
  ])
}

test "rules that undo each other are refused" {
  expect not allows(["/a/* /a/*"])
  expect not allows(["/a/* /b/*", "/b/* /c/*", "/c/* /a/*"])
  expect not allows(["/*.htm /*.html", "/a/*.html /a/*.htm"])
  expect not allows(["/web/* /*", "/a/* /web/a/*"])
  expect not allows(["/a/*.asp /b/*.php", "/b/x/*.php /a/x/*.asp"])
}

test "a rule that would lengthen a path for ever is refused" {
  expect not allows([each("/a/* /a/b/*", "/* /*.html")])
}

test "a rule may not close a loop with the site's own redirects" {
  expect not allows(["/old/* /new/*"], [("/new/a", "/x"), ("/x", "/old/a")])
  expect allows(["/old/* /new/*"], [("/older/a", "/old/a"), ("/new/a", "/x")])
}

test "a loop that's already there doesn't rule out the folder that it's in" {
  expect allows(["/old/* /new/*"], [("/old/a", "/old/b"), ("/old/b", "/old/a")])
}

test "a rule has to be safe whichever of the doubtful redirects have gone" {
  existing: List<(Str, Str)> = [("/new/a", "/old/a"), ("/old/a", "/x")]
  expect allows(["/old/* /new/*"], existing, ["/new/a"])
  expect not allows(["/old/* /new/*"], existing, ["/new/a", "/old/a"])
  expect allows(
    ["/old/* /new/*"],
    [("/b", "/old/a"), ("/old/a", "/x"), ("/new/a", "/x")],
    ["/old/a"],
  )
}

test "a rule may not send a redirected visitor to a path that the web server would tidy" {
  (rule, target) = each(
    ("/*.html /*/", "/a/.html"),
    ("/*.html /*", "/a/..html"),
    ("/*.html /*", "/a/b/...html"),
    ("/*.html /*/index.php", "/a/..html"),
    ("/*.html /*/index.php", "/a/b/...html"),
  )

  expect not allows([rule], [("/a/", target)]) and allows([rule], [("/a/", "/a/b.html")])
}

test "a rule may lead into a folder that it excepts as a whole" {
  expect allows(["/* /th/* /th/*"]) and allows(["/* /th/new/* /th/*", "/*.htm /*.html"])
  expect not allows([each("/* /th/* /th/", "/* /th/* /th/a/*", "/* /th/* /en/*")])
}

test "a path that one rule excepts may still loop through another" {
  expect allows(["/* /th/* /th/*", "/th/old/* /th/new/*"])
  expect not allows(["/* /th/* /th/*", "/th/old/* /old/*"])
  expect allows(["/* /th/* /old/* /th/*", "/th/old/* /old/*"])
}

test "a redirect that ends on an exception closes no loop" {
  back: List<(Str, Str)> = [("/new/a/c", "/old/a/c")]
  expect allows([each("/old/* /new/* /old/a/c", "/old/* /new/* /old/a/*")], back)
  expect not allows(["/old/* /new/* /old/a/b"], back)
  expect not allows(["/old/* /new/* /old/a/*", "/old/a/* /new/a/*"], back)
}
