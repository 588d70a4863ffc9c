import ./samples { site_of, text_of }

test "when there's too little room, the most visited address is the one that suggests rules" {
  website = site_of(["/new/1", "/new/2"], [("/a/1", 1), ("/b/2", 5)])
  index = SiteIndex.new(website)
  expect suggest(website, index, false, 1).keys() == [Pattern { folder: "/b/" }]
  expect suggest(website, index, false, max_suggested_bytes).size == 2
}

test "a guess takes no room if it's ambiguous, or would need an exception for its one address" {
  live = ["/new/1", "/x/2", "/y/2", "/new/3", "/c/form"]
  website = site_of(live, [("/a/1", 1), ("/b/2", 5), ("/c/3", 5)])
  index = SiteIndex.new(website)
  expect suggest(website, index, false, 1).keys() == [Pattern { folder: "/a/" }]
  expect suggest(website, index, true, 1).is_empty()
}

test "once too many names have been compared, only clear guesses are made" {
  live = ["/x/1", "/y/1", "/en/2", "/en/3", "/th/2", "/th/3", "/new/4"]
  website = site_of(live, [("/a/1", 3), ("/b/2", 2), ("/b/3", 2), ("/c/4", 1)])
  index = SiteIndex.new(website)
  expect suggest(website, index, false).keys().map(from => from.text()) == ["/b/*", "/c/*"]
  expect suggest(website, index, false, max_compared: 1).keys() == [Pattern { folder: "/c/" }]
}

test "a rule that fits working paths is a candidate if it rescues more than it has to except" {
  live = ["/new/a.php", "/new/b.php", "/new/w.php?q=1", "/old/w.asp"]
  dead: List<(Str, Size)> = [("/old/a.asp", 1), ("/old/w.asp?q=1", 1), ("/old/b.asp", 1)]
  expect find(site_of(live, dead), 1).map(it => (text_of(it.rule), it.rescued.size))
    == [("/old/*.asp /new/*.php /old/w.asp", 2)]

  expect find(site_of(live, dead), 0).is_empty() and find(site_of(live, dead[..2]), 9).is_empty()
  expect find(site_of(live + ["/old/x.asp"], dead), 9).is_empty()
}
