import ./samples { site_of }

test "when there's too little room, the most visited address is the one that suggests rules" {
  website = site_of(["/new/1", "/new/2"], [("/a/1", 1), ("/b/2", 5)])
  expect suggest(website, 1).keys() == [Pattern { folder: "/b/" }]
  expect suggest(website, max_suggested_bytes).size == 2
}
