import ./samples { site_of }

const room_for_one = Budget { suggested_bytes: 1 }

test "when there's too little room, the most visited address is the one that suggests rules" {
  website = site_of(["/new/1", "/new/2"], [("/a/1", 1), ("/b/2", 5)])
  index = SiteIndex.new(website)
  expect gather(website, index, :plain, room_for_one).keys() == [Pattern { folder: "/b/" }]
  expect gather(website, index, :plain).size == 2
}

test "a guess takes no room if it's ambiguous, or would need an exception for its one address" {
  live = ["/new/1", "/x/2", "/y/2", "/new/3", "/c/form"]
  website = site_of(live, [("/a/1", 1), ("/b/2", 5), ("/c/3", 5)])
  index = SiteIndex.new(website)
  expect gather(website, index, :plain, room_for_one).keys() == [Pattern { folder: "/a/" }]
  expect gather(website, index, :excepting, room_for_one).is_empty()
}

test "once too many names have been compared, only clear guesses are made" {
  live = ["/x/1", "/y/1", "/en/2", "/en/3", "/th/2", "/th/3", "/new/4"]
  website = site_of(live, [("/a/1", 3), ("/b/2", 2), ("/b/3", 2), ("/c/4", 1)])
  index = SiteIndex.new(website)
  expect gather(website, index, :plain).keys().map(from => from.text()) == ["/b/*", "/c/*"]
  expect gather(website, index, :plain, Budget { compared_bytes: 1 }).keys()
    == [Pattern { folder: "/c/" }]
}
