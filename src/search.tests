import ./samples { site_of, text_of }

fn proposed(
  live: [Str],
  dead: [(Str, Size)],
  existing: [(Str, Str)] = [],
  limit: Int = 20,
) -> List<Text> {
  best_plan(site_of(live, dead, existing), limit)
    .proposals()
    .map(proposal => "{text_of(proposal.rule)} {proposal.visits}")
}

test "a renamed folder is one rule, which rescues the folder's own page too" {
  live = ["/", "/ข่าว/", "/ข่าว/2560/ก.html", "/ข่าว/2561/ข.html"]
  expect proposed(live, [
    ("/news/", 50),
    ("/news/2560/ก.html", 2),
    ("/news/2561/ข.html", 1),
    ("/news/x", 9),
  ]) == ["/news/* /ข่าว/* 53"]
}

test "a changed ending is one rule for the whole site, unless that captures a live page" {
  live = ["/a/1.php", "/b/2.php"]
  dead: List<(Str, Size)> = [("/a/1.asp", 1), ("/b/2.asp", 2)]
  expect proposed(live, dead) == ["/*.asp /*.php 3"]
  expect proposed(live + ["/c/3.asp"], dead) == ["/b/*.asp /b/*.php 2", "/a/*.asp /a/*.php 1"]
}

test "several redesigns give a rule each, and the limit keeps the best" {
  live = ["/about.html", "/news/1.html", "/news/2.html", "/files/a.pdf"]
  dead: List<(Str, Size)> = [
    ("/about.htm", 10),
    ("/press/1.html", 30),
    ("/press/2.htm", 5),
    ("/web/files/a.pdf", 20),
  ]
  expect proposed(live, dead)
    == ["/press/* /news/* 30", "/web/* /* 20", "/*.htm /*.html 10", "/press/*.htm /news/*.html 5"]

  expect proposed(live, dead, limit: 1) == ["/press/* /news/* 30"]
}

test "a folder that was split gets a rule for each part" {
  expect proposed(["/a/x/1", "/b/y/2"], [("/old/x/1", 2), ("/old/y/2", 1)])
    == ["/old/* /a/* 2", "/old/y/* /b/y/* 1"]
}

test "a narrower rule isn't chosen if it would lose more than it wins" {
  dead: List<(Str, Size)> = [("/old/1", 9), ("/old/x/2", 5), ("/old/x/3", 4)]
  expect proposed(["/new/1", "/new/x/2", "/other/3"], dead) == ["/old/* /new/* 14"]
}

test "a site that moved under a language is moved folder by folder" {
  expect proposed(["/th/news/1", "/th/law/2"], [("/news/1", 2), ("/law/2", 1)])
    == ["/news/* /th/news/* 2", "/law/* /th/law/* 1"]
}

test "an address stays in its language, and one that could be in either isn't guessed at" {
  live = ["/en/new/a", "/th/new/a"]
  expect proposed(live, [("/th/old/a", 1)]) == ["/th/old/* /th/new/* 1"]
  expect proposed(live, [("/old/a", 1)]).is_empty()
}

test "a rule that would loop gives way to a narrower one" {
  expect proposed(["/new/x/1"], [("/old/x/1", 3)], [("/new/2", "/old/2")])
    == ["/old/x/* /new/x/* 3"]
}

test "an empty site or an empty log gives no rules" {
  expect proposed([], [("/a", 1)]).is_empty() and proposed(["/a"], []).is_empty()
}
