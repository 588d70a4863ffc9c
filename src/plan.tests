import ./samples { rule_of, site_of, text_of }

fn credits(plan: Plan) -> List<(Text, Int)> {
  plan.proposals().map(proposal => (text_of(proposal.rule), proposal.visits))
}

test "a rule is refused if it matches a live page, even one with a query" {
  var plan = Plan.new(site_of(["/old/news.asp?id=1"], []))
  expect not plan.try_add(rule_of(each("/old/* /new/*", "/*.asp /*.php")))
  expect plan.try_add(rule_of("/old/*.pdf /new/*.pdf"))
}

test "a rule that would close a loop is refused, and leaves the plan as it was" {
  var plan = Plan.new(site_of([], []))
  expect plan.try_add(rule_of("/a/* /b/*")) and not plan.try_add(rule_of("/b/* /a/*"))
  expect plan.rules == [rule_of("/a/* /b/*")]
}

test "an address goes to the narrowest rule, and counts only if it lands on a live page" {
  live = ["/new/a", "/new/sub/b", "/new/sub/c", "/other/b"]
  dead: List<(Str, Size)> = [
    ("/old/a", 5),
    ("/old/sub/b", 2),
    ("/old/sub/c", 70),
    ("/old/a?id=1", 9),
  ]
  var plan = Plan.new(site_of(live, dead))
  expect plan.try_add(rule_of("/old/* /new/*")) and credits(plan) == [("/old/* /new/*", 77)]

  expect plan.try_add(rule_of("/old/sub/* /other/*")) and plan.try_add(rule_of("/unused/* /new/*"))
  expect credits(plan) == [("/old/* /new/*", 5), ("/old/sub/* /other/*", 2)]
}

test "a path that was stored in its UTF-8 reading is spared in its Thai one" {
  var plan = Plan.new(Site { ..site_of([], []), in_use: Set.of(["/\u{1F39}/1.pdf"]) })
  expect not plan.try_add(rule_of("/แผน/* /new/*"))
}
