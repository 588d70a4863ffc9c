import ./samples { rule_of, site_of, text_of }

fn credits(plan: Plan) -> List<(Text, Int)> {
  plan.proposals().map(proposal => (text_of(proposal.rule), proposal.visits))
}

test "a rule is refused if it matches a live page, even one with a query" {
  var plan = Plan.new(site_of(["/old/news.asp?id=1"], []))
  expect not plan.try_add(rule_of(each("/old/* /new/*", "/*.asp /*.php")))
  expect plan.try_add(rule_of("/old/*.pdf /new/*.pdf"))
}

test "a rule that would close a loop is refused, and leaves the plan as it was" {
  var plan = Plan.new(site_of([], []))
  expect plan.try_add(rule_of("/a/* /b/*")) and not plan.try_add(rule_of("/b/* /a/*"))
  expect plan.rules == [rule_of("/a/* /b/*")]
}

test "an address goes to the narrowest rule, and counts only if it lands on a live page" {
  live = ["/new/a", "/new/sub/b", "/new/sub/c", "/other/b"]
  dead: List<(Str, Size)> = [
    ("/old/a", 5),
    ("/old/sub/b", 2),
    ("/old/sub/c", 70),
    ("/old/a?id=1", 9),
  ]
  var plan = Plan.new(site_of(live, dead))
  expect plan.try_add(rule_of("/old/* /new/*")) and credits(plan) == [("/old/* /new/*", 77)]

  expect plan.try_add(rule_of("/old/sub/* /other/*")) and plan.try_add(rule_of("/unused/* /new/*"))
  expect credits(plan) == [("/old/* /new/*", 5), ("/old/sub/* /other/*", 2)]
}

test "a path that was stored in its UTF-8 reading is spared in its Thai one" {
  var plan = Plan.new(Site { ..site_of([], []), in_use: Set.of(["/\u{1F39}/1.pdf"]) })
  expect not plan.try_add(rule_of("/แผน/* /new/*"))
}

test "a rule may fit a working path if an exception covers it" {
  var plan = Plan.new(site_of(["/old/a/1", "/old/b"], []))
  expect not plan.try_add(rule_of(each("/old/* /new/* /old/a/*", "/old/* /new/* /old/a/ /old/b")))
  expect plan.try_add(rule_of("/old/* /new/* /old/a/* /old/b"))
}

test "an exception has to shield a working path, and can't cost a rescue" {
  dead: List<(Str, Size)> = [("/old/a/2.asp", 1), ("/old/a/1.asp?q=1", 1)]
  var plan = Plan.new(site_of(["/old/a/1.asp", "/old/b.pdf", "/a/2.php", "/a/1.php?q=1"], dead))
  expect not plan.try_add(rule_of("/old/*.asp /*.php /old/a/1.asp /old/b.pdf"))
  expect not plan.try_add(rule_of("/old/*.asp /*.php /old/a/*"))
  expect plan.try_add(rule_of("/old/*.asp /*.php /old/a/1.asp"))
}

test "an address that a rule excepts goes on to the later rules" {
  live = ["/a/x/w", "/a/1", "/b/x/2", "/new/a/x/2"]
  var plan = Plan.new(site_of(live, [("/a/x/2", 5), ("/a/y/1", 2)]))
  expect plan.try_add(rule_of("/* /new/* /a/1 /a/x/w /b/* /new/*"))
  expect plan.try_add(rule_of("/a/* /c/* /a/1 /a/x/*"))
  expect credits(plan) == [("/* /new/* /a/1 /a/x/w /b/* /new/*", 5)]
}

test "an exception holds for its other reading, but the rule's folder gets none in its own" {
  var plan = Plan.new(site_of(["/law/แผน.asp", "/oldแผน/1.asp"], []))
  expect not plan.try_add(rule_of("/old\u{1F39}/* /new/*"))
  expect plan.try_add(rule_of("/law/* /new/* /law/แผน.asp"))
  expect plan.try_add(rule_of("/oldแผน/* /new/* /oldแผน/1.asp"))
}

test "a rule is dropped if it rescues no more addresses than it has exceptions" {
  live = ["/old/w", "/new/1", "/new/x/2", "/b/2"]
  var plan = Plan.new(site_of(live, [("/old/1", 9), ("/old/x/2", 1)]))
  expect plan.try_add(rule_of("/old/* /new/* /old/w"))
  plan.drop_idle_rules()
  expect plan.rescued_visits() == 10 and plan.try_add(rule_of("/old/x/* /b/*"))
  plan.drop_idle_rules()
  expect credits(plan) == [("/old/x/* /b/*", 1)]
}
