import ./samples { rule_of }

fn sent(rule: Str, path: Str) -> Text? { rule_of(rule).apply(Address { path })?.path }

test "a rule keeps what its star matched, and the query" {
  expect sent("/เก่า/*.asp /ใหม่/*.php", "/เก่า/ข่าว/1.asp") == "/ใหม่/ข่าว/1.php"
  expect sent("/old/* /new/*", "/old/") == "/new/"
  expect rule_of("/*.asp /*.php").apply(Address { path: "/a.asp", query: "id=1" })
    == Address { path: "/a.php", query: "id=1" }
}

test "a rule needs the whole folder and the whole ending" {
  expect sent("/old/* /new/*", each("/older/a", "/old", "/x/old/a")) is none
  expect sent("/*.asp /*.php", "/a.aspx") is none and sent("/*/ /*.html", "/") is none
}

test "an exception covers just its path, or everything in its folder, with any query" {
  rule = "/law/* /new/* /law/admin/* /law/search.asp"
  expect sent(rule, each("/law/search.asp", "/law/admin/", "/law/admin/users/a.asp")) is none
  expect rule_of(rule).apply(Address { path: "/law/search.asp", query: "q=1" }) is none

  name = each("search.aspx", "search.asp/a", "admin", "admins/a", "x/admin/a")
  expect sent(rule, "/law/{name}") == "/new/{name}"
}
