fn written(working: [Str], rescuable: [Str], max_count: Int = 50) -> List<Text>? {
  (try needed(working.sorted(), rescuable.sorted(), max_count)).map(exception => exception.text())
}

test "a subfolder is excepted as a whole, unless it holds something to rescue" {
  working = ["/law/", "/law/admin/", "/law/admin/users/y", "/law/admin/x"]
  expect written(working, ["/law/a", "/law/admin"]) == ["/law/", "/law/admin/*"]
  expect written(working, ["/law/admin/d"])
    == ["/law/", "/law/admin/", "/law/admin/users/*", "/law/admin/x"]

  expect written(working, ["/law/admin/d"], max_count: 3) is none
}

test "a subfolder may be deeper than a rule could start" {
  deep = "/a".repeat(30)
  expect written(["{deep}/b/c/1", "{deep}/b/2"], ["{deep}/3"]) == ["{deep}/b/*"]
}

test "a subfolder isn't excepted if its other reading holds something to rescue" {
  expect written(["/oldแผน/ข่าว"], ["/a"]) == ["/oldแผน/*"]
  expect written(["/oldแผน/ข่าว"], ["/old\u{1F39}/1"]) == ["/oldแผน/ข่าว"]
  expect written(["/oldแผน"], ["/old\u{1F39}"]) is none
}
