fn written(working: [Str], rescuable: [Str], max_count: Int = 50) -> List<Text>? {
  (try needed(working.sorted(), rescuable.sorted(), max_count)).map(exception => exception.text())
}

test "a subfolder is excepted as a whole, unless it holds something to rescue" {
  working = ["/law/", "/law/admin/", "/law/admin/users/y", "/law/admin/x"]
  expect written(working, ["/law/a", "/law/admin"]) == ["/law/", "/law/admin/*"]
  expect written(working, ["/law/admin/d"])
    == ["/law/", "/law/admin/", "/law/admin/users/*", "/law/admin/x"]

  expect written(working, ["/law/admin/d"], max_count: 3) is none
}

test "a subfolder may be deeper than a rule could start" {
  deep = "/a".repeat(30)
  expect written(["{deep}/b/c/1", "{deep}/b/2"], ["{deep}/3"]) == ["{deep}/b/*"]
}

test "a subfolder isn't excepted if its other reading holds something to rescue" {
  expect written(["/oldแผน/ข่าว"], ["/a"]) == ["/oldแผน/*"]
  expect written(["/oldแผน/ข่าว"], ["/old\u{1F39}/1"]) == ["/oldแผน/ข่าว"]
  expect written(["/oldแผน"], ["/old\u{1F39}"]) is none
}

// A plan refuses wrong exceptions, so a slip here would only show as a rule that's missing.
table Name | text: Str {
  a        | "a"
  a_dot    | "a."
  ab       | "ab"
  thai     | "ข"
}

type Names = List<Name> where it.size <= 4
data Drawn { folders: Names, name: Name? }

fn Drawn.path(self) -> Text {
  "/" + @folders.map(folder => "{folder.text}/").join("") + (@name?.text else "")
}

test "the exceptions are those that trying each folder of each path finds" (
  drawn: List<(Drawn, Bool)>,
) {
  paths = Map.of(drawn, ((it, works)) => (it.path(), works))
  working = paths.filter((_, works) => works).keys()
  rescuable = paths.filter((_, works) => not works).keys() + ["/z"]
  expected = Set.of(working.map(path => {
    for end, byte in path.bytes {
      if byte == '/' and not rescuable.any(other => other.starts_with(path[..end + 1])) {
        return "{path[..end + 1]}*"
      }
    }

    copy path
  }))

  expect written(working.map(it => it[..]), rescuable.map(it => it[..]), expected.size)
    == expected.keys().sorted()
}
