test "a page has one stem, however it's served" {
  ending = each("", ".asp", ".HTML", "/", "/index.php", "/Default.aspx")
  expect stem_and_ending("/about{ending}") == ("/about", ending)
}

test "not every dot begins an ending, and not every index is a folder's" {
  expect stem_and_ending(each("/พ.ร.บ.ข้อมูล", "/v1.2", "/a.b/c")).1 == ""
  expect stem_and_ending("/priceindex.php") == ("/priceindex", ".php")
  expect stem_and_ending("/index.php") == ("", "/index.php") and stem_and_ending("/") == ("", "/")
}

test "a path's patterns are its folders with each of its endings" {
  expect patterns_of("/a/b.asp").map(it => it.text()) == ["/*", "/*.asp", "/a/*", "/a/*.asp"]
  expect patterns_of("/a/").map(it => it.text()) == ["/*", "/*/", "/a/*"]
  expect patterns_of("/a".repeat(500)).size == 13
}
