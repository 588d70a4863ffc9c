test "once an address has 100 texts, those go on counting and new ones don't" {
  var tallies = Tallies.new()
  page = Address { path: "/a" }
  for n in 0..=100 { tallies.add(page, "from {n}") }

  tallies.add(page, "from 99")
  tallies.add(Address { path: "/a", query: "x" }, "from 99")
  expect tallies.commonest(page, 1) == [Tally { text: "from 99", visits: 2 }]
  expect tallies.forget(page) == 100 and tallies.commonest(page, 1).is_empty()
}

test "a text of over 4,000 bytes isn't kept" {
  var tallies = Tallies.new()
  page = Address { path: "/a" }
  for size in [4_000, 4_001] { tallies.add(page, "a".repeat(size)) }

  expect tallies.commonest(page, 5).map(tally => tally.text.size) == [4_000]
}
