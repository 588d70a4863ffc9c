// In the order of their keys, these are on both sides of /a/, or look as if they were in it.
const neighbors: List<Str> = [
  "/", "/A/1", "/a", "/a?to=/a/", "/a-/1", "/a.html", "/a/", "/a/?q=1", "/a/1", "/a/1?q=1", "/a/b/",
  "/a/b/1", "/a/ข/1", "/a0", "/ab/1", "/b/a/1", "/ข/1",
]

test "just the folder is cleared, however small the parts are" {
  (folder, rows) = (each("/", "/a/", "/a/b/", "/a/ข/", "/c/"), each(1, 2, 3, 4, 100))
  linked = Hit { ..visit(:missing), referrer: Link.here(Address { path: "/a/1" }) }
  var traffic = Traffic {}
  for url in neighbors {
    for request in [linked, linked] { traffic.add(at(url, request), start) }

    traffic.add(at("{url.cut('?').0}?by=robot", Hit { ..linked, is_robot: true }), start)
  }

  totals = traffic.totals
  count = neighbors.count(url => url.starts_with(folder))
  expect traffic.clear(folder, rows) == Cleared { addresses: count, visits: 2 * count }
  expect traffic.totals == Totals { ..totals, forgotten_visits: 2 * count }
  for url in neighbors {
    (place, left) = (at(url, linked).address, if url.starts_with(folder) { 0 } else { 2 })
    expect traffic.records.get(place)?.failed_visits == left
    expect traffic.referrers.commonest(place, 5).sum(it => it.visits) == left
    expect traffic.spellings.commonest(place, 5).sum(it => it.visits) == left
  }
}

test "a part counts the referrers and spellings that it removes" {
  var traffic = Traffic {}
  for url in ["/a", "/b"] {
    for n in 0..9 {
      traffic.add(at(url, Hit { ..visit(:missing), spelling: "{n}" }), start)
    }
  }

  expect traffic.clear_some("/", Address { path: "/" }, 10)
    == (Cleared { addresses: 1, visits: 9 }, some(Address { path: "/b" }))
}

test "a cleared address gives way first, and expires a week after its latest response" {
  var traffic = with_room_for(2)
  traffic.add(visit(:missing), start)
  for _ in 0..10 { traffic.add(at("/b/1", visit(:missing)), start + 1h) }

  _ = traffic.clear("/b/")
  traffic.add_batch([at("/c/1", visit(:missing))], start + 2h, 1, () => Set())
  expect traffic.records.all().keys() == [page, Address { path: "/c/1" }]
  expect traffic.totals.forgotten_visits == 10

  _ = traffic.clear("/c/")
  traffic.drop_expired(start + 170h, 10)
  expect traffic.records.size() == 2
  traffic.drop_expired(start + 170h + 1s, 10)
  expect traffic.records.all().keys() == [page]
}

test "clearing doesn't end a gap" {
  var traffic = with_room_for(1)
  for url in ["/a", "/b"] { traffic.add(at(url, visit(:missing)), start) }

  expect traffic.clear("/") == Cleared { addresses: 1, visits: 1 }
  expect traffic.gap == Gap.address(start + 168h)
}
