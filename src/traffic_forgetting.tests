test "the totals still add up when the traffic is half forgotten" {
  var traffic = Traffic {}
  for path in ["/a", "/b", "/b"] {
    traffic.add(Hit { ..visit(:missing), address: Address { path } }, start)
  }

  traffic.add_unreadable()
  expect not traffic.forget_some(2)
  expect traffic.totals == Totals { requests: 3, failed_visits: 2, unreadable: 1 }
  expect traffic.forget_some(2) and traffic.totals == Totals {}
}

test "the traffic isn't forgotten until its last form is" {
  var traffic = Traffic {}
  for url in ["/a", "/b", "/c"] { traffic.add(form(url), start) }

  expect not traffic.forget_some(2)
  expect traffic.forget_some(2) and traffic.forms.size() == 0
}

test "traffic that's half forgotten has a gap, whatever is posted, until the rest is forgotten" {
  var traffic = with_room_for(2)
  for url in ["/a", "/b"] { traffic.add(form(url), start) }

  expect not traffic.forget_some(1)
  traffic.add_batch(["/c", "/d"].map(url => some(form(url))), start, 2, () => Set())
  expect traffic.gap == Gap.partly_forgotten
  expect traffic.forget_some(2) and traffic.gap is none
}
