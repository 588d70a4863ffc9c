test "the latest answer is kept, whatever order the logs arrive in" {
  var traffic = Traffic {}
  traffic.add(visit(:served, start + 2h), start + 3h)
  traffic.add(visit(:missing, start + 1h), start + 3h)
  expect traffic.records.get(page) is some(Record { failed_visits: 1, answer: :served, .. })
  traffic.add(visit(:missing, start + 2h), start + 3h)
  expect traffic.records.get(page) is some(Record { failed_visits: 2, answer: :missing, .. })
}

test "a time far in the future doesn't outrank later requests" {
  var traffic = Traffic {}
  traffic.add(visit(:served, start + 100_000h), start)
  traffic.add(visit(:missing), start + 1s)
  expect traffic.records.get(page)?.answer == Answer.missing
}

test "a robot adds no visit and no dead address, but can show that a page has gone" {
  var traffic = Traffic {}
  robot = Hit { ..visit(:missing), is_robot: true }
  traffic.add(robot, start)
  expect traffic.records.get(page)?.failed_visits == 0
  traffic.add(visit(:served), start)
  traffic.add(robot, start)
  expect traffic.records.get(page) is some(Record { failed_visits: 0, answer: :missing, .. })
  expect traffic.totals == Totals { requests: 3, robots: 2, answered: 1 }
}

test "a request for a password neither ends an answer nor outranks a log that arrives late" {
  password = Hit { ..visit(:served, start + 2h), answer: none }
  late = visit(:missing, start + 1h)
  var traffic = Traffic {}
  for request in each([password, late], [late, password]) { traffic.add(request, start + 3h) }

  expect traffic.records.get(page) is some(Record { failed_visits: 1, answer: :missing, .. })
  expect traffic.paths_in_use(start + 170h) == Set.of(["/a"])
}

test "a line that there's no room for is only totalled, and leaves a gap" {
  (request, left, forgotten) = each<(Hit, Gap, Int)>(
    (visit(:missing, start), :address(start + 168h), 1),
    (visit(:served, start), :address(start + 168h), 0),
    (visit(to_home, start), :redirect, 0),
    (Hit { ..form("/a"), time: start }, :form(start + 168h), 0),
  )

  var traffic = with_room_for(0)
  traffic.add(request, start + 1h)
  expect traffic.records.size() == 0 and traffic.forms.size() == 0 and traffic.gap == left
  expect traffic.totals.requests == 1 and traffic.totals.forgotten_visits == forgotten
  expect left.lasts_at(start + 168h) and left.lasts_at(start + 168h + 1s) == (left is :redirect)
  expect traffic.forget_some(1) and traffic.gap is none and traffic.totals == Totals {}
}

test "a line that arrives late doesn't shorten a gap" {
  (first, left) = each<(Answer, Gap)>((:served, :address(start + 170h)), (to_home, :redirect))
  var traffic = with_room_for(0)
  traffic.add(visit(first), start + 2h)
  traffic.add(visit(:missing, start), start + 2h)
  expect traffic.gap == left
}

test "a path's protection takes one place, whatever its queries and answers" {
  answer = each<Answer?>(:served, none)
  var traffic = with_room_for(1)
  for hours, url in ["/a?q=1", "/a", "/a?q=2"] {
    traffic.add(at(url, Hit { ..visit(:served), answer }), start + hours * 1h)
  }

  expect traffic.gap is none and traffic.paths_in_use(start + 170h) == Set.of(["/a"])
}
