// The tests of this module's parts share these helpers.
const start = Moment.epoch()
const page = Address { path: "/a" }
const to_home = Answer.moved(:here(Address { path: "/" }))

fn visit(answer: Answer, time: Moment? = none) -> Hit {
  Hit {
    address: page,
    spelling: "/a",
    referrer: none,
    answer,
    protects: answer is :served,
    is_accepted_post: false,
    is_error: answer is :missing,
    is_robot: false,
    time,
  }
}

fn form(url: Str) -> Hit {
  Hit {
    ..visit(:served),
    address: address.read(url) else panic("not an address"),
    answer: none,
    protects: false,
    is_accepted_post: true,
  }
}

fn with_room_for(rows: Int) -> Traffic {
  Traffic { records: store.Table.new(max_rows: rows), forms: store.Table.new(max_rows: rows) }
}

fn at(url: Str, request: Hit) -> Hit {
  Hit { ..request, address: address.read(url) else panic("not an address") }
}

// Clears a folder, in parts of so many rows.
fn Traffic.clear(edit self, folder: Str, rows: Int = 100) -> Cleared {
  var total = Cleared {}, first = Address { path: folder }
  loop {
    (cleared, next) = @clear_some(folder, first, rows)
    total.addresses += cleared.addresses
    total.visits += cleared.visits
    first = next else return total
  }
}

test "a stored record without `used_at` protects what it did before" {
  (answer, used_at) = each<(Answer, Moment?)>((:served, start + 1h), (:missing, none))
  expect Record.upgrade(RecordV1 { failed_visits: 2, answer, answered_at: start + 1h })
    == Record { failed_visits: 2, answer, answered_at: start + 1h, used_at }
}
