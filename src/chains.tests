fn page(n: Int) -> Address { Address { path: "/{n}" } }

fn redirects_of(pairs: [(Int, Int)]) -> Redirects {
  Map.of(pairs, ((from, to)) => (page(from), Link.here(page(to))))
}

test "a loop is listed once, in order, without what leads into it" {
  redirects = redirects_of([(5, 5), (3, 2), (2, 1), (1, 3), (0, 2), (6, 7)])
  expect find_loops(redirects) == [[page(1), page(3), page(2)], [page(5)]]
  expect find_starts(redirects) == [page(0)]
  expect follow(redirects, page(0)).end == :loops
}

test "a chain is listed from its start, and the longest comes first" {
  redirects = redirects_of([(0, 9), (1, 2), (2, 9), (3, 4), (4, 5), (5, 9)])
  expect find_starts(redirects) == [page(3), page(1)]
  expect follow(redirects, page(1))
    == Chain { start: page(1), steps: [:here(page(2)), :here(page(9))], end: :arrives }
}

test "a chain is followed only as far as a browser would" {
  redirects = redirects_of(List.filled_by(21, n => (n, n + 1)))
  expect follow(redirects, page(0)).end == :too_long and follow(redirects, page(1)).end == :arrives
}

type Few = Int where 0 <= it < 6

test "an address is in a loop exactly if following it leads back to it" (pairs: List<(Few, Few)>) {
  next = Map.of(pairs, ((from, to)) => (Int(from), Int(to)))
  loops = find_loops(redirects_of(next.map((from, to) => (from, to))))
  for start in 0..6 {
    var at = start, comes_back = false
    for _ in 0..6 {
      at = next.get(at) else break
      if at == start { comes_back = true }
    }

    expect loops.count(members => members.has(page(start))) == Int(comes_back)
  }
}
