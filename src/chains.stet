// Finds the chains and loops among the redirects that the site already has.
import graph
import ./address { Address }
import ./links { Link }

// Browsers give up after this many redirects.
const max_hops = 20

pub type Redirects = Map<Address, Link>

// Returns each loop once, in the order that a visitor goes round it, from its least address.
pub fn find_loops(redirects: Redirects) -> List<List<Address>> {
  edges = redirects
    .filter_map((from, _) => next_of(redirects, from).map(to => (copy from, to)))
    .filter(((_, to)) => redirects.has(to))

  var loops = List<List<Address>>()
  for group in graph.strongly_connected_components(redirects.keys(), edges) {
    first = group.min() else panic("a component has a member")
    if group.size == 1 and next_of(redirects, first) != first { continue }
    var members: List<Address> = [first]
    for at in 1..group.size {
      members.push(next_of(redirects, members[at - 1]) else panic("a loop stays on the site"))
    }

    loops.push(members)
  }

  loops.sorted()
}

fn next_of(redirects: Redirects, from: Address) -> Address? {
  :here(to) = try redirects.get(from) else return none
  to
}

pub type End = arrives | loops | too_long

// `steps` has each place that a visitor is sent to after `start`.
pub data Chain { start: Address, steps: List<Link>, end: End }

// Returns the addresses that take two redirects or more, leaving out those that another redirect
// leads to, since they're part of its chain. The longest chains come first.
pub fn find_starts(redirects: Redirects) -> List<Address> {
  targets = Set.of(redirects.filter_map((from, _) => next_of(redirects, from)))
  var starts = List<(Int, Address)>()
  for start, _ in redirects {
    if targets.has(start) { continue }
    if next_of(redirects, start) is some(second) and redirects.has(second) {
      starts.push((-follow(redirects, start).steps.size, start))
    }
  }

  starts.sorted().map(((_, start)) => start)
}

pub fn follow(redirects: Redirects, start: Address) -> Chain {
  var steps = List<Link>(), next = redirects.get(start)
  while next is some(link) {
    if steps.size == max_hops { return Chain { start, steps, end: :too_long } }
    is_repeat = steps.has(link)
    steps.push(link)
    if is_repeat { return Chain { start, steps, end: :loops } }
    next = if link is :here(page) { redirects.get(page) } else { none }
  }

  Chain { start, steps, end: :arrives }
}
