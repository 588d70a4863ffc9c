import ./links { Link }
import ./samples { rule_of }

table Folder | path: Str {
  old        | "/old/"
  new        | "/new/"
  inner      | "/new/old/"
}

table Name | text: Str {
  x        | "x.asp"
  y        | "y.php"
  nested   | "old/x.asp"
}

data Place { folder: Folder, name: Name, has_query: Bool }

fn Place.address(self) -> Address {
  Address { path: "{@folder.path}{@name.text}", query: if @has_query { "id=1" } else { "" } }
}

type FewMoves = List<(Place, Place)> where it.size <= 8

test "a rule is only refused if the full check would refuse it" (
  moves: FewMoves,
  in_doubt: List<Place>,
) {
  redirects = Map.of(moves, ((from, to)) => (from.address(), Link.here(to.address())))
  doubtful = Set.of(in_doubt.map(place => place.address()))
  trips = RoundTrips.new(redirects, doubtful)
  for written in [
    "/old/* /new/*",
    "/old/*.asp /new/*.php",
    "/*.asp /*.php",
    "/new/* /*",
    "/* /new/*",
    "/* /new/* /new/*",
    "/old/* /new/* /old/x.asp",
  ] {
    rule = rule_of(written)
    expect not (trips.refuses(rule) and loop_check.is_loop_free([rule], redirects, doubtful))
  }
}

test "a renaming that the site's redirects would undo is refused" (moves: FewMoves) {
  redirects = Map.of(moves, ((from, to)) => (from.address(), Link.here(to.address())))
  rule = rule_of(each("/old/* /new/*", "/old/*.asp /new/*.php", "/*.asp /*.php"))
  expect RoundTrips.new(redirects, Set()).refuses(rule)
    == not loop_check.is_loop_free([rule], redirects, Set())
}
