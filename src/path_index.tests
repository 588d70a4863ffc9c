import ./address { Address }
import ./rule { Rule }

table Piece | text: Str {
  folder    | "a/"
  sibling   | "a-"
  thai      | "ข"
  index     | "index"
  php       | ".php"
  asp       | ".asp"
}

type Pieces = List<Piece> where it.size <= 4
data Drawn { pieces: Pieces, has_query: Bool }

fn addresses(drawn: [Drawn]) -> List<Address> {
  Set.of(drawn.map(it => Address {
    path: "/" + it.pieces.map(piece => piece.text).join(""),
    query: if it.has_query { "id=1" } else { "" },
  })).keys()
}

fn index_of(pages: [Address]) -> PathIndex { PathIndex.of(pages.map(page => page)) }

fn patterns(pages: [Address]) -> List<Pattern> {
  Set.of(pages.flat_map(page => path_parts.patterns_of(page.path))).keys()
}

fn positions_where(pages: [Address], is_wanted: fn(Address) -> Bool) -> List<Size> {
  List.filled_by(pages.size, at => Size(at)).filter(at => is_wanted(pages[at]))
}

test "the index finds what trying every address would" (old_site: [Drawn], new_site: [Drawn]) {
  (dead, live) = (addresses(old_site), addresses(new_site))
  (dead_index, live_index) = (index_of(dead), index_of(live))
  for from in patterns(dead + live) {
    fits = dead_index.fits(from)
    expect fits.positions().sorted() == positions_where(dead, page => from.matches(page.path))
    for to in patterns(live) {
      sent = fits.sent_to(live_index.fits(to))
      expect sent.sorted()
        == positions_where(dead, page => Rule { from, to }.apply(page) is some(it) and live.has(it))

      expect fits.sent_to(live_index.fits(to), 2) == sent.first_items(2)
    }
  }
}
