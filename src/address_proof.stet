// The proof that escaping changes no address, unless it's a separator that's escaped.
part of address

// These divide an address into its pieces, or stand for a space in a query.
spec fn has_no_separator(text: [u8]) -> Bool {
  every byte in text { byte is not '/' | '?' | '#' | '&' | '=' | '+' }
}

// The two are the same, once they've been divided and each piece's escapes are undone.
pub spec fn have_same_pieces(a: [u8], b: [u8]) -> Bool {
  segments_in(path_in(a)) == segments_in(path_in(b))
    and parameters_in(query_in(a)) == parameters_in(query_in(b))
}

spec fn path_in(written: [u8]) -> [u8] { written.cut('#').0.cut('?').0 }
spec fn query_in(written: [u8]) -> [u8] { written.cut('#').0.cut('?').1 else [] }

spec fn segments_in(path: [u8]) -> [[u8]] { path.parts('/').map(it => spelling.unescaped(it)) }

spec fn parameters_in(query: [u8]) -> [[[u8]]] { pairs_in(query.replace("+", " ")) }

spec fn pairs_in(query: [u8]) -> [[[u8]]] {
  query.parts('&').filter(pair => pair.size > 0).map(pair => sides_of(pair))
}

spec fn sides_of(pair: [u8]) -> [[u8]] {
  (name, rest) = pair.cut('=')
  value = rest else return [spelling.unescaped(name)]
  [spelling.unescaped(name), spelling.unescaped(value)]
}

pub proof fn same_pieces_are_one_address(a: Str, b: Str) {
  require a.starts_with("/"), b.starts_with("/"), have_same_pieces(a, b)

  claim read(a) == read(b)
}

// Any number of such steps keep the pieces too, so each character can be escaped in its own way.
pub proof fn escaping_keeps_the_pieces(before: [u8], escape: [u8], plain: [u8], after: [u8]) {
  require spelling.is_escape_of(escape, plain), has_no_separator(plain)

  claim have_same_pieces(before + escape + after, before + plain + after)

  cut_around(before, escape, after, '#')
  cut_around(before, plain, after, '#')
  if before.has('#') { return }
  rest = after.cut('#').0
  cut_around(before, escape, rest, '?')
  cut_around(before, plain, rest, '?')
  if before.cut('?').1 is some(start) {
    in_a_query(start, escape, plain, rest)
  } else {
    in_a_path(before, escape, plain, rest.cut('?').0)
  }
}

spec fn can_swap(escape: [u8], plain: [u8]) -> Bool {
  spelling.is_escape_of(escape, plain)
    and has_no_separator(escape)
    and has_no_separator(plain)
    and escape.size > 0
    and plain.size > 0
}

proof fn in_a_path(before: [u8], escape: [u8], plain: [u8], after: [u8]) {
  require can_swap(escape, plain)

  claim segments_in(before + escape + after) == segments_in(before + plain + after)

  // Only one segment differs between the two.
  parts_around(before, escape, after, '/')
  parts_around(before, plain, after, '/')
  spelling.escape_is_undone(last_part(before, '/'), escape, plain, after.parts('/')[0])
}

proof fn in_a_query(before: [u8], escape: [u8], plain: [u8], after: [u8]) {
  require can_swap(escape, plain)

  claim parameters_in(before + escape + after) == parameters_in(before + plain + after)

  among_pairs(before.replace("+", " "), escape, plain, after.replace("+", " "))
}

proof fn among_pairs(before: [u8], escape: [u8], plain: [u8], after: [u8]) {
  require can_swap(escape, plain)

  claim pairs_in(before + escape + after) == pairs_in(before + plain + after)

  parts_around(before, escape, after, '&')
  parts_around(before, plain, after, '&')
  in_a_pair(last_part(before, '&'), escape, plain, after.parts('&')[0])
}

proof fn in_a_pair(before: [u8], escape: [u8], plain: [u8], after: [u8]) {
  require can_swap(escape, plain)

  claim sides_of(before + escape + after) == sides_of(before + plain + after)

  cut_around(before, escape, after, '=')
  cut_around(before, plain, after, '=')
  if before.cut('=').1 is some(start) {
    spelling.escape_is_undone(start, escape, plain, after)
  } else {
    spelling.escape_is_undone(before, escape, plain, after.cut('=').0)
  }
}

// What follows is about a text whose `middle` lacks the separator, and so stays in one piece.

proof fn cut_around(before: [u8], middle: [u8], after: [u8], separator: u8) {
  require not middle.has(separator)

  claim {
    (first, second) = (before + middle + after).cut(separator)
    if before.cut(separator).1 is some(rest) {
      first == before.cut(separator).0 and second == some(rest + middle + after)
    } else {
      first == before + middle + after.cut(separator).0 and second == after.cut(separator).1
    }
  }
}

spec fn last_part(text: [u8], separator: u8) -> [u8] {
  text.parts(separator)[text.parts(separator).size - 1]
}

proof fn parts_around(before: [u8], middle: [u8], after: [u8], separator: u8) {
  require not middle.has(separator)
  decreases before.size

  claim (before + middle + after).parts(separator)
    == before.parts(separator)[..before.parts(separator).size - 1]
      + [last_part(before, separator) + middle + after.parts(separator)[0]]
      + after.parts(separator)[1..]

  cut_around(before, middle, after, separator)
  if before.cut(separator).1 is some(rest) { parts_around(rest, middle, after, separator) }
}
