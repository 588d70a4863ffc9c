// The proof that an escape and what it stands for are read alike, wherever they are in a piece.
part of spelling

// Percent-encoding, a log's \x, or JavaScript's %u, with hex digits in either case.
pub spec fn is_escape_of(escape: [u8], plain: [u8]) -> Bool {
  if escape.size == 3 and escape.starts_with("%") or escape.size == 4 and escape.starts_with(`\x`) {
    return plain.size == 1 and escape[escape.size - 2..].parse_digits(16) == Int(plain[0])
  }

  escape.size == 6
    and escape.starts_with("%u")
    and char_of(escape[2..].parse_digits(16)) is some(character)
    and plain == "{character}".bytes
}

spec fn char_of(number: Int?) -> Char? {
  if number is some(n) and 0 <= n <= 0xFFFF { Char.of(u32(n)) } else { none }
}

// What `unescape` returns.
pub spec fn unescaped(written: [u8]) -> [u8] {
  last = written.last() else return []
  settled(unescaped(written[..written.size - 1]) + [last])
}

// The bytes, once no escape is left at their end.
spec fn settled(bytes: [u8]) -> [u8] {
  decreases bytes.size

  if number_after(bytes, "%", 2) is some(n) { return settled(bytes[..bytes.size - 3] + [u8(n)]) }
  if number_after(bytes, `\x`, 2) is some(n) { return settled(bytes[..bytes.size - 4] + [u8(n)]) }
  character = char_of(number_after(bytes, "%u", 4)) else return bytes
  settled(bytes[..bytes.size - 6] + "{character}".bytes)
}

spec fn number_after(bytes: [u8], marker: [u8], digits: Int) -> Int? {
  claim if result is some(n) {
    bytes.size >= marker.size + digits
      and 0 <= n
      and (digits != 2 or n <= 0xFF)
      and (digits != 4 or n <= 0xFFFF)
  }

  if not (0 <= digits <= bytes.size and bytes[..bytes.size - digits].ends_with(marker)) {
    return none
  }

  proof { unfold value_of_digits(bytes[bytes.size - digits..], 16) 5 }
  bytes[bytes.size - digits..].parse_digits(16)
}

// What comes before may itself be part of an escape, so this covers encoding twice or more.
pub proof fn escape_is_undone(before: [u8], escape: [u8], plain: [u8], after: [u8]) {
  require is_escape_of(escape, plain)

  claim unescaped(before + escape + after) == unescaped(before + plain + after)

  if after.size > 0 {
    shorter = after[..after.size - 1]
    escape_is_undone(before, escape, plain, shorter)
  } else {
    escape_at_the_end(before, escape, plain)
    plain_at_the_end(before, plain)
  }
}

// Nothing is undone until the last byte of `more`, if no escape ends before it.
proof fn undone_together(before: [u8], more: [u8]) {
  require more.size > 0
  require every end in 1..more.size {
    settled(unescaped(before) + more[..end]) == unescaped(before) + more[..end]
  }

  claim unescaped(before + more) == settled(unescaped(before) + more)

  shorter = more[..more.size - 1]
  if shorter.size > 0 { undone_together(before, shorter) }
}

spec fn is_hex(byte: u8) -> Bool { byte is '0'..='9' | 'a'..='f' | 'A'..='F' }

// What the end of the bytes has to look like, for an escape to end there.
proof fn needs_an_escape(bytes: [u8]) {
  claim settled(bytes) == bytes or {
    n = bytes.size
    n >= 3
      and is_hex(bytes[n - 1])
      and is_hex(bytes[n - 2])
      and (bytes[n - 3] == '%'
        or (n >= 4 and bytes[n - 3] == 'x' and bytes[n - 4] == '\\')
        or (n >= 6
          and is_hex(bytes[n - 3])
          and is_hex(bytes[n - 4])
          and bytes[n - 5] == 'u'
          and bytes[n - 6] == '%'))
  }
}

proof fn plain_at_the_end(before: [u8], plain: [u8]) {
  require plain.size == 1 or (plain.size > 1 and every byte in plain { byte >= 0x80 })

  claim unescaped(before + plain) == settled(unescaped(before) + plain)

  undone_together(before, plain)
}

proof fn escape_at_the_end(before: [u8], escape: [u8], plain: [u8]) {
  require is_escape_of(escape, plain)

  claim unescaped(before + escape) == settled(unescaped(before) + plain)

  done = unescaped(before)
  prove every end in 1..escape.size { settled(done + escape[..end]) == done + escape[..end] } by {
    needs_an_escape(done + escape[..end])
  }

  undone_together(before, escape)
  whole_escape(done, escape, plain)
}

proof fn whole_escape(done: [u8], escape: [u8], plain: [u8]) {
  require is_escape_of(escape, plain)

  claim settled(done + escape) == settled(done + plain)

  // The escape is at the very end, so it's the one that's undone, whichever of the three it is.
  bytes = done + escape
  prove bytes[..done.size] == done and bytes[bytes.size - 2..] == escape[escape.size - 2..]
  if escape.size == 3 {
    prove number_after(bytes, "%", 2) == Int(plain[0])
    prove plain == [plain[0]]
  } else if escape.size == 4 {
    // The marker's x is where a % would have to be.
    prove number_after(bytes, "%", 2) is none
  } else {
    // A hex digit is where either short marker would have to end.
    prove is_hex(escape[3]) and bytes[bytes.size - 3] == escape[3]
  }
}
