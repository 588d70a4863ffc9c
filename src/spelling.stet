// Reduces the many ways to write one piece of an address, such as a folder's name, to just one.
part spelling_proof

import unicode

// Returns the bytes that a piece stands for. Escapes that have themselves been escaped, as in
// %25E0, are undone too, since mail programs and link trackers often encode a link once more.
pub fn unescape(written: [u8]) -> List<u8> {
  claim result == unescaped(written)

  var bytes = List<u8>()
  for at, byte in written {
    bytes.push(byte)
    while undo_last_escape(edit bytes) {
      invariant settled(bytes) == unescaped(written[..at + 1])
    }
  }

  bytes
}

// If the bytes end with an escape, replaces it with what it stands for and returns true. \xE0 is
// how Apache and nginx log a raw byte, and %u0E01 comes from JavaScript's escape().
fn undo_last_escape(edit bytes: List<u8>) -> Bool {
  claim settled(old bytes) == if result { settled(bytes) } else { bytes }

  for marker in ["%", `\x`] {
    if last_escape(bytes, marker, 2) is some(value) {
      bytes.truncate(bytes.size - marker.size - 2)
      bytes.push(u8(value))
      return true
    }
  }

  character = Char.of(u32(last_escape(bytes, "%u", 4) else return false)) else return false
  bytes.truncate(bytes.size - 6)
  bytes.extend("{character}")
  true
}

// Returns the number at the end of the bytes, if they end with the marker and so many hex digits.
fn last_escape(bytes: [u8], marker: Str, digits: Size) -> Int? {
  claim result == number_after(bytes, marker, digits)

  if bytes.size < digits or not bytes[..bytes.size - digits].ends_with(marker) { return none }
  bytes[bytes.size - digits..].parse_digits(16)
}

// Windows-874 is TIS-620, the Thai national code, with a little punctuation added.
fn windows_874_char(byte: u8) -> Char? {
  match byte {
    0..=0x7F | 0xA0 => Char(byte)
    0xA1..=0xDA | 0xDF..=0xFB => Char(0x0E00 + u32(byte - 0xA0))
    0x80 => '€'
    0x85 => '…'
    0x91..=0x97 => "‘’“”•–—".char_list()[byte - 0x91]
    else => none
  }
}

fn from_windows_874(bytes: [u8]) -> Text? {
  var text = ""
  for byte in bytes { text.push_char(try windows_874_char(byte)) }

  text
}

fn windows_874_byte(character: Char) -> u8? {
  match Int(character) {
    0..=0x7F => u8(Int(character))
    0x0E01..=0x0E5B => u8(Int(character) - 0x0E00 + 0xA0)
    else => {
      for byte in 0x80..=0xA0 {
        if windows_874_char(u8(byte)) == character { return u8(byte) }
      }

      none
    }
  }
}

// Returns the text's bytes in Windows-874, if they're valid UTF-8 as well and aren't all ASCII.
pub fn ambiguous_bytes(text: Str) -> List<u8>? {
  if text.is_ascii() { return none }
  var bytes = List<u8>()
  for character in text.chars { bytes.push(try windows_874_byte(character)) }

  if bytes.utf8() is none { none } else { bytes }
}

// Returns whether an unescaped piece can only be read as Windows-874.
pub fn is_legacy(bytes: [u8]) -> Bool {
  bytes.utf8() is none and from_windows_874(bytes) is not none
}

fn has_thai(text: Str) -> Bool { text.chars.any(character => character is 'ก'..='๛') }

// A few short words in Windows-874 are also valid UTF-8: รถ has the bytes of ö. Those are read as
// UTF-8, unless the rest of the address shows that it's in the legacy code.
fn decode(bytes: [u8], in_legacy_address: Bool) -> Text? {
  utf8 = bytes.utf8() else return from_windows_874(bytes)
  if in_legacy_address and not has_thai(utf8) { from_windows_874(bytes) else utf8 } else { utf8 }
}

// The vowel ำ is often typed as its two halves, which look the same and which NFC doesn't join.
fn join_sara_am(text: Str) -> Text {
  var joined = text.replace("\u{E4D}\u{E32}", "\u{E33}")
  for tone in '\u{E48}'..='\u{E4B}' {
    joined = joined.replace("\u{E4D}{tone}\u{E32}", "{tone}\u{E33}")
  }

  joined
}

// Returns the one spelling of an unescaped piece, which is readable text in which only the ASCII
// characters that aren't in `plain` are escaped. So are bytes that aren't text in either code.
pub fn unify(bytes: [u8], plain: AsciiSet, in_legacy_address: Bool) -> Text {
  if bytes.is_ascii() { return bytes.percent_encode(plain) }
  text = decode(bytes, in_legacy_address) else return bytes.percent_encode(plain)

  var unified = ""
  for character in unicode.nfc(join_sara_am(text)).chars {
    if Int(character) < 0x80 {
      unified.add("{character}".bytes.percent_encode(plain))
    } else {
      unified.push_char(character)
    }
  }

  unified
}
