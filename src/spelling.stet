// Reduces the many ways to write one piece of an address, such as a folder's name, to just one.
part spelling_proof

import unicode

// Returns the bytes that a piece stands for. Escapes that have themselves been escaped, as in
// %25E0, are undone too, since mail programs and link trackers often encode a link once more.
pub fn unescape(written: [u8]) -> List<u8> {
  claim result == unescaped(written)

  var bytes = List<u8>()
  for at, byte in written {
    bytes.push(byte)
    while undo_last_escape(edit bytes) {
      invariant settled(bytes) == unescaped(written[..at + 1])
    }
  }

  bytes
}

// If the bytes end with an escape, replaces it with what it stands for and returns true. \xE0 is
// how Apache and nginx log a raw byte, and %u0E01 comes from JavaScript's escape().
fn undo_last_escape(edit bytes: List<u8>) -> Bool {
  claim settled(old bytes) == if result { settled(bytes) } else { bytes }

  for marker in ["%", `\x`] {
    if last_escape(bytes, marker, 2) is some(value) {
      bytes.truncate(bytes.size - marker.size - 2)
      bytes.push(u8(value))
      return true
    }
  }

  character = Char.of(u32(last_escape(bytes, "%u", 4) else return false)) else return false
  bytes.truncate(bytes.size - 6)
  bytes.extend("{character}")
  true
}

// Returns the number at the end of the bytes, if they end with the marker and so many hex digits.
fn last_escape(bytes: [u8], marker: Str, digits: Size) -> Int? {
  claim result == number_after(bytes, marker, digits)

  if bytes.size < digits or not bytes[..bytes.size - digits].ends_with(marker) { return none }
  bytes[bytes.size - digits..].parse_digits(16)
}

// Windows-874 is TIS-620, the Thai national code, with a little punctuation added.
fn windows_874_char(byte: u8) -> Char? {
  match byte {
    0..=0x7F | 0xA0 => Char(byte)
    0xA1..=0xDA | 0xDF..=0xFB => Char(0x0E00 + u32(byte - 0xA0))
    0x80 => '€'
    0x85 => '…'
    0x91..=0x97 => "‘’“”•–—".char_list()[byte - 0x91]
    else => none
  }
}

fn from_windows_874(bytes: [u8]) -> Text? {
  var text = ""
  for byte in bytes { text.push_char(try windows_874_char(byte)) }

  text
}

fn windows_874_byte(character: Char) -> u8? {
  match Int(character) {
    0..=0x7F => u8(Int(character))
    0x0E01..=0x0E5B => u8(Int(character) - 0x0E00 + 0xA0)
    else => {
      for byte in 0x80..=0xA0 {
        if windows_874_char(u8(byte)) == character { return u8(byte) }
      }

      none
    }
  }
}

// Returns the text's bytes in Windows-874, if they're valid UTF-8 as well and aren't all ASCII.
pub fn ambiguous_bytes(text: Str) -> List<u8>? {
  if text.is_ascii() { return none }
  var bytes = List<u8>()
  for character in text.chars { bytes.push(try windows_874_byte(character)) }

  if bytes.utf8() is none { none } else { bytes }
}

// Returns whether an unescaped piece can only be read as Windows-874.
pub fn is_legacy(bytes: [u8]) -> Bool {
  bytes.utf8() is none and from_windows_874(bytes) is not none
}

fn has_thai(text: Str) -> Bool { text.chars.any(character => character is 'ก'..='๛') }

// Returns whether the character's bytes in UTF-8 are a syllable in Windows-874, as those of ö are
// รถ, and those of Ἱ are แผน.
fn is_thai_syllable(character: Char) -> Bool {
  match (from_windows_874("{character}") else return false).char_list() {
    ['ย'..='อ', 'ก'..='ฟ'] | ['เ'..='โ', 'ก'..='ฟ', 'ก'..='ฟ'] => true
    else => false
  }
}

// A foreign word has its accented letters beside plain ones, as in café, or has several from one of
// the alphabets of South and Southeast Asia, each of which takes 128 codes.
fn are_in_one_word(a: Char, b: Char) -> Bool {
  (low, high) = (min(Int(a), Int(b)), max(Int(a), Int(b)))
  if low < 0x80 { return u8(low).is_letter() and high >= 0x80 }
  0x800 <= low < 0x1000 and low / 128 == high / 128
}

// Returns what the text's bytes say in Windows-874, if that's likelier to be what was meant.
fn likelier_thai(text: Str) -> Text? {
  if text.is_ascii() or has_thai(text) { return none }
  characters = text.char_list()
  for at, character in characters {
    if Int(character) >= 0x80 and not is_thai_syllable(character) { return none }
    if at > 0 and are_in_one_word(characters[at - 1], character) { return none }
  }

  from_windows_874(text)
}

// How to read bytes that are valid in both codes. Those that are Thai in UTF-8 are always that.
pub type Reading = utf8 | likelier | legacy

fn decode(bytes: [u8], reading: Reading) -> Text? {
  utf8 = bytes.utf8() else return from_windows_874(bytes)
  match reading {
    :likelier => likelier_thai(utf8) else utf8
    :legacy if not has_thai(utf8) => from_windows_874(bytes) else utf8
    else => utf8
  }
}

// The vowel ำ is often typed as its two halves, which look the same and which NFC doesn't join.
fn join_sara_am(text: Str) -> Text {
  var joined = text.replace("\u{E4D}\u{E32}", "\u{E33}")
  for tone in '\u{E48}'..='\u{E4B}' {
    joined = joined.replace("\u{E4D}{tone}\u{E32}", "{tone}\u{E33}")
  }

  joined
}

// Returns the one spelling of an unescaped piece, which is readable text in which only the ASCII
// characters that aren't in `plain` are escaped. So are bytes that aren't text in either code.
pub fn unify(bytes: [u8], plain: AsciiSet, reading: Reading) -> Text {
  if bytes.is_ascii() { return bytes.percent_encode(plain) }
  decoded = decode(bytes, reading) else return bytes.percent_encode(plain)
  var text = unicode.nfc(join_sara_am(decoded))

  // An o and its dots have only now become ö, which has to be read as ö itself would be.
  if reading is not :utf8 and likelier_thai(text) is some(thai) { text = thai }

  var unified = ""
  for character in text.chars {
    if Int(character) < 0x80 {
      unified.add("{character}".bytes.percent_encode(plain))
    } else {
      unified.push_char(character)
    }
  }

  unified
}
