fn unified(written: Str) -> Text? { read(written).map(address => address.text()) }

test "every encoding of a Thai address gives the plain one" {
  written = each(
    "/ข่าว/1.html",
    "/%E0%B8%82%E0%B9%88%E0%B8%B2%E0%B8%A7/1.html",
    "/%e0%b8%82%e0%b9%88%e0%b8%b2%e0%b8%a7/%31%2Ehtml",
    "/%25E0%25B8%2582%25E0%25B9%2588%25E0%25B8%25B2%25E0%25B8%25A7/1.html",
    "/%A2%E8%D2%C7/1.html",
    "/%u0E02%u0E48%u0E32%u0E27/1.html",
    `/\xE0\xB8\x82\xE0\xB9\x88\xE0\xB8\xB2\xE0\xB8\xA7/1.html`,
    `/\xa2\xe8\xd2\xc7/1.html`,
    "/ข%E0%B9%88าว/1.html",
  )

  expect unified(written) == "/ข่าว/1.html"
}

test "each folder may have its own encoding" {
  expect unified("/%A2%E8%D2%C7/%E0%B8%A3%E0%B8%96?q=%C3%B6") == "/ข่าว/รถ?q=รถ"
  expect unified("/%A2%96%A4") == "/ข–ค"
}

test "bytes that could be a foreign word are UTF-8, unless the rest of the address isn't" {
  expect unified("/k%C3%B6ln") == "/köln"
  expect unified("/%A2%E8%D2%C7/old%C3%B6") == "/ข่าว/oldรถ"
}

test "a lone letter whose bytes are a Thai word is that word, however it's written" {
  expect unified(each("/%C3%B6", "/ö", "/o\u{308}")) == "/รถ"
  expect unified("/%A2/o\u{308}") == "/ข/รถ"
}

test "Thai marks that look the same are the same" {
  expect unified("/น\u{E4D}\u{E49}\u{E32}") == "/น้ำ" and unified("/น\u{E49}\u{E4D}\u{E32}") == "/น้ำ"
  expect unified("/ผ\u{E49}\u{E39}") == "/ผ\u{E39}\u{E49}"
}

test "what would change an address's meaning stays escaped" {
  expect unified("/a%2fb%3Fc%23d e*") == "/a%2Fb%3Fc%23d%20e%2A"
  expect unified("/a?x=1%262&y=a+b%2B") == "/a?x=1%262&y=a%20b%2B"
  expect unified("/100%") == "/100%25" and unified("/%FF%0A") == "/%FF%0A"
}

test "dots and doubled slashes are resolved, but case and a final slash matter" {
  expect unified("//a/./b/%2E%2E//C/") == "/a/C/"
  expect unified("/a/b/..") == "/a/" and unified("/../..") == "/" and unified("/a") == "/a"
}

test "a fragment and tracking parameters are dropped" {
  expect unified("/a?utm_source=line&id=7&fbclid=x&print#top") == "/a?id=7&print"
  expect unified("/a?gclid=1") == "/a" and unified("/a?") == "/a"
}

test "a campaign's name in TIS-620 doesn't change how the path is read" {
  expect unified("/café?utm_campaign=%A2%E8%D2%C7") == "/café"
}

test "the limit on size is the same for every spelling" {
  expect unified("/a" + "%E0%B8%81".repeat(666)) == "/a" + "ก".repeat(666)
  expect unified("/ab" + "%A1".repeat(666)) is none
  expect unified("") is none and unified("a") is none
}

type Letter = Int where 0x01 <= it <= 0x3A  // from ก, as an offset in the Thai block
type Encoding = plain | utf8 | lowercase | twice | javascript | logged

fn encode(character: Char, encoding: Encoding) -> Text {
  text = "{character}"
  escaped = text.bytes.percent_encode(ascii_set(""))
  match encoding {
    :plain => text
    :utf8 => escaped
    :lowercase => escaped.lower_ascii()
    :twice => escaped.replace("%", "%25")
    :javascript => "%u{Int(character).hex(4)}"
    :logged => escaped.replace("%", `\x`)
  }
}

test "any name is one address, however each character is encoded" (name: List<(Char, Encoding)>) {
  // These separate the parts of an address, so escaping one makes another address.
  characters = name
    .filter(((character, _)) => character is not '/' | '?' | '#')
    .filter(((character, how)) => how != :javascript or Int(character) <= 0xFFFF)

  plain = characters.map(((character, _)) => "{character}").join("")
  encoded = characters.map(((character, how)) => encode(character, how)).join("")
  expect read("/{encoded}") == read("/{plain}")
}

test "any Thai name is one address in TIS-620 and in plain" (letters: List<Letter>) {
  plain = letters.map(letter => "{Char(u32(0x0E00 + letter))}").join("")
  encoded = letters.map(letter => "%{(0xA0 + letter).hex(2)}").join("")
  expect read("/%A2%E8%D2%C7/{encoded}") == read("/ข่าว/{plain}")
}

// TIS-620, from 0xA1 to 0xDA and then from 0xDF to 0xFB.
const tis620 = "กขฃคฅฆงจฉชซฌญฎฏฐฑฒณดตถทธนบปผฝพฟภมยรฤลฦวศษสหฬอฮฯ"
  + "ะ\u{E31}าำ\u{E34}\u{E35}\u{E36}\u{E37}\u{E38}\u{E39}\u{E3A}"
  + "฿เแโใไๅๆ\u{E47}\u{E48}\u{E49}\u{E4A}\u{E4B}\u{E4C}\u{E4D}\u{E4E}๏๐๑๒๓๔๕๖๗๘๙๚๛"

type ThaiByte = u8 where 0xA1 <= it <= 0xDA or 0xDF <= it <= 0xFB

fn in_plain(bytes: [u8]) -> Text {
  thai = tis620.char_list()
  bytes
    .map(byte => match byte {
      0xA1..=0xDA => "{thai[byte - 0xA1]}"
      0xDF..=0xFB => "{thai[byte - 0xA5]}"
      else => "{Char(byte)}"
    })
    .join("")
}

// Puts a name in each place that an address can have one, with nothing else that's Thai.
fn expect_one_address(name: [u8]) {
  encoded = name.percent_encode()
  expected = name.utf8() else in_plain(name)  // Bytes that are UTF-8 as well spell that text too.
  for place in ["/NAME", "/a/NAME/1.pdf", "/a?q=NAME", "/a?NAME=1", "/NAME/NAME?q=NAME"] {
    address = read(place.replace("NAME", expected)) else panic("an address")
    for spelled in [encoded, encoded.replace("%", "%25"), encoded.replace("%", `\x`)] {
      expect read(place.replace("NAME", spelled)) == address
    }
  }
}

type Symbol = thai(ThaiByte) | digit | dash
type Name = List<Symbol> where it.size <= 60

test "a name in TIS-620 needs no other to be read as Thai, unless it's UTF-8 too" (name: Name) {
  expect_one_address(name.map(symbol => match symbol {
    :thai(byte) => u8(byte)
    :digit => '1'
    :dash => '-'
  }))
}

test "so it is with every name of one or two Thai characters" {
  bytes = List.filled_by(256, n => u8(n)).filter(byte => ThaiByte.of(byte) is not none)
  expect bytes.size == tis620.char_count()
  for first in bytes {
    expect_one_address([first])
    for second in bytes { expect_one_address([first, second]) }
  }
}

fn in_tis620(text: Str) -> Text {
  text.char_list()
    .map(character => match tis620.char_list().find(character) {
      some(at) => "%{(if at < 58 { 0xA1 + at } else { 0xA5 + at }).hex(2)}"
      none => "{character}"
    })
    .join("")
}

fn expect_read_as_thai(name: Str) {
  for written in ["/{name}", "/a/{name}/1.pdf", "/a?q={name}"] {
    expect unified(written) == written and unified(in_tis620(written)) == written
  }
}

// Words and ministries' initials whose bytes in TIS-620 are valid UTF-8 as well.
const short_words =
  "แผน แบบ เขต แนบ เพจ เทพ โชค โขน แดง รถ ลด ลง ยก วง สด อบ หก ศธ สธ วธ รง อก สป รพ"

type FewWords = List<u8> where 1 <= it.size <= 4

test "a name of short Thai words is Thai, in TIS-620 too" (choices: FewWords) {
  all = short_words.words().list()
  var words = choices.map(choice => all[choice % all.size])
  words.dedup()
  expect_read_as_thai(words.join(each("", "-", "_", "1")) + each("", "2560", ".pdf"))
}

test "so is every syllable of that shape, unless its bytes are a Thai letter in UTF-8" {
  for last in 'ก'..='ฟ' {
    for first in "ยรลวศษสหฬอ".chars { expect_read_as_thai("{first}{last}") }

    for first in 'ก'..='ฟ' {
      for vowel in "เแโ".chars {
        if "{vowel}{first}" is not "เธ" | "เน" { expect_read_as_thai("{vowel}{first}{last}") }
      }
    }
  }
}

test "a word in another language keeps its letters" {
  word =
    each("café", "köln", "tiếng", "à-la-carte", "a–b", "中", "中文", "ລາວ", "जल", "дома", "β", "ม")
  expect unified(each("/{word}", "/{word.percent_encode()}")) == "/{word}"
}

// Returns whether a folder's bytes come to one name, alone and in an address that has to be
// TIS-620.
fn readings_meet(folder: [u8]) -> Bool {
  alone = read("/{folder.percent_encode()}/") else panic("an address")
  beside_thai = read("/{folder.percent_encode()}/?q=%A2") else panic("an address")
  (other_reading(alone.path) else alone.path)
    == (other_reading(beside_thai.path) else beside_thai.path)
}

test "a folder's two readings meet, for every character's bytes" {
  for code in 0x80..=0xFFFF {
    character = Char.of(u32(code)) else continue
    expect readings_meet("a {character}")
  }
}

test "a folder's two readings meet, for any bytes" (bytes: List<u8>) {
  expect readings_meet(bytes.first_items(100))
}

const awkward =
  `/ . % 25 2F 2e E0 %C3%B6 %A2 %FF %u 0E01 \ x ? & = + # utm_ ก o %u0E4D %u0E48 %u0E38 า %u0308`

test "a unified address reads back as itself" (choices: List<u8>) {
  pieces = awkward.words().list()
  written = "/" + choices.map(choice => pieces[choice % pieces.size]).join("")
  if read(written) is some(address) { expect read(address.text()) == address }
}

test "what's dropped from an address has no bearing on the rest" (choices: List<u8>) {
  pieces = awkward.words().list()
  dropped = "x" + choices.map(choice => pieces[choice % pieces.size]).join("").percent_encode()
  name = each("café", "ข่าว", "old%C3%B6", "%A2")
  written = each(
    "/{name}?q={name}&utm_campaign={dropped}",
    "/{name}?utm_{dropped}&q={name}",
    "/{dropped}/../{name}?q={name}",
    "/{name}?q={name}#{dropped}",
  )

  expect read(written) == read("/{name}?q={name}")
}

test "a path is tidy just if reading it changes nothing" (choices: List<u8>) {
  path = "/" + choices.map(choice => ["/", ".", "a"][choice % 3]).join("")
  if unified(path) is some(text) { expect is_tidy(path) == (text == path) }
}

test "a path never keeps a star, which a rule would take for its wildcard" (name: Text) {
  star = each("*", "%2A", "%252a", "%u002A", "ก*", "%A1*", "%FF*")
  if read("/{star}{name}") is some(address) { expect not address.path.has('*') }
}
