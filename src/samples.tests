// Lets tests write rules and sites as the webmaster sees them.
import ./address { Address }
import ./links { Link }
import ./rule { Exception, Pattern, Rule }
import ./site { DeadAddress, Site }

fn pattern(written: Str) -> Pattern {
  (folder, ending) = written.cut('*')
  Pattern { folder, ending: ending else panic("a pattern has a star") }
}

fn exception(written: Str) -> Exception {
  :folder(written.strip_suffix("*") else return :path(written))
}

// Reads a rule such as "/old/*.asp /new/*.php", which may go on with its exceptions.
pub fn rule_of(written: Str) -> Rule {
  words = written.words().list()
  [from, to, ..] = words else panic("a rule has two patterns")
  Rule { from: pattern(from), to: pattern(to), except: words[2..].map(exception) }
}

pub fn text_of(rule: Rule) -> Text {
  ([rule.from.text(), rule.to.text()] + rule.except.map(it => it.text())).join(" ")
}

fn page(written: Str) -> Address { address.read(written) else panic("a sample is an address") }

pub fn site_of(
  live: [Str],
  dead: [(Str, Size)],
  existing: [(Str, Str)] = [],
  failing: [Str] = [],
) -> Site {
  listed = Set.of(live.map(page) + failing.map(page))
  in_use = Set.of(listed.map(it => it.path))
  Site {
    listed,
    live: Set.of(live.map(page)),
    other_readings: Set.of(in_use.filter_map(path => address.other_reading(path))),
    in_use,
    failing: Set.of(failing.map(page)),
    dead: dead.map(((written, visits)) => DeadAddress { address: page(written), visits }),
    redirects: Map.of(existing, ((from, to)) => (page(from), Link.here(page(to)))),
    doubtful: Set(),
  }
}
