// Lets tests write rules as the webmaster sees them.
import ./rule { Pattern, Rule }

fn pattern(written: Str) -> Pattern {
  (folder, ending) = written.cut('*')
  Pattern { folder, ending: ending else panic("a pattern has a star") }
}

// Reads a rule such as "/old/*.asp /new/*.php".
pub fn rule_of(written: Str) -> Rule {
  [from, to] = written.words().list() else panic("a rule has two patterns")
  Rule { from: pattern(from), to: pattern(to) }
}

pub fn text_of(rule: Rule) -> Text { "{rule.from.text()} {rule.to.text()}" }
