// Works out which exceptions a rule needs, without going through every path that they cover.
import ./address
import ./rule { Exception }

// Returns an exception for each of the `working` paths that a rule fits, or none if that takes more
// than `max_count`. `rescuable` has the paths that the rule could rescue, each in its other reading
// if it has one. Both lists are sorted.
pub fn needed(working: [Str], rescuable: [Str], max_count: Int) -> List<Exception>? {
  require not rescuable.is_empty()

  claim if result is some(except) { except.is_empty() or except.size <= max_count }

  var except = List<Exception>(), at = 0
  while at < working.size {
    if except.size >= max_count { return none }
    exception = try shield(working[at], rescuable)
    at += working[at..].partition_point(path => exception.covers(path))
    except.push(exception)
  }

  except
}

// Returns the outermost folder that holds the path and nothing rescuable, or else the path itself.
// That's never the rule's own folder, which holds all that's rescuable. Returns none if the path is
// rescuable in its other reading, as no exception could then tell the two apart.
fn shield(path: Str, rescuable: [Str]) -> Exception? {
  reading = address.other_reading(path) else path

  // In a sorted list, a path has the most in common with one of its two neighbors.
  at = rescuable.partition_point(other => other < reading)
  if rescuable.get(at) == reading[..] { return none }
  var shared_folders = rescuable[max(at - 1, 0)..min(at + 1, rescuable.size)]
      .map(other => other.bytes.common_prefix(reading).count(byte => byte == '/'))
      .max()
    else panic("something is rescuable")

  for end, byte in path.bytes {
    if byte != '/' { continue }
    if shared_folders == 0 { return :folder(path[..end + 1]) }
    shared_folders -= 1
  }

  :path(path)
}
