// Turns a line of a web server's log into what it says about the site.
import json { Json }
import ./address { Address, any_query }
import ./links { Hosts, Link }
import ./robots

pub type Status = Int where 100 <= it <= 599

// One request, as a web server posts it.
pub data Line is Json {
  url: Text,
  status: Status,
  method: Text = "GET",
  location: Text? = none,
  referrer: Text? = none,
  user_agent: Text? = none,
  time: Moment? = none,
}

pub type Answer = served | missing | moved(Link)

pub data Hit {
  address: Address,
  spelling: Text,  // the URL as it was posted, up to its query
  referrer: Link?,
  answer: Answer?,  // none if the response doesn't say whether the page is there
  protects: Bool,   // whether it's a GET or a HEAD that shows its path to be in use
  is_accepted_post: Bool,
  is_error: Bool,
  is_robot: Bool,
  time: Moment?,
}

pub fn Hit.is_failed_visit(self) -> Bool { @answer is some(:missing) and not @is_robot }

// A server whose clock is ahead mustn't keep its answer the latest for ever.
pub fn Hit.time_at(self, now: Moment) -> Moment { min(@time else now, now) }

// Returns none if the line isn't about this site, or is a redirect that doesn't say where to.
pub fn read(hosts: Hosts, line: Line) -> Hit? {
  claim if result is some(hit) {
    is_fetch = line.method == "GET" or line.method == "HEAD"
    succeeded = 200 <= line.status < 300
    is_used = hit.protects or hit.is_accepted_post
    has_its_address = if hosts.address(line.url) is some(whole) {
      hit.address == whole
    } else {
      is_used
        and hit.address.query == any_query
        and hosts.address(line.url.cut('?').0)?.path == hit.address.path
    }

    has_its_address
      and hit.time == line.time
      and (hit.answer is some(:served)) == (is_fetch and (succeeded or line.status == 304))
      and (hit.answer is some(:missing))
        == (is_fetch and (line.status == 404 or line.status == 410))
      and hit.is_accepted_post
        == (line.method == "POST" and (succeeded or line.status == 302 or line.status == 303))
  }

  // A path is protected by being served, by asking for a password, or by a temporary redirect that
  // isn't ignored or that changes the port.
  claim if result is some(hit) {
    is_temporary = line.status == 302 or line.status == 303 or line.status == 307
    hit.protects
      == ((line.method == "GET" or line.method == "HEAD")
        and (hit.answer is some(:served)
          or line.status == 401
          or (is_temporary and (leads_on(hosts, line) or changes_port(line)))))
  }

  // A link's redirect is taken for one, unless it leads to its own address. One that can't be read
  // in full is only accepted for the path that it protects.
  claim if result is some(hit) {
    is_redirect = (line.method == "GET" or line.method == "HEAD")
      and (301 <= line.status <= 303 or line.status == 307 or line.status == 308)

    if is_redirect {
      if hosts.address(line.url) is not none and target_of(hosts, line) is some(target) {
        hit.answer == some(Answer.moved(target)) or target == Link.here(hit.address)
      } else {
        hit.protects and hit.answer is none
      }
    } else {
      hit.answer is not some(:moved(_))
    }
  }

  // Only a link's redirect needs more than its own address, so nothing in use is passed over.
  claim if hosts.address(line.url) is not none and result is none {
    line.method != "POST" and 300 < line.status < 400 and line.status != 304
  }

  // Nor is a path in use passed over because of its query.
  claim if hosts.address(line.url.cut('?').0) is not none and result is none {
    is_temporary = line.status == 302 or line.status == 303 or line.status == 307
    works = (line.method == "GET" or line.method == "HEAD")
      and (200 <= line.status < 300
        or line.status == 304
        or line.status == 401
        or (is_temporary and (leads_on(hosts, line) or changes_port(line))))

    is_posted_to = line.method == "POST"
      and (200 <= line.status < 300 or line.status == 302 or line.status == 303)

    not works and not is_posted_to
  }

  protects = line.method is "GET" | "HEAD" and match line.status {
    200..=299 | 304 | 401 => true
    302 | 303 | 307 => leads_on(hosts, line) or changes_port(line)
    else => false
  }

  is_accepted_post = line.method == "POST" and line.status is 200..=299 | 302 | 303
  spelling = line.url.cut('?').0
  whole_address = hosts.address(line.url)
  page = whole_address else {
    // The query may be too long to keep, but it's the path that has to be protected.
    if not (protects or is_accepted_post) { return none }
    Address { path: (try hosts.address(spelling)).path, query: any_query }
  }

  // A form's response says nothing about where a link to the same address leads.
  answer: Answer? = match line.status {
    _ if line.method is not "GET" | "HEAD" => none
    200..=299 | 304 => :served
    404 | 410 => :missing
    301 | 302 | 303 | 307 | 308 => match target_of(hosts, line) {
      some(target) if whole_address is not none => {
        if target == :here(page) and not leads_on(hosts, line) { none } else { :moved(target) }
      }
      _ if protects => none
      else => return none
    }
    else => none
  }

  Hit {
    address: page,
    spelling,
    referrer: if line.referrer is some(written) { hosts.link(written) } else { none },
    answer,
    protects,
    is_accepted_post,
    is_error: line.status >= 400,
    is_robot: robots.is_robot(line.method, page.path, line.user_agent),
    time: line.time,
  }
}

fn Line.given_location(self) -> Str? {
  location = try @location
  if location.trim() is "" | "-" { none } else { location }
}

fn target_of(hosts: Hosts, line: Line) -> Link? {
  hosts.link(try links.resolve(line.url, try line.given_location()))
}

// Returns whether a redirect says where it leads, and changes more than the scheme, the host name,
// the port or the spelling.
fn leads_on(hosts: Hosts, line: Line) -> Bool {
  location = line.given_location() else return false
  whole = links.resolve(line.url, location) else return true
  not hosts.is_same_address(line.url, whole) or links.is_same_url(line.url, location)
}

fn changes_port(line: Line) -> Bool {
  links.changes_port(line.url, line.given_location() else return false)
}
