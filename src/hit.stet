// Turns a line of a web server's log into what it says about the site.
import json { Json }
import ./address { Address, any_query }
import ./links { Hosts, Link, Redirect }
import ./robots

pub type Status = Int where 100 <= it <= 599

// One request, as a web server posts it.
pub data Line is Json {
  url: Text,
  status: Status,
  method: Text = "GET",
  location: Text? = none,
  referrer: Text? = none,
  user_agent: Text? = none,
  time: Moment? = none,
}

pub type Answer = served | missing | moved(Link)

pub data Hit {
  address: Address,
  spelling: Text,  // the URL as it was posted, up to its query
  referrer: Link?,
  answer: Answer?,  // none if the response doesn't say whether the page is there
  protects: Bool,   // whether it's a GET or a HEAD that shows its path to be in use
  is_accepted_post: Bool,
  is_error: Bool,
  is_robot: Bool,
  time: Moment?,
}

pub fn Hit.is_failed_visit(self) -> Bool { @answer is some(:missing) and not @is_robot }

// A server whose clock is ahead mustn't keep its answer the latest for ever.
pub fn Hit.time_at(self, now: Moment) -> Moment { min(@time else now, now) }

// Returns none if the line can't be read, which is when:
// - its URL isn't one of this site's, or its path is too long;
// - it's a redirect of a GET or a HEAD, and has no location; or
// - its query is too long, or it's such a redirect whose location can't be read in full, unless the
//   line shows its path to be in use.
pub fn read(hosts: Hosts, line: Line) -> Hit? {
  claim if result is some(hit) {
    is_fetch = line.method == "GET" or line.method == "HEAD"
    succeeded = 200 <= line.status < 300
    is_used = hit.protects or hit.is_accepted_post
    has_its_address = if hosts.address(line.url) is some(whole) {
      hit.address == whole
    } else {
      is_used
        and hit.address.query == any_query
        and hosts.address(line.url.cut('?').0)?.path == hit.address.path
    }

    has_its_address
      and hit.time == line.time
      and (hit.answer is some(:served)) == (is_fetch and (succeeded or line.status == 304))
      and (hit.answer is some(:missing))
        == (is_fetch and (line.status == 404 or line.status == 410))
      and hit.is_accepted_post
        == (line.method == "POST" and (succeeded or line.status == 302 or line.status == 303))
  }

  // A path is protected by being served, by asking for a password, or by a temporary redirect that
  // isn't ignored or that changes the port.
  claim if result is some(hit) {
    is_temporary = line.status == 302 or line.status == 303 or line.status == 307
    hit.protects
      == ((line.method == "GET" or line.method == "HEAD")
        and (hit.answer is some(:served)
          or line.status == 401
          or (is_temporary
            and line.redirect(hosts) is some(it)
            and (it.leads_on() or it.changes_port()))))
  }

  // A link's redirect is taken for one, unless it leads to its own address. One that can't be read
  // in full is only accepted for the path that it protects.
  claim if result is some(hit) {
    is_redirect = (line.method == "GET" or line.method == "HEAD")
      and (301 <= line.status <= 303 or line.status == 307 or line.status == 308)

    if is_redirect {
      if hosts.address(line.url) is not none and line.redirect(hosts)?.target() is some(target) {
        hit.answer == some(Answer.moved(target)) or target == Link.here(hit.address)
      } else {
        hit.protects and hit.answer is none
      }
    } else {
      hit.answer is not some(:moved(_))
    }
  }

  // Only a link's redirect needs more than its own address, so nothing in use is passed over.
  claim if hosts.address(line.url) is not none and result is none {
    line.method != "POST" and 300 < line.status < 400 and line.status != 304
  }

  // Nor is a path in use passed over because of its query.
  claim if hosts.address(line.url.cut('?').0) is not none and result is none {
    is_temporary = line.status == 302 or line.status == 303 or line.status == 307
    works = (line.method == "GET" or line.method == "HEAD")
      and (200 <= line.status < 300
        or line.status == 304
        or line.status == 401
        or (is_temporary
          and line.redirect(hosts) is some(it)
          and (it.leads_on() or it.changes_port())))

    is_posted_to = line.method == "POST"
      and (200 <= line.status < 300 or line.status == 302 or line.status == 303)

    not works and not is_posted_to
  }

  spelling = line.url.cut('?').0
  whole_address = hosts.address(line.url)
  meaning = try meaning_of(hosts, line, whole_address)
  page = whole_address else {
    // The query may be too long to keep, but it's the path that has to be protected.
    if not (meaning.protects or meaning.is_accepted_post) { return none }
    Address { path: (try hosts.address(spelling)).path, query: any_query }
  }

  Hit {
    address: page,
    spelling,
    referrer: if line.referrer is some(written) { hosts.link(written) } else { none },
    answer: meaning.answer,
    protects: meaning.protects,
    is_accepted_post: meaning.is_accepted_post,
    is_error: line.status >= 400,
    is_robot: robots.is_robot(line.method, page.path, line.user_agent),
    time: line.time,
  }
}

// The part of a Hit that comes from the response.
data Meaning { answer: Answer? = none, protects: Bool = false, is_accepted_post: Bool = false }

// `page` is none if the line's URL couldn't be read in full.
fn meaning_of(hosts: Hosts, line: Line, page: Address?) -> Meaning? {
  match line.method {
    "GET" | "HEAD" => match line.status {
      200..=299 | 304 => Meaning { answer: :served, protects: true }
      301 | 308 => meaning_of_redirect(try line.redirect(hosts), page, is_temporary: false)
      302 | 303 | 307 => meaning_of_redirect(try line.redirect(hosts), page, is_temporary: true)
      401 => Meaning { protects: true }
      404 | 410 => Meaning { answer: :missing }
      else => Meaning {}
    }

    // A form's response says nothing about where a link to the same address leads.
    "POST" => Meaning { is_accepted_post: line.status is 200..=299 | 302 | 303 }
    else => Meaning {}
  }
}

fn meaning_of_redirect(redirect: Redirect, page: Address?, is_temporary: Bool) -> Meaning? {
  protects = is_temporary and (redirect.leads_on() or redirect.changes_port())
  if page is some(source) and redirect.target() is some(target) {
    is_ignored = target == :here(source) and not redirect.leads_on()
    return Meaning { answer: if is_ignored { none } else { :moved(target) }, protects }
  }

  // Without both of its ends, a redirect is only of use for the path that it protects.
  if protects { Meaning { protects } } else { none }
}

// Returns none if the line has no location, which a log may write as a blank or a dash.
fn Line.redirect(self, hosts: Hosts) -> Redirect? {
  location = try @location
  if location.trim() is "" | "-" { none } else { hosts.redirect(@url, location) }
}
