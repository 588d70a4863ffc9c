// Turns a line of a web server's log into what it says about the site.
import json { Json }
import ./address { Address, any_query }
import ./links { Hosts, Link }
import ./robots

pub type Status = Int where 100 <= it <= 599

// One request, as a web server posts it.
pub data Line is Json {
  url: Text,
  status: Status,
  method: Text = "GET",
  location: Text? = none,
  referrer: Text? = none,
  user_agent: Text? = none,
  time: Moment? = none,
}

pub type Answer = served | missing | moved(Link)

pub data Hit {
  address: Address,
  spelling: Text,  // the URL as it was posted, up to its query
  referrer: Link?,
  answer: Answer?,  // none if the response doesn't say whether the page is there
  is_accepted_post: Bool,
  is_error: Bool,
  is_robot: Bool,
  time: Moment?,
}

pub fn Hit.is_failed_visit(self) -> Bool { @answer is some(:missing) and not @is_robot }

// Returns none if the line isn't about this site, or is a redirect that doesn't say where to.
pub fn read(hosts: Hosts, line: Line) -> Hit? {
  claim if result is some(hit) {
    is_fetch = line.method == "GET" or line.method == "HEAD"
    succeeded = 200 <= line.status < 300
    is_used = hit.answer is some(:served) or hit.is_accepted_post
    has_its_address = if hosts.address(line.url) is some(whole) {
      hit.address == whole
    } else {
      is_used
        and hit.address.query == any_query
        and hosts.address(line.url.cut('?').0)?.path == hit.address.path
    }

    has_its_address
      and hit.time == line.time
      and (hit.answer is some(:served)) == (is_fetch and (succeeded or line.status == 304))
      and (hit.answer is some(:missing))
        == (is_fetch and (line.status == 404 or line.status == 410))
      and hit.is_accepted_post
        == (line.method == "POST" and (succeeded or line.status == 302 or line.status == 303))
  }

  // A link's redirect is taken for one, unless it leads to its own address.
  claim if result is some(hit) {
    is_redirect = (line.method == "GET" or line.method == "HEAD")
      and (301 <= line.status <= 303 or line.status == 307 or line.status == 308)

    if is_redirect {
      line.location is some(location)
        and links.resolve(line.url, location) is some(whole)
        and hosts.link(whole) is some(target)
        and (hit.answer == some(Answer.moved(target)) or target == Link.here(hit.address))
    } else {
      hit.answer is not some(:moved(_))
    }
  }

  // Only a link's redirect needs more than its own address, so nothing in use is passed over.
  claim if hosts.address(line.url) is not none and result is none {
    line.method != "POST" and 300 < line.status < 400 and line.status != 304
  }

  // Nor is a path in use passed over because of its query.
  claim if hosts.address(line.url.cut('?').0) is not none and result is none {
    is_served = (line.method == "GET" or line.method == "HEAD")
      and (200 <= line.status < 300 or line.status == 304)

    is_posted_to = line.method == "POST"
      and (200 <= line.status < 300 or line.status == 302 or line.status == 303)

    not is_served and not is_posted_to
  }

  is_served = line.method is "GET" | "HEAD" and line.status is 200..=299 | 304
  is_accepted_post = line.method == "POST" and line.status is 200..=299 | 302 | 303
  spelling = line.url.cut('?').0
  page = hosts.address(line.url) else {
    // The query may be too long to keep, but it's the path that has to be protected.
    if not (is_served or is_accepted_post) { return none }
    Address { path: (try hosts.address(spelling)).path, query: any_query }
  }

  // A form's response says nothing about where a link to the same address leads.
  answer: Answer? = match line.status {
    _ if is_served => :served
    _ if line.method is not "GET" | "HEAD" => none
    404 | 410 => :missing
    301 | 302 | 303 | 307 | 308 => {
      location = try line.location
      if location.trim() is "" | "-" { return none }
      target = try hosts.link(try links.resolve(line.url, location))
      is_respelling = target == :here(page) and not links.is_same_url(line.url, location)
      if is_respelling { none } else { :moved(target) }
    }
    else => none
  }

  Hit {
    address: page,
    spelling,
    referrer: if line.referrer is some(written) { hosts.link(written) } else { none },
    answer,
    is_accepted_post,
    is_error: line.status >= 400,
    is_robot: robots.is_robot(line.method, page.path, line.user_agent),
    time: line.time,
  }
}
