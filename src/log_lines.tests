// Lets tests write the lines of a web server's log.
import ./hit { Line, Status }
import ./model { Outcome }

pub fn served(url: Str) -> Line { Line { url, status: 200 } }

pub fn missing(url: Str) -> Line { Line { url, status: 404 } }

pub fn moved(url: Str, location: Str) -> Line { Line { url, status: 301, location } }

pub fn posted(url: Str, status: Status) -> Line { Line { url, status, method: "POST" } }

pub fn ago(age: Duration, line: Line) -> Line { Line { ..line, time: Clock.now() - age } }

pub fn user_agent_of(is_robot: Bool) -> Str {
  if is_robot { "Googlebot/2.1" } else { "Mozilla/5.0" }
}

// Returns the line that's logged for one of the model's outcomes. A form that's accepted answers
// with `form_status`.
pub fn line_for(url: Str, outcome: Outcome, form_status: Status = 200) -> Line {
  match outcome {
    :served => served(url)
    :missing => missing(url)
    :moved(location, false) => moved(url, location)
    :moved(location, true) => Line { url, status: 302, location }
    :asks_for_password => Line { url, status: 401 }
    :broken => Line { url, status: 500 }
    :form_accepted => posted(url, form_status)
    :form_missing => posted(url, 404)
  }
}
