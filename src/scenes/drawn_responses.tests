// Draws the responses of two listed pages, and compares the reports with each other.
import server/scenarios
import ../hit { Line, Status }
import ../log_lines { missing, moved, user_agent_of }
import ../main { with_server }
import ./calls { post, put_pages, webmaster }

with scenarios

table Target     | url: Str {
  english        | "/new/a.php?id=1"
  thai           | "/new/ข.php"
  thai_in_tis620 | "/new/%A2.php"
}

table Result | status: Status {
  ok         | 200
  missing    | 404
  gone       | 410
  broken     | 500
}

data Logged { target: Target, result: Result, is_post: Bool, is_robot: Bool, is_late: Bool }
type ShortLog = List<Logged> where it.size <= 12

fn Logged.line(self) -> Line {
  Line {
    url: @target.url,
    status: @result.status,
    method: if @is_post { "POST" } else { "GET" },
    user_agent: user_agent_of(@is_robot),
    time: if @is_late { Clock.now() - 1h } else { none },
  }
}

fn is_shown_as_listed(page: Str) -> Bool {
  reply = webmaster().get("/failures")
  List.filled_by(reply.int_at("total"), i => "failures.{i}").any(at => {
    reply.text_at("{at}.address") == page and reply.text_at("{at}.now") == "listed"
  })
}

test "a listed page counts as live unless /failures shows it failing" (log: ShortLog) {
  (english, thai) = (Target.english.url, Target.thai.url)
  with_server(() => {
    _ = put_pages([english, thai])
    _ = post([missing("/old/a.php?id=1"), missing("/old/ข.php"), missing("/old/ข.php")])
    _ = post([moved("/x", "/y"), moved("/y", thai)])
    for entry in log {
      _ = post([entry.line()])
      (english_works, thai_works) = (not is_shown_as_listed(english), not is_shown_as_listed(thai))
      expect webmaster().get("/proposals").int_at("rescued_visits")
        == Int(english_works) + 2 * Int(thai_works)

      expect webmaster().get("/redirects").text_at("chains.0.ends")
        == if thai_works { "live" } else { "dead" }
    }
  })
}
