// Which responses keep the rules from capturing a path, and for how long.
import server/scenarios { kill, start, wait }
import ../hit { Line, Status }
import ../log_lines { missing, posted, served }
import ../main { with_server }
import ./calls { dead_visits, post, proposed, put_pages, webmaster }
import ./examples { only_html, plans_in_tis620, whole_folder }

with scenarios

test "a picture that's still served isn't captured, until a week has passed without it" {
  with_server(() => {
    _ = put_pages(["/new/a.html"])
    _ = post([missing("/old/a.html"), served("/old/logo.png")])
    expect webmaster().get("/proposals").text_at("rules.0.from") == "/old/*.html"
    wait(169h)
    expect webmaster().get("/proposals").text_at("rules.0.from") == "/old/*"
  })
}

const download_in_utf8 = "/old/%E0%B8%82%E0%B9%88%E0%B8%B2%E0%B8%A7.pdf"
const download_in_tis620 = "/old/%A2%E8%D2%C7.pdf"

test "a download that was served isn't captured, though it then fails in another spelling" {
  with_server(() => {
    _ = put_pages(["/new/a.html"])
    _ = post([missing("/old/a.html"), served(download_in_utf8), missing(download_in_tis620)])

    expect proposed() == [only_html] and dead_visits() == 2
    kill()
    start([])
    expect proposed() == [only_html] and dead_visits() == 2
  })
}

test "a log that arrives late protects a download for a week from when it was served" {
  (days_ago, rule) = each((6, only_html), (8, whole_folder))
  with_server(() => {
    _ = put_pages(["/new/a.html"])
    _ = post([missing("/old/a.html"), missing(download_in_tis620)])
    _ = post([Line { url: download_in_utf8, status: 200, time: Clock.now() - days_ago * 24h }])
    expect proposed() == [rule] and dead_visits() == 2
  })
}

test "a download that was served isn't captured, though the next visitor is sent to sign in" {
  with_server(() => {
    _ = put_pages(["/new/a.html"])
    _ = post([
      missing("/old/a.html"),
      served("/old/report.pdf"),
      Line { url: "/old/report.pdf", status: 302, location: "/login" },
    ])

    expect proposed() == [only_html]
  })
}

test "a report that was served isn't captured, though its query is too long to keep" {
  with_server(() => {
    _ = put_pages(["/new/a.html"])
    report = Line { url: "/old/report.aspx?state={"x".repeat(2_000)}", status: 200 }
    _ = post([missing("/old/a.html"), report])
    expect proposed() == [only_html]
  })
}

const by_redirect = Line { url: "/old/download.php?id=7", status: 302, location: "/files/7.pdf" }

test "a download that works by redirecting, or asks for a password, isn't captured for a week" {
  (line, rule) = each(
    (by_redirect, only_html),
    (Line { ..by_redirect, status: 303 }, only_html),
    (Line { ..by_redirect, status: 307 }, only_html),
    (Line { ..by_redirect, status: 401, location: none }, only_html),
    (Line { ..by_redirect, status: 301 }, whole_folder),
    (Line { ..by_redirect, status: 308 }, whole_folder),
    (Line { ..by_redirect, status: 403 }, whole_folder),
    (Line { ..by_redirect, time: Clock.now() - 8 * 24h }, whole_folder),
  )

  with_server(() => {
    _ = put_pages(["/new/a.html"])
    _ = post([missing("/old/a.html"), line])
    expect proposed() == [rule]
    wait(169h)
    expect proposed() == [whole_folder]
  })
}

test "a temporary redirect to HTTPS protects nothing" {
  with_server(() => {
    _ = put_pages(["/new/a.html"])
    location = "https://moc.go.th/old/a.html"
    _ = post([Line { url: "http://moc.go.th/old/a.html", status: 302, location }])
    _ = post([missing("/old/a.html")])
    expect proposed() == [whole_folder]
  })
}

test "a page that hands its visitors to another port isn't captured for a week" {
  (status, from, to, protects) = each<(Status, Str, Str, Bool)>(
    (302, "https://moc.go.th", "https://moc.go.th:8443", true),
    (302, "", "https://moc.go.th:8443", true),
    (307, "https://moc.go.th:8443", "https://moc.go.th", true),
    (301, "https://moc.go.th", "https://moc.go.th:8443", false),
    (302, "http://moc.go.th", "https://moc.go.th:443", false),
    (302, "http://moc.go.th:8443", "https://moc.go.th:8443", false),
  )

  with_server(() => {
    _ = put_pages(["/new/a.php"])
    pay = Line { url: "{from}/old/pay.php", status, location: "{to}/old/pay.php" }
    _ = post([missing("/old/a.php"), pay])
    expect proposed() == if protects { [] } else { [whole_folder] }
    expect webmaster().get("/redirects").json_at("loops") == "[]"
    wait(169h)
    expect proposed() == [whole_folder]
  })
}

test "a form that works isn't captured, until a week has passed without it" {
  form = Line { ..posted("/old/send.php?form=2", each(200, 302, 303)), location: "/thanks" }
  with_server(() => {
    _ = put_pages(["/new/a.html"])
    _ = post([missing("/old/a.html"), form])
    expect proposed() == [only_html]
    kill()
    start([])
    expect proposed() == [only_html]
    wait(169h)
    expect proposed() == [whole_folder]
  })
}

test "a form that works is still dead to those who follow a link to it" {
  with_server(() => {
    _ = put_pages(["/new/a.html"])
    form = "/old/send.php?form=2"
    _ = post([missing("/old/a.html"), missing(form), posted(form, 200)])
    expect proposed() == [only_html] and dead_visits() == 2
    reply = webmaster().get("/failures")
    expect reply.text_at("failures.1.address") == form and reply.text_at("failures.1.now") == "dead"
  })
}

test "a form that fails protects nothing, and nor does another method" {
  with_server(() => {
    _ = put_pages(["/new/a.html"])
    _ = post([
      missing("/old/a.html"),
      posted("/old/x.php", 404),
      posted("/old/y.php", 500),
      Line { url: "/old/z.php", status: 200, method: "OPTIONS" },
    ])

    expect proposed() == [whole_folder]
  })
}

test "a folder in use isn't captured because its bytes were read in the other code" {
  (dead_name, used_name) = each(("1", "%A2%E8%D2%C7"), ("%A2%E8%D2%C7", "1"))
  is_listed = each(true, false)
  with_server(() => {
    download = "/old{plans_in_tis620}/{used_name}.pdf"
    live: List<Text> = ["/new/{dead_name}.html"]
    _ = put_pages(if is_listed { live + [download] } else { live })
    _ = post([missing("/old{plans_in_tis620}/{dead_name}.html")])
    if not is_listed { _ = post([served(download)]) }

    folder = if dead_name == "1" { "\u{1F39}" } else { "แผน" }
    expect proposed() == ["/old{folder}/*.html /new/*.html 1 1"]
  })
}
