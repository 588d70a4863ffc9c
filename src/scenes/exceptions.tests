// GET /proposals with `exceptions`.
import server/scenarios
import ../hit { Line }
import ../log_lines { missing, moved, posted, served }
import ../main { with_server }
import ./calls { post, proposed, put_pages, webmaster }
import ./examples { plans_in_tis620 }

with scenarios

test "from 0 to 50 exceptions may be asked for" {
  with_server(() => {
    for (count, status) in [("0", 200), ("50", 200), ("51", 400), ("-1", 400), ("x", 400)] {
      expect webmaster().get("/proposals?exceptions={count}").status() == status
    }
  })
}

test "a rule excepts a form and a subfolder, and less of that once it holds something to rescue" {
  with_server(() => {
    (law, search) = ("/law/*.asp /new/*.php", "(/law/search.asp 1 in_use)")
    _ = put_pages(["/new/a.php", "/new/b.php", "/new/c.php", "/new/admin/d.php"])
    _ = post(List.filled(3, missing("/law/a.asp")) + [posted("/law/search.asp", 200)])
    expect proposed(exceptions: 1).is_empty()

    _ = post([missing("/law/b.asp")])
    expect proposed(exceptions: 1) == ["{law} 4 2 {search}"]
    expect proposed(exceptions: 0).is_empty() and proposed().is_empty()

    _ = post([
      missing("/law/c.asp"),
      served("/law/admin/x.asp"),
      served("/law/admin/logo.png"),
      Line { url: "/law/admin/users/y.asp", status: 401 },
    ])

    expect proposed(exceptions: 2) == ["{law} 5 3 (/law/admin/* 2 in_use) {search}"]
    expect proposed(exceptions: 1).is_empty()

    _ = post([missing("/law/admin/d.asp")])
    expect proposed(exceptions: 3)
      == ["{law} 6 4 (/law/admin/users/* 1 in_use) (/law/admin/x.asp 1 in_use) {search}"]

    expect proposed(exceptions: 2).is_empty()
  })
}

test "pages that moved into a subfolder get a rule that excepts it" {
  with_server(() => {
    _ = put_pages(["/", "/th/about.html", "/th/contact.html", "/th/map.pdf"])
    _ = post([missing("/about.html"), missing("/contact.html"), missing("/map.pdf")])
    expect proposed(exceptions: 2) == ["/* /th/* 3 3 (/ 1 listed) (/th/* 3 listed)"]
    expect proposed(exceptions: 1) == ["/*.html /th/*.html 2 2 (/th/* 2 listed)"]
  })
}

test "of two rules that rescue as much, the one with fewer exceptions wins" {
  with_server(() => {
    _ = put_pages(["/new/a.html", "/new/b.html"])
    _ = post([missing("/old/a.html"), missing("/old/b.html"), served("/old/report.pdf")])
    expect proposed(exceptions: 5) == ["/old/*.html /new/*.html 2 2"]
  })
}

test "an exception holds for every query and spelling, while its path is in use" {
  (days_ago, rest) = each((0, "2 2 (/ข่าว/ค้นหา.asp 1 in_use)"), (8, "3 3"))
  with_server(() => {
    _ = put_pages(["/news/1.php", "/news/2.php", "/news/ค้นหา.php?q=9"])
    _ = post([missing("/ข่าว/1.asp"), missing("/ข่าว/2.asp"), missing("/ข่าว/ค้นหา.asp?q=9")])
    search = served("/%A2%E8%D2%C7/%A4%E9%B9%CB%D2.asp?q=1")
    _ = post([Line { ..search, time: Clock.now() - days_ago * 24h }])
    expect webmaster().get("/proposals?exceptions=1").int_at("dead_visits") == 3
    expect proposed(exceptions: 1) == ["/ข่าว/*.asp /news/*.php {rest}"]
  })
}

test "an exception isn't made just to break a loop, but one that's needed may" {
  with_server(() => {
    _ = put_pages(["/new/a.html", "/new/b.html"])
    _ = post([missing("/old/a.html"), missing("/old/b.html"), moved("/new/c.html", "/old/c.html")])
    expect proposed(exceptions: 5).is_empty()

    _ = post([served("/old/c.html")])
    expect proposed(exceptions: 5) == ["/old/* /new/* 2 2 (/old/c.html 1 in_use)"]
  })
}

test "a path counts once, whatever its queries and readings" {
  with_server(() => {
    _ = put_pages(["/new/a.php", "/new/b.php", "/new/c.php", "/law/x/รถ.asp?q=1", "/law/y/z.pdf"])
    _ = post([missing("/law/a.asp"), missing("/law/b.asp"), missing("/law/c.asp")])
    _ = post([served("/law/x/รถ.asp?q=2"), served("/law/x/a.asp"), served("/law/แผน.asp")])
    expect proposed(exceptions: 2)
      == ["/law/*.asp /new/*.php 3 3 (/law/x/* 2 listed) (/law/แผน.asp 1 in_use)"]
  })
}

test "an exception doesn't take a folder from its rule by way of the folder's other reading" {
  with_server(() => {
    folder = "old{plans_in_tis620}"
    _ = put_pages(["/new/1.php", "/new/2.php", "/new/{folder}/3.php"])
    _ = post([missing("/a/1.asp"), missing("/a/2.asp"), missing("/a/{folder}/3.asp")])
    _ = post([served("/a/{folder}/%A2%E8%D2%C7.asp")])
    expect proposed(exceptions: 1) == ["/a/*.asp /new/*.php 3 3 (/a/oldแผน/ข่าว.asp 1 in_use)"]
  })
}

test "a space stays escaped in an exception" {
  with_server(() => {
    _ = put_pages(["/new/a.php", "/new/b.php", "/law/my form.asp"])
    _ = post([missing("/law/a.asp"), missing("/law/b.asp")])
    expect proposed().is_empty()
    expect proposed(exceptions: 1) == ["/law/*.asp /new/*.php 2 2 (/law/my%20form.asp 1 listed)"]
  })
}
