// GET /failures.
import server/scenarios
import ../hit { Line }
import ../log_lines { missing, moved, served }
import ../main { with_server }
import ./calls { failed, post, put_pages, webmaster }

with scenarios

test "an address's spellings are counted together, with the pages that link to it" {
  with_server(() => {
    _ = post([
      missing("/a"),
      Line { ..missing("/%A2%E8%D2%C7"), referrer: "https://www.moc.go.th/%A2" },
      Line { ..missing("/%A2%E8%D2%C7?fbclid=1"), referrer: "https://moc.go.th/ข" },
      Line { ..missing("/ข่าว"), referrer: "https://www.google.com/search?q=private" },
      Line { ..missing("/%E0%B8%82%E0%B9%88%E0%B8%B2%E0%B8%A7"), referrer: "-" },
      Line { ..missing("/ข่าว"), referrer: "https://spam.example/", user_agent: "AhrefsBot" },
    ])

    reply = webmaster().get("/failures")
    expect reply.int_at("total") == 2 and reply.text_at("failures.0.address") == "/ข่าว"
    expect reply.int_at("failures.0.visits") == 4 and reply.int_at("failures.0.spellings.size") == 3
    expect reply.json_at("failures.0.spellings.0") == `{"text":"/%A2%E8%D2%C7","visits":2}`
    expect reply.json_at("failures.0.referrers")
      == `[{"text":"/ข","visits":2},{"text":"https://www.google.com/search","visits":1}]`

    expect webmaster().get("/failures?offset=1&limit=1").text_at("failures.0.address") == "/a"
    expect webmaster().get("/failures?offset=3").json_at("failures") == "[]"
  })
}

test "each failure says how its address stands now" {
  with_server(() => {
    _ = put_pages(["/b"])
    _ = post([missing("/a"), missing("/b"), missing("/c"), missing("/d")])
    _ = post([served("/c"), moved("/d", "/b")])
    reply = webmaster().get("/failures")
    expect List.filled_by(4, i => reply.text_at("failures.{i}.now"))
      == ["dead", "listed", "served", "redirected"]
  })
}

test "another site's referrer is shown with its port, unless that's a usual one" {
  with_server(() => {
    written = ["http://intra.go.th:8080/x?k=1", "http://intra.go.th/x", "http://intra.go.th:80/x"]
    _ = post(written.map(referrer => Line { ..missing("/a"), referrer }))
    expect webmaster().get("/failures").json_at("failures.0.referrers")
      == `[{"text":"http://intra.go.th/x","visits":2},`
        + `{"text":"http://intra.go.th:8080/x","visits":1}]`
  })
}

test "only an address's five commonest referrers are shown" {
  with_server(() => {
    for n in 1..=6 {
      _ = post(List.filled(n, Line { ..missing("/a"), referrer: "https://example.com/{n}" }))
    }

    shown = [6, 5, 4, 3, 2].map(n => "\{\"text\":\"https://example.com/{n}\",\"visits\":{n}\}")
    expect failed() == ["/a 21"]
    expect webmaster().get("/failures").json_at("failures.0.referrers") == "[{shown.join(",")}]"
  })
}
