// A run is judged at the level that its upload names, and its findings are shown with it.
import random
import server/scenarios { anonymous, day }
import ../main { with_server }
import ../shorthand
import ./steps {
  examples_of, expect_bad_field, expect_conflict, invalidate, join, level_names, listed,
  listed_in_pages, log_in, pass_time, preview, publish, send_log, tester, unknown_levels, wording,
  write_skew,
}

with scenarios

test "a run is judged at the level that it names, or else as serializable" {
  with_server(() => {
    (tess, log) = (tester(), shorthand.log(["x= y+1", "y= x+1"]))
    run = send_log(tess, log)
    expect run.text_at("isolation") == "serializable" and run.int_at("anomaly_count") == 1
    examples = examples_of(tess, run)
    expect examples.int_at("examples.size") == 1
      and examples.text_at("examples.0.kind") == "write_skew"

    for level in level_names[..2] {
      weak = send_log(tess, log, level)
      expect weak.status() == 201 and weak.text_at("isolation") == level
      expect weak.int_at("anomaly_count") == 0 and weak.int_at("example_count") == 0
      expect tess.get("/runs").json_at("items.0") == weak.body
    }

    for level in unknown_levels { expect send_log(tess, log, level).status() == 400 }
    expect tess.get("/runs").int_at("items.size") == 3
  })
}

test "an example of a kind that every level forbids passes at each, with that level's explanation" {
  with_server(() => {
    tess = tester()
    for (kind, text) in [
      ("aborted_read", "failed x+1; x=1"),
      ("internal", "x+1 x="),
      ("write_cycle", "x+1 y+1; x+2 y+2; x=1,2; y=2,1"),
      ("circular_flow", "x+1 y=1; y+1 x=1"),
      ("torn_read", "x+1 x+2; x=1"),
      ("torn_read", "x+1; x+2; x=1; x=2"),
      ("torn_read", "x+1; x+2; x=1 x=2"),
    ] {
      for level in level_names {
        run = send_log(tess, shorthand.log(text.split(';').list()), level)
        examples = examples_of(tess, run)
        last = "examples.{run.int_at("example_count") - 1}"
        expect examples.text_at("{last}.kind") == kind
        for other in level_names {
          verdict =
            anonymous().post("/check?isolation={other}", examples.json_at("{last}.evidence"))
          expect verdict.json_at("passes") == "true" and verdict.text_at("kind") == kind
          if other == level {
            expect verdict.json_at("explanation") == examples.json_at("{last}.explanation")
          }
        }
      }
    }
  })
}

test "another level costs a whole new period, and invalidation covers every level" {
  restarts = each(false, true)
  with_server(() => {
    (log, acme) = (shorthand.log(["x+1 y+1", "x=1 y="]), join("acme"))
    (first, second) = (send_log(tester(), log, "serializable"), send_log(tester(), log, "snapshot"))
    expect first.text_at("log_sha256") == second.text_at("log_sha256")
    id = preview(tester(), acme, first.text_at("id"))
    expect acme.client.get("/findings/{id}").text_at("isolation") == "serializable"

    pass_time(13 * day, restarts)
    revised = tester().put("/findings/{id}", wording(second.text_at("id")))
    pass_time(13 * day, restarts)
    vendor = log_in("acme")
    (list, report) = (vendor.get("/findings"), vendor.get("/findings/{id}"))
    for (shown, path) in [(revised, ""), (list, "items.0."), (report, "")] {
      expect shown.int_at("{path}revision") == 2
      expect shown.text_at("{path}isolation") == "snapshot"
        and shown.text_at("{path}kind") == "read_skew"
    }

    expect report.int_at("explanation.size") == 3
    expect report.text_at("explanation.2").starts_with("This breaks snapshot isolation, because ")
    expect_conflict(publish(tester(), id), "reply_period_open")
    pass_time(day, restarts)
    expect publish(tester(), id).status() == 200

    expect invalidate(tester(), first.text_at("id")).status() == 200
    pass_time(1s, restarts)
    for (shown, path) in [
      (anonymous().get("/publications"), "items.0."),
      (anonymous().get("/publications/{id}"), ""),
    ] {
      expect ["status", "isolation", "kind"].map(field => shown.text_at("{path}{field}"))
        == ["retracted", "snapshot", "read_skew"]
    }

    expect_conflict(send_log(tester(), log, "read_committed"), "run_invalidated")
  })
}

// ## Mistakes in the query

test "a misspelled level is refused, and nothing is judged at another" {
  with_server(() => {
    (tess, acme, log) = (tester(), join("acme"), shorthand.log(["x= y+1", "y= x+1"]))
    misspelled = [
      ("isolaton=snapshot", "isolaton"),
      ("Isolation=snapshot", "Isolation"),
      ("level=snapshot", "level"),
      ("isolation=snapshot&x=1", "x"),
    ]
    for (query, name) in misspelled {
      expect_bad_field(tess.post("/runs?{query}", log), name)
      expect anonymous().post("/runs?{query}", log).status() == 401
      expect acme.client.post("/runs?{query}", log).status() == 403
    }

    expect listed(tess, "/runs").is_empty()

    run = send_log(tess, log)
    expect run.text_at("isolation") == "serializable" and run.int_at("example_count") == 1
    evidence = examples_of(tess, run).json_at("examples.0.evidence")
    for (query, name) in misspelled {
      expect_bad_field(anonymous().post("/check?{query}", evidence), name)
    }

    expect anonymous().post("/check", evidence).json_at("passes") == "true"
    expect anonymous().post("/check?isolation=snapshot", evidence).text_at("flaw") == "allowed_kind"
  })
}

// A parameter's name as it's sent, and as it's meant. Some are `isolation`, and most are near it.
fn draw_name(edit rng: random.Rng) -> (Text, Text) {
  var name = "isolation".char_list().map(letter => "{letter}")
  others = ["I", "_", "[]", " ", "é", "=", "&", "?", ";", "%", ""]
  if rng.below(2) == 0 { name[rng.below(name.size)] = others[rng.below(others.size)] }
  if rng.below(8) == 0 { name.truncate(rng.below(name.size)) }
  sent = name.map(part => if rng.below(10) == 0 { escape_all(part) } else { part.percent_encode() })
  (sent.join(""), name.join(""))
}

fn escape_all(text: Str) -> Text { text.bytes.map(byte => "%{Int(byte).hex(2)}").join("") }

test "whatever the query, a request is judged at the level that it gives, or told what's wrong" {
  with_server(() => {
    (tess, log) = (tester(), shorthand.log(["x= y+1", "y= x+1"]))
    var rng = random.new(1), stored = 0
    for _ in 0..300 {
      names = List.filled_by(1 + rng.below(2), _ => draw_name(edit rng))
      level = level_names[rng.below(3)]
      query = names.map(((sent, _)) => "{sent}={level}").join(["&", "&&"][rng.below(2)])
      (run, verdict) = (tess.post("/runs?{query}", log), tess.post("/check?{query}", write_skew))
      if names is [(_, "isolation")] {
        stored += 1
        expect run.text_at("isolation") == level
        expect verdict.json_at("passes") == "{level == "serializable"}"
      } else {
        wrong = names.first_where(((_, meant)) => meant != "isolation")?.1 else "isolation"
        for refused in [run, verdict] { expect_bad_field(refused, wrong) }
      }
    }

    expect stored > 30 and listed_in_pages(tess, "/runs", 200).size == stored
    for query in ["snapshot", "snapshot="] {
      expect_bad_field(tess.post("/runs?{query}", log), "snapshot")
    }

    expect tess.post("/runs?", log).text_at("isolation") == "serializable"
  })
}
