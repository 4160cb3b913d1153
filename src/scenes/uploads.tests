// Uploading a log, and reading its run back.
import codec
import json
import sha256
import server/scenarios { anonymous, power_loss, start }
import ../main { with_server }
import ../shorthand
import ./steps { examples_of, expect_bad_field, invalidate, join, send_log, tester, upload }

with scenarios

test "only the tester uploads a log" {
  with_server(() => {
    log = shorthand.log(["x+1", "x=1"])
    expect anonymous().post("/runs", log).status() == 401
    expect join("acme").client.post("/runs", log).status() == 403

    run = send_log(tester(), log)
    expect run.status() == 201 and run.int_at("transaction_count") == 2
    expect run.text_at("log_sha256") == codec.hex(sha256.sha256(log))
  })
}

test "a log that can't be reasoned about is refused, with the place of the mistake" {
  with_server(() => {
    tess = tester()
    log = shorthand.log(["x+1", "x=1 x+2"])
    for (right, wrong, field) in [
      (`"value":2`, `"value":1`, "transactions[1].operations[1].value"),
      (`"T1"`, `"T0"`, "transactions[1].id"),
      (`"outcome":"committed",`, "", "transactions[0].outcome"),
      (`"value":2`, `"value":2.5`, "transactions[1].operations[1].value"),
      (`"id":"T1"`, `"id":"T1","retried":true`, "transactions[1].retried"),
      (`"id":"T1"`, `"id":"T1","outcome":"unknown"`, "transactions[1].outcome"),
    ] {
      refused = send_log(tess, log.replace(right, wrong))
      expect refused.status() == 400 and refused.text_at("field") == field
    }

    for body in ["", "\u{feff}{log}", "{log}{log}"] { expect send_log(tess, body).status() == 400 }

    expect tess.get("/runs").int_at("items.size") == 0
  })
}

test "a transaction's id and a list's name each have 1 to 200 bytes" {
  with_server(() => {
    (tess, log, longest) = (tester(), shorthand.log(["x+1"]), "é".repeat(100))
    (id, list) = (`"T0"`, `"x"`)
    both = log.replace(id, json.quote(longest)).replace(list, json.quote(longest))
    expect send_log(tess, both).status() == 201
    for wrong in [json.quote(longest + "a"), json.quote("")] {
      expect_bad_field(send_log(tess, log.replace(id, wrong)), "transactions[0].id")
      expect_bad_field(
        send_log(tess, log.replace(list, wrong)),
        "transactions[0].operations[0].list",
      )
    }
  })
}

test "a value may be any 64-bit integer, and is shown exactly" {
  with_server(() => {
    tess = tester()
    for value in ["9223372036854775807", "-9223372036854775808"] {
      examples = examples_of(tess, send_log(tess, shorthand.log(["failed x+{value}", "x={value}"])))
      expect examples.int_at("examples.size") == 1
      expect examples.text_at("examples.0.kind") == "aborted_read"
      expect examples.json_at("examples.0.evidence.transactions.0.operations.0.value") == value
      expect examples.json_at("examples.0.evidence.transactions.1.operations.0.values")
        == "[{value}]"
    }

    too_large = shorthand.log(["x+7"]).replace(`"value":7`, `"value":9223372036854775808`)
    expect_bad_field(send_log(tess, too_large), "transactions[0].operations[0].value")
  })
}

test "a value may be written as a float, if it's whole" {
  with_server(() => {
    log = shorthand.log(["failed x+7", "x=7"]).replace(`"value":7`, `"value":7.0`)
    expect send_log(tester(), log).int_at("example_count") == 1
  })
}

test "a run's log and examples outlast a power failure" {
  with_server(() => {
    tess = tester()
    log = shorthand.log(["z+1 z=1,7", "x= z=1 y+1", "y= x+1"])
    id = upload(tess, log)
    power_loss()
    start([])

    expect tess.get("/runs/{id}/log").body == log
    run = tess.get("/runs/{id}")
    expect run.int_at("example_count") == 1 and run.int_at("stray_value_count") == 1
    expect tess.get("/runs").json_at("items.0") == run.body

    evidence = tess.get("/runs/{id}/examples").json_at("examples.0.evidence")
    expect not evidence.contains("T0")
    expect anonymous().post("/check", evidence).json_at("passes") == "true"
  })
}

test "a run that doesn't exist gets 404" {
  with_server(() => {
    tess = tester()
    for rest in ["", "/log", "/examples"] { expect tess.get("/runs/nope{rest}").status() == 404 }
    expect invalidate(tess, "nope").status() == 404
  })
}
