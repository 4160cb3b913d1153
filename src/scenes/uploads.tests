// Uploading a log, and reading its run back.
import codec
import sha256
import server/scenarios { anonymous, power_loss, start }
import ../main { with_server }
import ../shorthand
import ./steps { join, send_log, tester, upload }

with scenarios

test "only the tester uploads a log" {
  with_server(() => {
    log = shorthand.log(["x+1", "x=1"])
    expect anonymous().post("/runs", log).status() == 401
    expect join("acme").client.post("/runs", log).status() == 403

    run = send_log(tester(), log)
    expect run.status() == 201 and run.int_at("transaction_count") == 2
    expect run.text_at("log_sha256") == codec.hex(sha256.sha256(log))
  })
}

test "a log that can't be reasoned about is refused, with the place of the mistake" {
  with_server(() => {
    tess = tester()
    log = shorthand.log(["x+1", "x=1 x+2"])
    for (right, wrong, field) in [
      (`"value":2`, `"value":1`, "transactions[1].operations[1].value"),
      (`"T1"`, `"T0"`, "transactions[1].id"),
      (`"outcome":"committed",`, "", "transactions[0].outcome"),
      (`"value":2`, `"value":2.5`, "transactions[1].operations[1].value"),
      (`"id":"T1"`, `"id":"T1","retried":true`, "transactions[1].retried"),
      (`"id":"T1"`, `"id":"T1","outcome":"unknown"`, "transactions[1].outcome"),
    ] {
      refused = send_log(tess, log.replace(right, wrong))
      expect refused.status() == 400 and refused.text_at("field") == field
    }

    for body in ["", "\u{feff}{log}", "{log}{log}"] { expect send_log(tess, body).status() == 400 }

    expect tess.get("/runs").int_at("items.size") == 0
  })
}

test "a value may be written as a float, if it's whole" {
  with_server(() => {
    log = shorthand.log(["failed x+7", "x=7"]).replace(`"value":7`, `"value":7.0`)
    expect send_log(tester(), log).int_at("example_count") == 1
  })
}

test "a run's log and examples outlast a power failure" {
  with_server(() => {
    tess = tester()
    log = shorthand.log(["z+1 z=1,7", "x= z=1 y+1", "y= x+1"])
    id = upload(tess, log)
    power_loss()
    start([])

    expect tess.get("/runs/{id}/log").body == log
    run = tess.get("/runs/{id}")
    expect run.int_at("example_count") == 1 and run.int_at("stray_value_count") == 1
    expect tess.get("/runs").json_at("items.0") == run.body

    evidence = tess.get("/runs/{id}/examples").json_at("examples.0.evidence")
    expect not evidence.contains("T0")
    expect anonymous().post("/check", evidence).json_at("passes") == "true"
  })
}
