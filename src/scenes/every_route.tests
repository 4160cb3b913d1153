// The server as a whole. The library's own searches call every route as every kind of caller.
import json
import server/access_test { Customer }
import server/request_search
import server/scenarios { TestClient, anonymous, as_user, day, wait }
import ../main { with_server }
import ./steps {
  Account, draft, join, log_in, preview, publish, rename, reply, sample_log, tester, upload,
  wording, write_skew,
}

with scenarios

// A vendor who has a draft and a preview, which they've replied to.
fn set_up_vendor(name: Str) -> Customer {
  joined = anonymous().post("/join", "name={name}&password=first+password", :form)
  change =
    json.object().put("old_password", "first password").put("new_password", "{name} password")
  _ = as_user(name).with_login(joined).post("/password", change.finish())

  vendor = Account { client: log_in(name), id: joined.text_at("id") }
  (tess, spare) = (tester(), log_in(name))
  run = upload(tess, sample_log("{name}BD"))
  _ = rename(tess, run, "{name}DB")
  id = preview(tess, vendor, run, "Skew in {name}")
  _ = draft(tess, vendor, run, "A draft on {name}")
  _ = tess.put("/findings/{id}", wording(run, 2, "Dirt in {name}"))
  _ = reply(vendor.client, id, 2, "{name} agrees")
  _ = anonymous().post("/check", write_skew)
  Customer {
    people: [vendor.client],
    staff: [tess],
    staff_only: [
      "/runs/*",
      "POST /findings",
      "PUT /findings/:id",
      "DELETE /findings/:id",
      "/findings/:id/preview",
      "/findings/:id/publish",
    ],
    leavers: [(spare, spare.new_request("POST", "/logout", ""))],
  }
}

// A server that has already published a finding, about neither of the vendors.
fn with_publication(scene: fn()) {
  with_server(() => {
    publish_a_finding(tester(), join("zed"))
    scene()
  })
}

fn publish_a_finding(tess: TestClient, vendor: Account) {
  id = preview(tess, vendor, upload(tess))
  wait(14 * day)
  expect publish(tess, id).status() == 200
}

test "each route keeps vendors apart" {
  set_time_limit(5m)

  // A publication is for everyone, and so also for someone who has logged out.
  access_test.run(with_publication, set_up_vendor, [:outlives_removal("GET /publications/:id")])
}

// The search replays its set-up, and so needs a publication there to reach that route.
fn set_up_with_publication(name: Str) -> Customer {
  customer = set_up_vendor(name)
  publish_a_finding(customer.staff[0], join("{name}2"))
  customer
}

test "no sequence of requests breaks a rule, panics or gets a 500" (seed: request_search.Seed) {
  set_time_limit(5m)
  request_search.run(with_server, seed, set_up_with_publication)
}

test "anyone can ask whether the server is up" {
  with_server(() => { expect anonymous().get("/healthz").status() == 200 })
}
