// A vendor can still reply when memory or the disk is full. test/full.stet fills real memory.
import runtime
import server/scenarios { TestClient, day, wait }
import ../main { with_server }
import ./steps {
  Account, draft, fill_revision, invalidate, join, listed, new_finding, pass_time, preview, publish,
  rename, replies_in, reply, sample_log, send_log, tester, upload, wording,
}

with scenarios

// Makes drafts until the disk has no room for one.
fn fill_disk(tess: TestClient, vendor: Account, run: Str) {
  scenarios.main_host().edit_disk(disk => { disk.free_bytes = 0 })
  body = new_finding(vendor.id, wording(run).replace("It", "a".repeat(19_000)))
  for _ in 0..500 {
    if tess.post("/findings", body).status() == 507 { return }
  }

  panic("the disk never filled up")
}

type Shortage = memory | disk

test "a revision's first two replies are taken when the store is full, whatever came before" {
  // A full disk only has a reserve for short ones.
  (shortage, text) = each([
    (Shortage.memory, Text("No.")),
    (Shortage.memory, "\u{1}a".repeat(10_000)),
    (Shortage.memory, "😀".repeat(20_000)),
    (Shortage.disk, "a".repeat(1000)),
  ])
  (earlier_revisions, is_keyed) = (each(0, 2), each(false, true))
  with_server(() => {
    (tess, acme, bolt) = (tester(), join("acme"), join("bolt"))
    run = upload(tess)
    id = preview(tess, acme, run, "Title 1")
    for earlier in 1..=earlier_revisions {
      _ = fill_revision(tess, acme, id, run, earlier, 50, _ => "No.")
    }

    revision = earlier_revisions + 1
    _ = tess.put("/findings/{id}", wording(run, 1, "Title {revision}"))

    match shortage {
      :memory => runtime.simulate_memory_shortage(true)
      :disk => fill_disk(tess, acme, run)
    }

    expect reply(bolt.client, id, revision, text).status() == 404
    for key in ["first", "second"] {
      vendor = acme.client.with_header("idempotency-key", if is_keyed { key } else { "" })
      expect reply(vendor, id, revision, text).status() == 201
    }

    pass_time(1s, restarts: true)
    replies = replies_in(acme.client.get("/findings/{id}"))
    expect replies[50 * earlier_revisions..] == List.filled(2, (revision, text))
  })
}

test "the tester can't add to the memory that's kept for vendors, and can still do the rest" {
  with_server(() => {
    (tess, acme) = (tester(), join("acme"))
    run = upload(tess)
    due = preview(tess, acme, run)
    wait(14 * day)
    keyed = tess.with_header("idempotency-key", "k")
    id = draft(keyed, acme, run)

    runtime.simulate_memory_shortage(true)
    for refused in [
      send_log(tess, sample_log()),
      tess.post("/findings", new_finding(acme.id, wording(run))),
      tess.put("/findings/{id}", wording(run, 2)),
      tess.post("/findings/{id}/preview", ""),
      rename(tess, run),
    ] {
      expect refused.status() == 507 and refused.text_at("error") == "memory"
    }

    expect draft(keyed, acme, run) == id and listed(tess, "/findings") == [id, due]
    expect publish(tess, due).status() == 200 and invalidate(tess, run).status() == 200
    expect tess.delete("/findings/{id}").status() == 204 and tester().get("/runs").status() == 200
  })
}
