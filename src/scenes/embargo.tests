// Who can see a finding before it's published.
import server/scenarios { anonymous }
import server/two_worlds
import ../main { with_server }
import ./steps { draft, join, listed, new_finding, preview, publish, tester, upload, wording }

with scenarios

test "a vendor sees their own previews, and no draft, run or other vendor's finding" {
  with_server(() => {
    (tess, acme, bolt) = (tester(), join("acme"), join("bolt"))
    run = upload(tess)
    (drafted, own, other) =
      (draft(tess, acme, run), preview(tess, acme, run), preview(tess, bolt, run))

    expect listed(tess, "/findings") == [other, own, drafted]
    expect listed(acme.client, "/findings") == [own]
    expect acme.client.get("/findings/{own}").body == tess.get("/findings/{own}").body
    for id in [drafted, other] { expect acme.client.get("/findings/{id}").status() == 404 }
    expect acme.client.get("/runs/{run}/log").status() == 403
    expect anonymous().get("/findings/{own}").status() == 401
  })
}

test "nobody else can tell that a vendor has a preview" {
  two_worlds.run(with_server, worlds => {
    (tess, acme, bolt) = (tester(), join("acme"), join("bolt"))
    run = upload(tess)
    _ = preview(tess, bolt, run)
    id = draft(tess, acme, run, "A secret")
    _ = worlds.secretly(
      owner: acme.client,
      outsiders: [bolt.client, anonymous()],
      () => tess.post("/findings/{id}/preview", ""),
    )
  })
}

test "a vendor can't tell that there's a draft about them" {
  two_worlds.run(with_server, worlds => {
    (tess, acme) = (tester(), join("acme"))
    run = upload(tess)
    shown = preview(tess, acme, run)
    _ = acme.client.delete("/findings/{shown}")
    _ = publish(acme.client, shown)
    _ = worlds.secretly(
      owner: tess,
      outsiders: [acme.client, anonymous()],
      () => tess.post("/findings", new_finding(acme.id, wording(run, 2, "A secret"))),
    )
  })
}
