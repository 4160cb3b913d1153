// Passwords, and who the tester is.
import server/scenarios {
  TestClient, as_user, checkpoint, program_is_running, set_disk_fault, start,
}
import ../main { with_server }
import ./steps {
  invalidate, join, log_in, preview, send_password, start_with_tester, tester, upload,
}

with scenarios

test "a new password takes the old one, and ends other sessions" {
  with_server(() => {
    (acme, leaver) = (join("acme").client, log_in("acme"))
    change = `{"old_password":"acme password","new_password":"something better"}`
    expect acme.post("/password", change.replace("acme", "guessed")).status() == 403
    expect acme.with_login(acme.post("/password", change)).get("/findings").status() == 200
    expect leaver.get("/findings").status() == 401
  })
}

// ## Replacing the tester

test "a tester who has been replaced can't read an embargoed finding, or invalidate its run" {
  with_server(() => {
    tess = tester()
    run = upload(tess)
    id = preview(tess, join("acme"), run)

    start_with_tester("tina")
    expect log_in("tina").get("/findings/{id}").status() == 200
    expect tess.get("/findings/{id}").status() == 401
    expect invalidate(tess, run).status() == 401
  })
}

// One is an address, which the library looks up in another way.
const tester_names: List<Text> = ["tess", "tina", "tom@example.com"]

test "after any starts, only the last tester to be named gets in, by a session or a password" {
  // "" leaves the setting out, and a vendor has the name acme.
  choices = tester_names + ["", "acme"]
  names = [each(choices), each(choices), each(choices)]
  with_server(() => {
    acme = join("acme")
    var current = "tess", sessions: List<(Text, TestClient)> = [("tess", tester())]
    for name in names {
      since = checkpoint()
      start_with_tester(name)
      expect program_is_running() == (name != "acme")
      if name == "acme" {
        expect since.exit_codes().last() == 2
        continue
      }

      if name != "" { current = name }

      for other in tester_names {
        login = send_password("/login", other)
        expect (login.status() == 200) == (other == current)
        if other == current { sessions.push((other, as_user(other).with_login(login))) }
      }

      expect sessions.all(
        ((owner, client)) => client.get("/runs").status()
          == if owner == current { 200 } else { 401 }
      )
      sessions.retain(((owner, _)) => owner == current)
      expect acme.client.get("/findings").status() == 200
      expect acme.client.get("/runs").status() == 403
    }
  })
}

test "a full disk doesn't keep the server from starting with the same tester" {
  with_server(() => {
    tess = tester()
    start_with_tester("tina")
    tina = log_in("tina")
    set_disk_fault(:full)
    start([])
    expect tina.get("/runs").status() == 200 and tess.get("/runs").status() == 401
  })
}
