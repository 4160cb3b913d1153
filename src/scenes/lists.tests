// Every list is sent in pages.
import server/scenarios { anonymous, day, wait }
import ../main { with_server }
import ../shorthand
import ./steps {
  draft, expect_bad_field, join, listed_in_pages, preview, publish, send_log, tester, upload,
}

with scenarios

test "runs are listed in pages, newest first" {
  with_server(() => {
    tess = tester()
    for name in ["a", "b", "c"] { _ = send_log(tess, shorthand.log([], name)) }
    first = tess.get("/runs?limit=2")
    expect first.text_at("items.0.database") == "c" and first.int_at("items.size") == 2
    rest = tess.get("/runs?from={first.text_at("next")}")
    expect rest.text_at("items.0.database") == "a" and rest.json_at("next") == "null"
  })
}

test "a page has 50 items unless it asks for 1 to 200, and a list ignores other parameters" {
  with_server(() => {
    tess = tester()
    for _ in 0..51 { _ = upload(tess, shorthand.log(["x= y+1", "y= x+1"])) }
    first = tess.get("/runs")
    expect first.int_at("items.size") == 50
    rest = tess.get("/runs?from={first.text_at("next")}")
    expect rest.int_at("items.size") == 1 and rest.json_at("next") == "null"

    for limit in [0, 201] { expect_bad_field(tess.get("/runs?limit={limit}"), "limit") }
    expect tess.get("/runs?x=1").body == first.body
  })
}

test "each finding is on exactly one page of each list that it belongs in" {
  with_server(() => {
    (tess, acme, bolt) = (tester(), join("acme"), join("bolt"))
    run = upload(tess)
    var all = List<Text>(), own = List<Text>()
    for _ in 0..5 {
      own.push(preview(tess, acme, run))
      all += [own[own.size - 1], draft(tess, acme, run), preview(tess, bolt, run)]
    }

    wait(14 * day)
    published = [own[3], all[2], own[0], own[4]]
    for id in published {
      expect publish(tess, id).status() == 200
      wait(1s)
    }

    for limit in [1, 2, 5, 200] {
      expect listed_in_pages(tess, "/findings", limit) == all.reversed()
      expect listed_in_pages(acme.client, "/findings", limit) == own.reversed()
      expect listed_in_pages(anonymous(), "/publications", limit) == published.reversed()
    }
  })
}

test "a list of over a thousand findings has them all" {
  with_server(() => {
    (tess, acme) = (tester(), join("acme"))
    run = upload(tess)
    ids = List.filled_by(1100, _ => draft(tess, acme, run))
    expect listed_in_pages(tess, "/findings", 200) == ids.reversed()
  })
}
