// A lead tells the tester where to look for what a run counts and can't show.
import json
import random
import server/scenarios { anonymous, day, wait }
import ../main { with_server }
import ../shorthand
import ./steps {
  examples_of, expect_bad_field, join, level_names, new_finding, pass_time, preview, publish,
  send_log, tester, wording,
}

with scenarios

fn log_of(texts: [Text]) -> Text { shorthand.log(texts.map(text => text[..])) }

test "a group whose cycle is too long to be an example is a lead" {
  with_server(() => {
    (tess, log) = (tester(), log_of(shorthand.stale_chain(150)))
    for level in level_names[1..] {
      run = send_log(tess, log, level)
      examples = examples_of(tess, run)
      expect run.int_at("anomaly_count") == 1
      expect examples.body
        == `{"examples":[],"leads":[{"type":"group","transaction_count":150,"first":"T0","last":"T149"}]}`
      pass_time(1s, restarts: true)
      expect examples_of(tess, run).body == examples.body
    }

    allowed = send_log(tess, log, "read_committed")
    expect allowed.int_at("anomaly_count") == 0
    expect examples_of(tess, allowed).json_at("leads") == "[]"
    short = examples_of(tess, send_log(tess, log_of(shorthand.stale_chain(100))))
    expect short.int_at("examples.size") == 1 and short.json_at("leads") == "[]"
  })
}

test "a committed read with a stray value is a lead, after the groups" {
  with_server(() => {
    tess = tester()
    texts: List<Text> = ["x+1", "x=1,7,8", "unknown x=9"]
    stray = `{"type":"stray_value","transaction":"T1","list":"x","value":7}`
    run = send_log(tess, log_of(texts))
    expect run.int_at("stray_value_count") == 2
    expect examples_of(tess, run).json_at("leads") == "[{stray}]"

    group = `{"type":"group","transaction_count":150,"first":"T3","last":"T152"}`
    both = send_log(tess, log_of(texts + shorthand.stale_chain(150)))
    expect examples_of(tess, both).json_at("leads") == "[{group},{stray}]"

    many = examples_of(tess, send_log(tess, log_of(List.filled(11, Text("x=7")))))
    expect many.int_at("leads.size") == 10
    for t in 0..10 { expect many.text_at("leads.{t}.transaction") == "T{t}" }
  })
}

test "a group that only lost its example to the limit of 10 isn't a lead" {
  with_server(() => {
    (tess, skews) = (tester(), List.filled_by(22, t => "k{t}= k{t ^ 1}+1"))
    run = send_log(tess, log_of(skews))
    examples = examples_of(tess, run)
    expect run.int_at("anomaly_count") == 11 and examples.int_at("examples.size") == 10
    expect examples.json_at("leads") == "[]"
  })
}

// Transactions that all have to precede each other, and the levels at which they're a lead.
data Group { texts: List<Text>, lead_at: List<Text> }

// Its lists' names begin with `k`.
fn draw_group(edit rng: random.Rng, k: Str) -> Group {
  size = 101 + rng.below(5)
  var ring = List.filled_by(size, t => "{k}{t}+1 {k}{(t + 1) % size}=1")
  (texts, lead_at): (List<Text>, [Str]) = match rng.below(7) {
    0 => (shorthand.stale_chain(size, k), level_names[1..])
    1 => (shorthand.stale_chain(2 + 98 * rng.below(2), k), [])
    2 => (ring.map(text => text.replace("=1", "=")), level_names[2..])  // a long write skew
    3 => {
      ring[0] += " {k}a= {k}b+1"  // a short write skew
      (ring + ["{k}b= {k}a+1"], level_names[..2])
    }
    4 => {
      ring[0] += " {k}a+1 {k}b+1"  // a short read skew
      (ring + ["{k}a=1 {k}b="], level_names[..1])
    }
    5 => {
      ring[0] += " {k}a= {k}b+1"  // a second ring, which only a write skew ties to the first
      var other = ring.map(text => text.replace(k, "{k}o"))
      other[0] += " {k}b= {k}a+1"
      (ring + other, level_names[..2])
    }
    else => (ring, level_names)
  }

  Group { texts, lead_at: lead_at.map(level => copy level) }
}

test "whatever a log holds, and in any order, its leads are just what has no example to show it" {
  set_time_limit(120s)
  var rng = random.new(each(1..=6))
  drawn = List.filled_by(1 + rng.below(24), k => draw_group(edit rng, "k{k}_"))

  // Each transaction, and its group. Some that are in none read a group's list, and have stray
  // values.
  var log = List<(Text, Int?)>()
  for k, group in drawn {
    for text in group.texts { log.push((text, k)) }
    log.push(("k{k}_0=1 s+{k}", none))
    log.push(("{["committed", "failed", "unknown"][rng.below(3)]} k{k}_1=1,{k + 2},99 s=-1", none))
  }

  rng.shuffle(edit log)
  var members = Map<Int, List<Int>>(), strays = List<Text>()
  for t, (text, group) in log {
    if group is some(k) { members.get_or_insert(k, []).push(t) }
    if not text.starts_with("committed") { continue }
    for operation in shorthand.parse([text])[0].operations {
      :read(seen) = operation else continue
      value = seen.values.first_where(it => it != 1) else panic("it has a stray value")
      strays.push(
        json.object()
          .put("type", "stray_value")
          .put("transaction", "T{t}")
          .put("list", seen.list)
          .put("value", value)
          .finish()
      )
    }
  }

  with_server(() => {
    tess = tester()
    for level in level_names {
      groups = members.filter_map((k, ids) => {
        if not drawn[k].lead_at.has(level) { return none }
        json.object()
          .put("type", "group")
          .put("transaction_count", ids.size)
          .put("first", "T{ids[0]}")
          .put("last", "T{ids[ids.size - 1]}")
          .finish()
      })

      expected = groups.first_items(10) + strays.first_items(10)
      run = send_log(tess, log_of(log.map(it => it.0)), level)
      expect examples_of(tess, run).json_at("leads") == "[{expected.join(",")}]"
    }
  })
}

test "only the tester sees a lead, and she can't cite it" {
  with_server(() => {
    (tess, acme) = (tester(), join("acme"))
    run = send_log(tess, shorthand.log(["x= y+1", "y= x+1", "secret=7"]))
    expect examples_of(tess, run).text_at("leads.0.list") == "secret"
    run_id = run.text_at("id")
    expect_bad_field(tess.post("/findings", new_finding(acme.id, wording(run_id, 2))), "example")
    expect acme.client.get("/runs/{run_id}/examples").status() == 403
    expect anonymous().get("/runs/{run_id}/examples").status() == 401

    id = preview(tess, acme, run_id)
    wait(14 * day)
    _ = publish(tess, id)
    for path in ["/findings", "/findings/{id}", "/publications", "/publications/{id}"] {
      shown = acme.client.get(path)
      expect shown.contains(id) and not shown.contains("secret") and not shown.contains("leads")
    }
  })
}
