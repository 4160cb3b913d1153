// Anyone can have evidence checked, at `POST /check`.
import json
import server/scenarios { anonymous }
import ../main { with_server }
import ./steps { unknown_levels, write_skew }

with scenarios

test "anyone can have an example checked and explained" {
  with_server(() => {
    verdict = anonymous().post("/check", write_skew)
    expect verdict.json_at("passes") == "true" and verdict.text_at("kind") == "write_skew"
    expect verdict.text_at("explanation.0")
      == "A's read of x came before B's append of 2 to x, because the read lacks that value."

    doubtful = anonymous().post("/check", write_skew.replace("committed", "unknown"))
    expect doubtful.body == `{"passes":false,"flaw":"unforced_step"}`
  })
}

test "evidence doesn't pass at a level that allows its kind" {
  with_server(() => {
    for level in ["read_committed", "snapshot"] {
      verdict = anonymous().post("/check?isolation={level}", write_skew)
      expect verdict.status() == 200
      expect verdict.body == `{"passes":false,"flaw":"allowed_kind","kind":"write_skew"}`
    }

    expect anonymous().post("/check?isolation=serializable", write_skew).body
      == anonymous().post("/check", write_skew).body

    lost_update = write_skew.replace(`"y"`, `"x"`)
    verdict = anonymous().post("/check?isolation=snapshot", lost_update)
    expect verdict.json_at("passes") == "true" and verdict.text_at("kind") == "lost_update"
    expect verdict.text_at("explanation.2").starts_with("This breaks snapshot isolation")
    expect anonymous().post("/check?isolation=read_committed", lost_update).text_at("flaw")
      == "allowed_kind"

    doubtful = write_skew.replace("committed", "unknown")
    expect anonymous().post("/check?isolation=snapshot", doubtful).body
      == `{"passes":false,"flaw":"unforced_step"}`
  })
}

test "evidence isn't checked at an unknown level" {
  with_server(() => {
    for level in unknown_levels {
      refused = anonymous().post("/check?isolation={level}", write_skew)
      expect refused.status() == 400 and refused.text_at("field") == "isolation"
    }
  })
}

// The write skew, with its two steps repeated until there are that many.
fn with_steps(count: Size) -> Text {
  (before_steps, _) = write_skew.cut_text(`"steps"`)
  two = json.parse(write_skew).at("anomaly").at("steps").items().map(step => copy step.json())
  steps = List.filled_by(count, position => two[position % 2])
  before_steps + `"steps": [` + steps.join(",") + `]}}`
}

test "evidence has up to 2 MiB and 100 steps, and no id twice" {
  with_server(() => {
    expect anonymous().post("/check", write_skew.pad_end(2 << 20)).json_at("passes") == "true"
    expect anonymous().post("/check", write_skew.pad_end((2 << 20) + 1)).status() == 413

    same_ids = anonymous().post("/check", write_skew.replace(`"B"`, `"A"`))
    expect same_ids.status() == 200 and same_ids.body == `{"passes":false,"flaw":"repeated_id"}`

    expect anonymous().post("/check", with_steps(100)).status() == 200
    expect anonymous().post("/check", with_steps(101)).status() == 400
  })
}
