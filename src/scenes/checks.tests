// Anyone can have evidence checked, at `POST /check`.
import server/scenarios { anonymous }
import ../main { with_server }
import ./steps { unknown_levels, write_skew }

with scenarios

test "anyone can have an example checked and explained" {
  with_server(() => {
    verdict = anonymous().post("/check", write_skew)
    expect verdict.json_at("passes") == "true" and verdict.text_at("kind") == "write_skew"
    expect verdict.text_at("explanation.0")
      == "A's read of x came before B's append of 2 to x, because the read lacks that value."

    doubtful = anonymous().post("/check", write_skew.replace("committed", "unknown"))
    expect doubtful.body == `{"passes":false,"flaw":"unforced_step"}`
  })
}

test "evidence doesn't pass at a level that allows its kind" {
  with_server(() => {
    for level in ["read_committed", "snapshot"] {
      verdict = anonymous().post("/check?isolation={level}", write_skew)
      expect verdict.status() == 200
      expect verdict.body == `{"passes":false,"flaw":"allowed_kind","kind":"write_skew"}`
    }

    expect anonymous().post("/check?isolation=serializable", write_skew).body
      == anonymous().post("/check", write_skew).body

    lost_update = write_skew.replace(`"y"`, `"x"`)
    verdict = anonymous().post("/check?isolation=snapshot", lost_update)
    expect verdict.json_at("passes") == "true" and verdict.text_at("kind") == "lost_update"
    expect verdict.text_at("explanation.2").starts_with("This breaks snapshot isolation")
    expect anonymous().post("/check?isolation=read_committed", lost_update).text_at("flaw")
      == "allowed_kind"

    doubtful = write_skew.replace("committed", "unknown")
    expect anonymous().post("/check?isolation=snapshot", doubtful).body
      == `{"passes":false,"flaw":"unforced_step"}`
  })
}

test "evidence isn't checked at an unknown level" {
  with_server(() => {
    for level in unknown_levels {
      refused = anonymous().post("/check?isolation={level}", write_skew)
      expect refused.status() == 400 and refused.text_at("field") == "isolation"
    }
  })
}
