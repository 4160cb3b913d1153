// Writes the JSON of logs for the scripts.
import json

pub const write_skew = `
  {"database": "ExampleDB", "transactions": [
    {"id": "A", "outcome": "committed", "operations": [
      {"type": "read", "list": "x", "values": []}, {"type": "append", "list": "y", "value": 1}]},
    {"id": "B", "outcome": "committed", "operations": [
      {"type": "read", "list": "y", "values": []}, {"type": "append", "list": "x", "value": 1}]}]}
  `

pub fn append(list: Str, value: Int) -> Text {
  json.object().put("type", "append").put("list", list).put("value", value).finish()
}

pub fn read_of(list: Str, values: List<Int>) -> Text {
  json.object().put("type", "read").put("list", list).put("values", values).finish()
}

pub fn committed(id: Str, operations: [Text]) -> Text {
  `{"id":` + json.quote(id) + `,"outcome":"committed","operations":[` + operations.join(",") + "]\}"
}
