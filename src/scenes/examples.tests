// Which examples a run gets. The search's own tests are in analysis.tests.
import json
import server/scenarios
import ../main { with_server }
import ../shorthand
import ./steps { examples_of, level_names, send_log, tester }

with scenarios

test "identical examples don't crowd out others" {
  with_server(() => {
    (tess, rest) = (tester(), ["failed y+1", "y=1"])
    for level in level_names {
      run = send_log(tess, shorthand.log(["failed x+1", "x=1 ".repeat(10)[..]] + rest), level)
      expect run.int_at("anomaly_count") == 11 and run.int_at("example_count") == 2
      examples = examples_of(tess, run)
      for position, reader in ["T1", "T3"] {
        expect examples.int_at("examples.{position}.number") == position + 1
        expect examples.text_at("examples.{position}.evidence.transactions.1.id") == reader
      }

      texts = ["failed x+1"] + List.filled(10, "x=1"[..]) + rest
      many_readers = send_log(tess, shorthand.log(texts), level)
      expect many_readers.int_at("anomaly_count") == 11
        and many_readers.int_at("example_count") == 10
    }
  })
}

test "a read that's in two examples shows each just its own values, however long it is" {
  size = each(3, 100, 101, 150)
  values = List.filled_by(size, position => "{position + 1}")
  appends = values.map(value => "x+{value}").join(" ")
  log = shorthand.log(["{appends} y+1", "failed x+999", "x={values.join(",")},999 y="])
  with_server(() => {
    tess = tester()
    run = send_log(tess, log)
    expect run.int_at("anomaly_count") == 2
    examples = json.parse(examples_of(tess, run).body)
    shown = examples.at("examples").items().map(example => {
      reader = example
          .at("evidence")
          .at("transactions")
          .items()
          .first_where(it => it.at("id").text() == "T2")
        else panic("the reader is in both")
      "{example.at("kind").text()} {reader.at("operations").item(0).at("values").json()}"
    })

    expect shown == ["read_skew [1]", "aborted_read [999]"]
  })
}
