// Which examples a run gets. The search's own tests are in analysis.tests.
import server/scenarios
import ../main { with_server }
import ../shorthand
import ./steps { examples_of, level_names, send_log, tester }

with scenarios

test "identical examples don't crowd out others" {
  with_server(() => {
    (tess, rest) = (tester(), ["failed y+1", "y=1"])
    for level in level_names {
      run = send_log(tess, shorthand.log(["failed x+1", "x=1 ".repeat(10)[..]] + rest), level)
      expect run.int_at("anomaly_count") == 11 and run.int_at("example_count") == 2
      examples = examples_of(tess, run)
      for position, reader in ["T1", "T3"] {
        expect examples.int_at("examples.{position}.number") == position + 1
        expect examples.text_at("examples.{position}.evidence.transactions.1.id") == reader
      }

      texts = ["failed x+1"] + List.filled(10, "x=1"[..]) + rest
      many_readers = send_log(tess, shorthand.log(texts), level)
      expect many_readers.int_at("anomaly_count") == 11
        and many_readers.int_at("example_count") == 10
    }
  })
}
