// Reads and analyzes a log in one step, so that the result can't be paired with another log.
import codec
import error
import json { Json }
import sha256
import server/http
import ./analysis { Analysis }
import ./checker { Evidence }
import ./examples
import ./excerpts
import ./history { Transaction }
import ./levels { Isolation, forbids }
import ./lifecycle { Title }
import ./promises { explains_at }

// A log is stored in pieces, since the store blocks everything else while it writes a large row.
const piece_size = 512 << 10

const byte_order_mark = "\u{feff}"

pub data Log is Json { database: Title, transactions: List<Transaction> }

// Whether the pieces join up to the JSON of `log`, and have that digest.
pub spec fn is_saved_as(log: Log, pieces: [List<u8>], digest: Text) -> Bool {
  opaque
  bytes = pieces.flat_map(piece => piece)
  is_json_of(log, bytes) and digest == codec.hex_of(sha256.sha256_of(bytes))
}

spec fn is_json_of(log: Log, bytes: [u8]) -> Bool {
  json.means_strictly(json.unmarked(bytes), log) or json.means(json.unmarked(bytes), log)
}

// The evidence is a true excerpt of the log, and no database that keeps the level could have given
// the whole log either.
pub spec fn Log.bears_out(self, evidence: Evidence, isolation: Isolation) -> Bool {
  opaque
  excerpts.is_excerpt(evidence.example.transactions, @transactions) and every order: List<Int> {
    every moments: List<List<Int>> { not explains_at(isolation, @transactions, order, moments) }
  }
}

pub type Upload {
  pub readonly pieces: List<List<u8>>,
  pub readonly sha256: Text,
  pub readonly database: Title,
  pub readonly transaction_count: Size,
  pub readonly isolation: Isolation,
  pub readonly found: Analysis,
  pub readonly log: ProofOnly<Log>,
}
  claim is_saved_as(@log, @pieces, @sha256)
  claim @database == @log.database and @transaction_count == @log.transactions.size
  claim every evidence in @found.evidence { @log.bears_out(evidence, @isolation) }
  claim every evidence in @found.evidence { forbids(@isolation, evidence.kind()) }
  claim examples.has_no_repeat(@found.evidence)

// `sent` is the same body as `bytes`.
pub fn analyze(bytes: [u8], sent: http.Later<Log>, isolation: Isolation) -> Upload {
  claim if succeeds { result.pieces.flat_map(piece => piece) == bytes }
  claim if succeeds { result.isolation == isolation }

  log = parse(bytes, sent)
  refuse_repeats(log.transactions)
  found = analysis.analyze(log.transactions, isolation)
  prove every order: List<Int> {
    every moments: List<List<Int>> {
      if not found.evidence.is_empty() {
        not explains_at(isolation, log.transactions, order, moments)
      }
    }
  } by {
    prove every anomaly: checker.Anomaly {
      if checker.is_violation(log.transactions, anomaly, isolation) {
        not explains_at(isolation, log.transactions, order, moments)
      }
    } by {
      checker.no_database_gives(log.transactions, anomaly, isolation, order, moments)
    }
  }

  Upload {
    pieces: bytes.chunks(piece_size).list().map(piece => copy piece),
    sha256: codec.hex(sha256.sha256(bytes)),
    database: log.database,
    transaction_count: log.transactions.size,
    isolation,
    found,
    log: proof_only(log),
  }
}

// A proof knows nothing of what the server's own reader returns, so the log comes from json's. The
// server's still decides what's refused, and words the 400.
fn parse(bytes: [u8], sent: http.Later<Log>) -> Log {
  claim if succeeds { is_json_of(result, bytes) }

  strict: Log? = json.decode_strict<Log>(bytes) catch _ { none }
  if not bytes.starts_with(byte_order_mark) and take strict is some(log) { return log }

  // All that the server takes beyond that is an integer that's written as 1.0.
  _ = sent.read()
  json.decode<Log>(bytes) catch e { fail http.json_failure(e) }
}

fn refuse_repeats(transactions: [Transaction]) {
  claim succeeds
    == (history.ids_are_unique(transactions) and history.appends_are_unique(transactions))

  if history.repeated_id(transactions) is some(t) {
    refusal = error.bad_request("is the id of an earlier transaction", code: "repeated_id")
    fail error.with_field(refusal, "transactions[{t}].id")
  }

  if history.repeated_append(transactions) is some(place) {
    refusal = error.bad_request("was already appended to that list", code: "repeated_append")
    field = "transactions[{place.transaction}].operations[{place.operation}].value"
    fail error.with_field(refusal, field)
  }
}
