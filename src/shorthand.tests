// Short ways for tests to write histories.
import json
import ./history { Append, Operation, Outcome, Place, Read, Transaction }

// Each text is a transaction, and they're named T0, T1 and so on. "x+1 y=2,3 z=" appends 1 to x,
// reads y as [2, 3] and reads z as empty. It committed, unless it begins with "failed" or
// "unknown".
pub fn parse(texts: [Str]) -> List<Transaction> {
  List.filled_by(texts.size, t => {
    var outcome = Outcome.committed, operations = List<Operation>()
    for word in texts[t].words() {
      if Outcome.from_name(word) is some(named) {
        outcome = named
      } else {
        operations.push(parse_operation(word))
      }
    }

    Transaction { id: "T{t}", outcome, operations }
  })
}

// The same, with a semicolon between transactions.
pub fn parse_all(text: Str) -> List<Transaction> { parse(text.split(';').list()) }

// Each transaction reads the one before's append, and the last misses the first one's. So they make
// one cycle, of that many steps. Their lists' names begin with `prefix`.
pub fn stale_chain(size: Size, prefix: Str = "k") -> List<Text> {
  var texts = List.filled_by(size, t => "{prefix}{t}+1")
  for t in 1..size { texts[t] = "{prefix}{t - 1}=1 {texts[t]}" }
  texts[size - 1] += " {prefix}0="
  texts
}

fn parse_operation(word: Str) -> Operation {
  if word.cut('+') is (list, some(value)) { return :append(Append { list, value: number(value) }) }
  (list, some(values)) = word.cut('=') else panic("an operation has a + or an =")
  :read(Read { list, values: if values == "" { [] } else { values.split(',').map(number) } })
}

fn number(text: Str) -> Int { text.to_int() else panic("a value is an integer") }

pub fn at(transaction: Int, operation: Int) -> Place { Place { transaction, operation } }

// The body of an upload.
pub fn log(texts: [Str], database: Str = "ExampleDB 1.0") -> Text {
  json.object().put("database", database).put("transactions", parse(texts)).finish()
}
