// A lead tells the tester where to look for something that a run counts, and has no example of. It
// isn't evidence, and nothing checks it.
import json { Json }
import ./history { Name, Transaction }
import ./timelines { Stray }

const leads_per_type = 10

// Transactions that all have to precede each other. `first` and `last` go by the log's order.
pub data Group is Json { transaction_count: Int, first: Name, last: Name }

// A committed read, and the first of its values that nothing appended.
pub data StrayValue is Json { transaction: Name, list: Name, value: Int }

pub type Lead = group(Group) | stray_value(StrayValue)
pub Lead is Json { tag = :member("type") }

// Picks the earliest of each type. A group has the positions of its transactions, in rising order.
pub fn earliest(transactions: [Transaction], groups: [List<Int>], strays: [Stray]) -> List<Lead> {
  var leads = List<Lead>()
  for members in groups.sorted_by(members => members[0]).first_items(leads_per_type) {
    (first, last) = (transactions[members[0]].id, transactions[members[members.size - 1]].id)
    leads.push(:group(Group { transaction_count: members.size, first, last }))
  }

  in_order = strays.sorted_by(stray => (stray.read.transaction, stray.read.operation))
  for Stray { read: place, value } in in_order.first_items(leads_per_type) {
    transaction = transactions[place.transaction]
    :read(seen) = transaction.operations[place.operation] else panic("only a read has values")
    leads.push(:stray_value(StrayValue { transaction: transaction.id, list: seen.list, value }))
  }

  leads
}
