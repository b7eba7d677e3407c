// Customers' changes of name.
import json { Json }
import system
import ./messages { Purchase }
import ./recall { Recall }
import ./records { Name }
import ./replies

pub data Rename { from: Name, to: Name }

// An earlier version also saved the ids of the customer's shipments, which nothing needs now. A
// recall.json that has them still opens, and loses them when it's next saved.
pub Rename is Json { removed = ["shipments"] }

// The two names trade places, so different customers never end up with the same one.
pub fn Rename.swap(self, name: Name) -> Name {
  if name == @from { @to } else if name == @to { @from } else { name }
}

pub type Refusal = unknown_customer(Name) | name_taken(Name)

pub Refusal is Shown {
  fn text(self) -> LogLine {
    match self {
      :unknown_customer(name) => system.unquoted_line("this recall has no notice for {name}")
      :name_taken(name) => system.unquoted_line(
        "this recall already has a notice for {name}, and two customers can't be merged"
      )
    }
  }
}

// All that was `from`'s in `earlier` is now `to`'s, and nothing else has changed.
pub spec fn has_renamed(recall: Recall, earlier: Recall, from: Name, to: Name) -> Bool {
  recall.ledger.has_moved(earlier.ledger, from, to)
    and identical(recall, Recall {
      ..earlier,
      ledger: recall.ledger,
      replies: recall.replies,
      renames: recall.renames,
    })
    and recall.renames.last() is some(latest)
    and (latest.from, latest.to) == (from, to)
    and identical(recall.renames[..recall.renames.size - 1], earlier.renames[..])
    and every purchase: Purchase {
      now = if purchase.customer == from { Purchase { ..purchase, customer: to } } else { purchase }
      if purchase.customer != to {
        recall.ledger.told_count(now) == earlier.ledger.told_count(purchase)
          and recall.reply_about(now) == earlier.reply_about(purchase)
      }
    }
}

// Returns how many of the customer's units are told, over all lots.
pub fn record(edit recall: Recall, from: Name, to: Name) -> i128 {
  claim succeeds
    == ((old recall.ledger).has_any_notice_for(from)
      and not (old recall.ledger).has_any_notice_for(to))
  claim if succeeds {
    has_renamed(recall, old recall, from, to) and result == recall.ledger.told_to(to)
  }

  claim if (old recall.ledger).counts_units_once() { recall.ledger.counts_units_once() }

  customers = recall.ledger.customers_with_any_notice()
  if not customers.has(from) { fail Refusal.unknown_customer(from) }
  if customers.has(to) { fail Refusal.name_taken(to) }

  rename = Rename { from, to }
  recall.ledger.rename(rename)
  recall.replies = replies.renamed(recall.replies, rename)
  recall.renames.push(rename)
  recall.ledger.told_total(to)
}

// The name that stands for a customer in their messages' ids, which no rename changes. If it did,
// an unconfirmed notice could land twice. Whoever takes a freed name doesn't take its ids.
pub fn name_in_ids(history: [Rename], customer: Name) -> Name {
  claim result == undone(history, customer)

  var name = customer
  for at, rename in reverse history {
    invariant undone(history[..at], name) == undone(history, customer)

    name = rename.swap(name)
  }

  name
}

pub spec fn undone(history: [Rename], name: Name) -> Name {
  latest = history.last() else return name
  undone(history[..history.size - 1], latest.swap(name))
}

pub proof fn names_stay_apart(history: [Rename], a: Name, b: Name) {
  claim if a != b { undone(history, a) != undone(history, b) }

  if history.last() is some(latest) {
    names_stay_apart(history[..history.size - 1], latest.swap(a), latest.swap(b))
  }
}
