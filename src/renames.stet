// Customers' changes of name.
import json { Json }
import ./records { Name }
import ./stock { Shipment, Stock }

// `shipments` has the id of each shipment that the customer had a notice for at the time.
pub data Rename { from: Name, to: Name, shipments: Set<Name> }

pub Rename is Json

// The two names trade places, so different customers never end up with the same one.
pub fn Rename.swap(self, name: Name) -> Name {
  if name == @from { @to } else if name == @to { @from } else { name }
}

// The name that stands for a customer in their messages' ids, which no rename changes. If it did,
// an unconfirmed notice could land twice. Whoever takes a freed name doesn't take its ids.
pub fn name_in_ids(history: [Rename], customer: Name) -> Name {
  claim result == undone(history, customer)

  var name = customer
  for at, rename in reverse history {
    invariant undone(history[..at], name) == undone(history, customer)

    name = rename.swap(name)
  }

  name
}

pub spec fn undone(history: [Rename], name: Name) -> Name {
  latest = history.last() else return name
  undone(history[..history.size - 1], latest.swap(name))
}

pub proof fn names_stay_apart(history: [Rename], a: Name, b: Name) {
  claim if a != b { undone(history, a) != undone(history, b) }

  if history.last() is some(latest) {
    names_stay_apart(history[..history.size - 1], latest.swap(a), latest.swap(b))
  }
}

// The warehouse may still list a shipment under a name that its buyer has given up. Taking that for
// another customer would send a second notice about the same units.
pub fn with_current_names(history: [Rename], take listed: Stock) -> Stock {
  // Only names change, and only that of a shipment which was renamed from the name that it's under.
  claim result == Stock { ..listed, shipments: result.shipments }
  claim result.shipments.size == listed.shipments.size and every at, shipment in listed.shipments {
    result.shipments[at] == Shipment { ..shipment, customer: result.shipments[at].customer }
      and (result.shipments[at] == shipment or was_renamed(history, shipment))
  }

  if history.is_empty() { return listed }
  shipments =
    listed.shipments.map(shipment => Shipment { ..shipment, customer: buyer_of(history, shipment) })
  Stock { ..listed, shipments }
}

spec fn was_renamed(history: [Rename], listed: Shipment) -> Bool {
  any rename in history {
    rename.from == listed.customer and rename.shipments.has(listed.id)
  }
}

// Of those who have had both the listed name and this shipment id, it follows the latest.
fn buyer_of(history: [Rename], listed: Shipment) -> Name {
  claim result == listed.customer or was_renamed(history, listed)

  var name = listed.customer
  for rename in history {
    if (rename.from == name or rename.to == listed.customer) and rename.shipments.has(listed.id) {
      name = rename.to
    }
  }

  name
}
