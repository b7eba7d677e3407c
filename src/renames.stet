// Customers' changes of name.
import json { Json }
import ./records { Name }
import ./stock { Shipment, Stock }

// `shipments` has the id of each shipment that the customer had a notice for at the time.
pub data Rename { from: Name, to: Name, shipments: Set<Name> }

pub Rename is Json

// The two names trade places, so different customers never end up with the same one.
pub fn Rename.swap(self, name: Name) -> Name {
  if name == @from { @to } else if name == @to { @from } else { name }
}

// The name that stands for a customer in their messages' ids, which no rename changes. If it did,
// an unconfirmed notice could land twice. Whoever takes a freed name doesn't take its ids.
pub fn name_in_ids(history: [Rename], customer: Name) -> Name {
  var name = customer
  for rename in reverse history { name = rename.swap(name) }
  name
}

// The warehouse may still list a shipment under a name that its buyer has given up. Taking that for
// another customer would send a second notice about the same units.
pub fn with_current_names(history: [Rename], take listed: Stock) -> Stock {
  if history.is_empty() { return listed }
  shipments =
    listed.shipments.map(shipment => Shipment { ..shipment, customer: buyer_of(history, shipment) })
  Stock { ..listed, shipments }
}

// Of those who have had both the listed name and this shipment id, it follows the latest.
fn buyer_of(history: [Rename], listed: Shipment) -> Name {
  var name = listed.customer
  for rename in history {
    if (rename.from == name or rename.to == listed.customer) and rename.shipments.has(listed.id) {
      name = rename.to
    }
  }

  name
}
