// Works out which customer the warehouse means by a name, since it may be behind with a rename.
import ./ledger { Ledger }
import ./messages { Consignment }
import ./records { Name }
import ./renames { FormerName, Rename }
import ./stock { Shipment, Stock }

pub type Directory {
  former_names: List<FormerName>,  // In the order that they were given up.
  customers: Set<Name> = Set(),
  noticed: Set<Consignment> = Set(),
}

pub fn Directory.new(history: [Rename], ledger: Ledger) -> Directory {
  former_names = renames.former_names(history)
  if former_names.is_empty() { return Directory { former_names } }
  Directory {
    former_names,
    customers: ledger.customers_with_any_notice(),
    noticed: ledger.consignments_with_any_notice(),
  }
}

spec fn Directory.has_had(self, customer: Name, name: Name) -> Bool {
  customer == name or @former_names.has(FormerName { name, customer })
}

fn Directory.buyer_of(self, listed: Consignment) -> Name {
  // A notice never goes to someone who hasn't had the listed name.
  claim @has_had(result, listed.customer)

  // If any of those has a notice for the shipment, nobody else gets one.
  claim every customer: Name {
    if @has_had(customer, listed.customer) and @has_any_notice(customer, listed) {
      @has_any_notice(result, listed)
    }
  }

  // A former name is never taken for a new customer's.
  claim if @former_names.any(former => former.name == listed.customer) {
    @former_names.has(FormerName { name: listed.customer, customer: result })
      or @customers.has(result)
      or @noticed.has(listed)
  }

  name = listed.customer
  latest = @former_names.last_where(former => former.name == name) else return name
  if @noticed.has(listed) { return name }
  notified = @former_names.last_where(
    former => former.name == name and @has_any_notice(former.customer, listed)
  )
  if notified is some(former) { return former.customer }
  if @customers.has(name) { name } else { latest.customer }
}

fn Directory.has_any_notice(self, customer: Name, listed: Consignment) -> Bool {
  @noticed.has(Consignment { ..listed, customer })
}

// Puts each shipment under its buyer's present name, and adds the names that it replaces to `met`.
pub fn Directory.with_buyers(
  self,
  lot: Name,
  take listed: Stock,
  edit met: Set<FormerName>,
) -> Stock {
  claim result == Stock { ..listed, shipments: result.shipments }
  claim result.shipments.size == listed.shipments.size and every at, shipment in listed.shipments {
    result.shipments[at] == Shipment { ..shipment, customer: result.shipments[at].customer }
      and @has_had(result.shipments[at].customer, shipment.customer)
  }

  if @former_names.is_empty() { return listed }
  shipments = listed.shipments.map(shipment => {
    consignment = Consignment { lot, shipment: shipment.id, customer: shipment.customer }
    Shipment { ..shipment, customer: @buyer_of(consignment) }
  })

  for at, shipment in shipments {
    name = listed.shipments[at].customer
    if name != shipment.customer { met.add(FormerName { name, customer: shipment.customer }) }
  }

  Stock { ..listed, shipments }
}
