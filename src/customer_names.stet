// Works out which customer the warehouse means by a name, since it may be behind with a rename.
import ./ledger { Ledger }
import ./messages { Consignment }
import ./records { Name }
import ./renames { Rename }
import ./stock { Shipment, Stock }

// `customer` is the present name of someone who used to be called `name`.
pub data FormerName { name: Name, customer: Name }

// They're in the order that they were given up. A customer who goes back to an earlier name forgets
// those that they've had since, which may have been another buyer's all along.
fn former_names_in(history: [Rename]) -> List<FormerName> {
  var names = List<FormerName>()
  for rename in history {
    if names.find(FormerName { name: rename.to, customer: rename.from }) is some(at) {
      since = names.split_off(at)
      names.append(since.filter(former => former.customer != rename.from))
    } else {
      names.push(FormerName { name: rename.from, customer: rename.from })
    }

    for edit former in names {
      if former.customer == rename.from { former.customer = rename.to }
    }
  }

  names
}

// `customers` has the present name of everyone with any notice, and `noticed` their consignments.
pub type CustomerNames {
  former_names: List<FormerName>,  // In the order that they were given up.
  customers: Set<Name> = Set(),
  noticed: Set<Consignment> = Set(),
}

pub fn CustomerNames.new(history: [Rename], ledger: Ledger) -> CustomerNames {
  former_names = former_names_in(history)

  // Each name then means just what it says, so nothing reads the other two fields. Filling them
  // would take two passes over a ledger that may have a million notices.
  if former_names.is_empty() { return CustomerNames { former_names } }
  CustomerNames {
    former_names,
    customers: ledger.customers_with_any_notice(),
    noticed: ledger.consignments_with_any_notice(),
  }
}

spec fn CustomerNames.has_had(self, customer: Name, name: Name) -> Bool {
  customer == name or @former_names.has(FormerName { name, customer })
}

fn CustomerNames.buyer_of(self, listed: Consignment) -> Name {
  // A notice never goes to someone who hasn't had the listed name.
  claim @has_had(result, listed.customer)

  // If any of those has a notice for the shipment, nobody else gets one.
  claim every customer: Name {
    if @has_had(customer, listed.customer) and @has_any_notice(customer, listed) {
      @has_any_notice(result, listed)
    }
  }

  // A former name is never taken for a new customer's.
  claim if @former_names.any(former => former.name == listed.customer) {
    @former_names.has(FormerName { name: listed.customer, customer: result })
      or @customers.has(result)
      or @noticed.has(listed)
  }

  // If it's nobody's former name, it's the customer who has it now, or else a new one.
  name = listed.customer
  latest = @former_names.last_where(former => former.name == name) else return name

  // First comes a customer with a notice for this shipment. Of several, it's the one who has the
  // name now, or else the last to give it up.
  if @noticed.has(listed) { return name }
  notified = @former_names.last_where(
    former => former.name == name and @has_any_notice(former.customer, listed)
  )
  if notified is some(former) { return former.customer }

  // Then comes whoever had the name last, which is the customer who has it now if there is one.
  if @customers.has(name) { name } else { latest.customer }
}

fn CustomerNames.has_any_notice(self, customer: Name, listed: Consignment) -> Bool {
  @noticed.has(Consignment { ..listed, customer })
}

// Puts each shipment under its buyer's present name, and adds the names that it replaces to `met`.
pub fn CustomerNames.with_buyers(
  self,
  lot: Name,
  take listed: Stock,
  edit met: Set<FormerName>,
) -> Stock {
  claim result == Stock { ..listed, shipments: result.shipments }
  claim result.shipments.size == listed.shipments.size and every at, shipment in listed.shipments {
    result.shipments[at] == Shipment { ..shipment, customer: result.shipments[at].customer }
      and @has_had(result.shipments[at].customer, shipment.customer)
  }

  if @former_names.is_empty() { return listed }
  shipments = listed.shipments.map(shipment => {
    consignment = Consignment { lot, shipment: shipment.id, customer: shipment.customer }
    Shipment { ..shipment, customer: @buyer_of(consignment) }
  })

  for at, shipment in shipments {
    name = listed.shipments[at].customer
    if name != shipment.customer { met.add(FormerName { name, customer: shipment.customer }) }
  }

  Stock { ..listed, shipments }
}
