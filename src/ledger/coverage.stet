// Which shipped units have a notice. Each unit gets exactly one, however its shipment is corrected.
part of ledger

pub spec fn Ledger.covers(self, consignment: Consignment, unit: Int) -> Bool {
  any delivery: Delivery {
    @watches(:delivery(delivery)) and delivery.covers(consignment, unit)
  }
}

// A consignment's deliveries don't overlap, and leave no gap.
pub spec fn Ledger.counts_units_once(self) -> Bool {
  every delivery: Delivery {
    if @watches(:delivery(delivery)) {
      every other: Delivery {
        if @watches(:delivery(other)) and other != delivery {
          not other.covers(delivery.consignment(), delivery.units_before)
        }
      } and every unit in 0..delivery.units_before { @covers(delivery.consignment(), unit) }
    }
  }
}

pub spec fn Ledger.covers_shipments(self, stocks: Map<Name, Stock>) -> Bool {
  every lot, stock in stocks {
    every shipment in stock.shipments {
      every unit in 0..shipment.quantity {
        @covers(Consignment { lot, shipment: shipment.id, customer: shipment.customer }, unit)
      }
    }
  }
}

// What `counts_units_once` means for one unit.
pub proof fn no_unit_has_two_threads(ledger: Ledger, a: Delivery, b: Delivery, unit: Int) {
  require ledger.counts_units_once()
  require ledger.watches(:delivery(a)) and ledger.watches(:delivery(b))
  claim if a.covers(a.consignment(), unit) and b.covers(a.consignment(), unit) { a == b }
}

// Checks a ledger that was read from a file. Each delivery has to start where the last one of its
// consignment ended, and each count has to be one that could have been reached.
pub fn Ledger.is_intact(self) -> Bool {
  claim if result { @counts_units_once() }

  var covered = Covered()
  for subject, thread in @threads {
    invariant @has_all_of(covered)
    invariant every delivery: Delivery {
      if @watches(:delivery(delivery)) and not _rest.has(:delivery(delivery)) {
        delivery.units_before + delivery.quantity <= (covered.get(delivery.consignment()) else 0)
          and every other: Delivery {
            if @watches(:delivery(other))
                and not _rest.has(:delivery(other))
                and other != delivery {
              not other.covers(delivery.consignment(), delivery.units_before)
            }
          }
      }
    }

    if Size.of(thread.settled_count) is none { return false }
    if subject is :delivery(delivery) {
      edit units = covered.get_or_insert(delivery.consignment(), 0)
      if units != delivery.units_before { return false }
      units = units.checked_add(delivery.quantity) else return false
    }
  }

  true
}

// Watches the shipped units that no delivery covers yet.
pub fn Ledger.watch_shipments(edit self, records: Records, stocks: Map<Name, Stock>) {
  // No shipped unit is left out.
  claim if (old self).counts_units_once() { @covers_shipments(stocks) }

  // No notice is made up.
  claim every subject: Subject {
    if @watches(subject) and not (old self).watches(subject) {
      subject is :delivery(delivery) and was_shipped(delivery, records, stocks)
    }
  }

  claim @has_same_releases(old self)

  var covered = @covered_units()
  for lot, stock in stocks {
    invariant @has_within(covered)
    invariant if (old self).counts_units_once() { @counts_units_once() and @has_all_of(covered) }
    invariant every done, done_stock in stocks {
      _rest.has(done) or reaches(covered, done, done_stock.shipments)
    }

    invariant @has_added_shipments(old self, records, stocks)

    spec covered_earlier = covered
    for at, shipment in stock.shipments {
      invariant @has_within(covered)
      invariant if (old self).counts_units_once() { @counts_units_once() and @has_all_of(covered) }
      invariant every other: Consignment {
        (covered.get(other) else 0) >= (covered_earlier.get(other) else 0)
      }

      invariant reaches(covered, lot, stock.shipments[..at])
      invariant @has_added_shipments(old self, records, stocks)

      consignment = Consignment { lot, shipment: shipment.id, customer: shipment.customer }
      units_before = covered.get(consignment) else 0
      if shipment.quantity <= units_before { continue }
      delivery = Delivery {
        first_product: records.lots[lot].product,
        lot,
        shipment: shipment.id,
        customer: shipment.customer,
        units_before,
        quantity: shipment.quantity - units_before,
      }

      @threads[Subject.delivery(delivery)] = Thread {}
      covered[consignment] = shipment.quantity
    }
  }
}

// How many units of each consignment have a delivery.
type Covered = Map<Consignment, Quantity>

fn Ledger.covered_units(self) -> Covered {
  claim @has_within(result)
  claim if @counts_units_once() { @has_all_of(result) }

  var covered = Covered()
  for subject, _ in @threads {
    invariant every delivery: Delivery {
      if @watches(:delivery(delivery)) and not _rest.has(:delivery(delivery)) {
        delivery.units_before + delivery.quantity <= (covered.get(delivery.consignment()) else 0)
      }
    }

    invariant if @counts_units_once() { @has_all_of(covered) }

    if subject is :delivery(delivery) {
      edit units = covered.get_or_insert(delivery.consignment(), 0)
      units = max(units, delivery.units_before + delivery.quantity)
    }
  }

  covered
}

spec fn Ledger.has_within(self, covered: Covered) -> Bool {
  every delivery: Delivery {
    if @watches(:delivery(delivery)) {
      delivery.units_before + delivery.quantity <= (covered.get(delivery.consignment()) else 0)
    }
  }
}

spec fn Ledger.has_all_of(self, covered: Covered) -> Bool {
  every consignment, units in covered {
    every unit in 0..units { @covers(consignment, unit) }
  }
}

spec fn reaches(covered: Covered, lot: Name, shipments: [Shipment]) -> Bool {
  every shipment in shipments {
    shipment.quantity
      <= (covered.get(Consignment { lot, shipment: shipment.id, customer: shipment.customer })
        else 0)
  }
}

spec fn Ledger.has_added_shipments(
  self,
  earlier: Ledger,
  records: Records,
  stocks: Map<Name, Stock>,
) -> Bool {
  every subject, thread in earlier.threads { @threads.get(subject) == thread }
    and every subject: Subject {
      if @watches(subject) and not earlier.watches(subject) {
        subject is :delivery(delivery)
          and was_shipped(delivery, records, stocks)
          and @threads[subject].heard.is_empty()
      }
    }
}

spec fn was_shipped(delivery: Delivery, records: Records, stocks: Map<Name, Stock>) -> Bool {
  records.lots.get(delivery.lot) is some(lot)
    and lot.product == delivery.first_product
    and stocks.get(delivery.lot) is some(stock)
    and any shipment in stock.shipments {
      shipment.id == delivery.shipment
        and shipment.customer == delivery.customer
        and shipment.quantity == delivery.units_before + delivery.quantity
    }
}
