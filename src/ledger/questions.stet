// What other modules ask about the customers' notices. Nothing here changes the ledger.
part of ledger

pub spec fn Ledger.is_told(self, consignment: Consignment, unit: Int) -> Bool {
  any delivery: Delivery {
    delivery.covers(consignment, unit) and @is_settled(:delivery(delivery), :recalled)
  }
}

pub spec fn Ledger.has_live_notice_for(self, purchase: Purchase) -> Bool {
  any delivery: Delivery { @has_live_notice(delivery) and delivery.is_of(purchase) }
}

spec fn Ledger.has_live_notice(self, delivery: Delivery) -> Bool {
  @threads.get(:delivery(delivery)) is some(thread) and thread.is_live()
}

pub spec fn Ledger.told_count(self, purchase: Purchase) -> Int {
  @threads.keys().sum(subject => @told_in(subject, purchase))
}

spec fn Ledger.told_in(self, subject: Subject, purchase: Purchase) -> Int {
  if subject is :delivery(delivery)
      and delivery.is_of(purchase)
      and @is_settled(subject, :recalled) {
    delivery.quantity
  } else {
    0
  }
}

// How many units are told, for each purchase that has a live notice.
pub fn Ledger.told_counts(self) -> Map<Purchase, i128> {
  claim every purchase: Purchase { (result.get(purchase) else 0) == @told_count(purchase) }
  claim every purchase: Purchase { result.has(purchase) == @has_live_notice_for(purchase) }

  var counts = Map<Purchase, i128>()
  for subject, thread in @threads {
    invariant every purchase: Purchase {
      (counts.get(purchase) else 0) + _rest.keys().sum(other => @told_in(other, purchase))
        == @told_count(purchase)
    }

    invariant every purchase, _ in counts { @has_live_notice_for(purchase) }
    invariant every delivery: Delivery {
      if @has_live_notice(delivery) and not _rest.has(:delivery(delivery)) {
        counts.has(delivery.purchase())
      }
    }

    if subject is :delivery(delivery) and thread.is_live() {
      edit told = counts.get_or_insert(delivery.purchase(), 0)
      if thread.is_told() { told += delivery.quantity }
    }
  }

  counts
}

pub spec fn Ledger.told_to(self, customer: Name) -> Int {
  @threads.keys().sum(subject => @told_in(subject, Purchase { customer, lot: subject.lot() }))
}

// How many of a customer's units are told, over all lots.
pub fn Ledger.told_total(self, customer: Name) -> i128 {
  claim result == @told_to(customer)

  var total: i128 = 0
  for subject, thread in @threads {
    if subject is :delivery(delivery) and delivery.customer == customer and thread.is_told() {
      total += delivery.quantity
    }
  }

  total
}

// The number of each consignment's first unit that isn't told. It's 0 for any that's left out.
pub fn Ledger.first_untold_units(self) -> Map<Consignment, Quantity> {
  var firsts = @covered_units()
  for subject, thread in @threads {
    if subject is :delivery(delivery) and not thread.is_told() {
      edit first = firsts[delivery.consignment()]
      first = min(first, delivery.units_before)
    }
  }

  firsts
}

// Any notice that was drawn up counts, whether or not it's confirmed or live.
pub spec fn Ledger.has_any_notice_for(self, customer: Name) -> Bool {
  any delivery: Delivery {
    @watches(:delivery(delivery)) and delivery.customer == customer
  }
}

pub fn Ledger.customers_with_any_notice(self) -> Set<Name> {
  claim every customer: Name { result.has(customer) == @has_any_notice_for(customer) }

  var customers = Set<Name>()
  for subject, _ in @threads {
    invariant every customer in customers { @has_any_notice_for(customer) }
    invariant every delivery: Delivery {
      if @watches(:delivery(delivery)) and not _rest.has(:delivery(delivery)) {
        customers.has(delivery.customer)
      }
    }

    if subject is :delivery(delivery) { customers.add(delivery.customer) }
  }

  customers
}

pub fn Ledger.consignments_with_any_notice(self) -> Set<Consignment> {
  var consignments = Set<Consignment>()
  for subject, _ in @threads {
    if subject is :delivery(delivery) { consignments.add(delivery.consignment()) }
  }

  consignments
}
