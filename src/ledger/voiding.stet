// Changes of buyer. A recall notice that isn't confirmed becomes void when its shipment goes to
// another customer, so that it's canceled and not sent.
part of ledger

pub fn Ledger.is_void(self, subject: Subject) -> Bool {
  @threads.get(subject) is some(thread) and thread.is_void
}

pub spec fn Ledger.voids_no_buyer(self, stocks: Map<Name, Stock>) -> Bool {
  every units: Delivery {
    if is_listed(units.consignment(), stocks) { not @is_void(:delivery(units)) }
  }
}

pub spec fn Ledger.voids_no_more(self, earlier: Ledger) -> Bool {
  every subject: Subject {
    if @is_void(subject) { earlier.is_void(subject) }
  }
}

// Voids each unconfirmed recall notice whose shipment is now another customer's, and revives each
// whose shipment has come back.
pub fn Ledger.follow_buyers(edit self, stocks: Map<Name, Stock>) {
  claim @voids_no_buyer(stocks)

  // It changes nothing else. So it leaves alone a shipment that's withdrawn, set aside or unread.
  claim every subject: Subject { @watches(subject) == (old self).watches(subject) }
  claim every subject, earlier in old @threads {
    @threads.get(subject) is some(thread) and thread.has_followed_buyer(earlier, subject, stocks)
  }

  claim @has_same_releases(old self)

  if not @threads.any((_, thread) => thread.is_voidable()) { return }
  buyers = buyers_in(stocks)
  prove every units: Delivery {
    buyer = buyers.get((units.lot, units.shipment))
    (buyer == units.customer) == is_listed(units.consignment(), stocks)
      and (buyer is not none) == has_buyer(units.lot, units.shipment, stocks)
  }

  for subject, edit thread in @threads {
    invariant every other, before in old @threads {
      @threads.get(other) is some(now)
        and if _rest.has(other) {
          now == before
        } else {
          now.has_followed_buyer(before, other, stocks)
        }
    }

    spec earlier = thread
    if subject is :delivery(units)
        and thread.is_voidable()
        and buyers.get((units.lot, units.shipment)) is some(buyer) {
      thread.is_void = buyer != units.customer
    }

    prove thread.has_followed_buyer(earlier, subject, stocks)
  }
}

spec fn Thread.has_followed_buyer(
  self,
  earlier: Thread,
  subject: Subject,
  stocks: Map<Name, Stock>,
) -> Bool {
  is_void = match subject {
    :delivery(units) if is_listed(units.consignment(), stocks) => false
    :delivery(units) if has_buyer(units.lot, units.shipment, stocks) => earlier.is_voidable()
    else => earlier.is_void
  }

  @is_void == is_void
    and @heard == earlier.heard
    and @settled_count == earlier.settled_count
    and @open == earlier.open
}

pub spec fn is_listed(consignment: Consignment, stocks: Map<Name, Stock>) -> Bool {
  stocks.get(consignment.lot) is some(stock) and any shipment in stock.shipments {
    shipment.id == consignment.shipment and shipment.customer == consignment.customer
  }
}

spec fn has_buyer(lot: Name, shipment: Name, stocks: Map<Name, Stock>) -> Bool {
  stocks.get(lot) is some(stock) and any listed in stock.shipments { listed.id == shipment }
}

// Each sound shipment's buyer, by its lot and its id.
fn buyers_in(stocks: Map<Name, Stock>) -> Map<(Name, Name), Name> {
  claim every sold: Consignment {
    (result.get((sold.lot, sold.shipment)) == sold.customer) == is_listed(sold, stocks)
  }

  claim every key: (Name, Name) { result.has(key) == has_buyer(key.0, key.1, stocks) }

  var buyers = Map<(Name, Name), Name>()
  for lot, stock in stocks {
    invariant every sold: Consignment {
      (buyers.get((sold.lot, sold.shipment)) == sold.customer)
        == (is_listed(sold, stocks) and not _rest.has(sold.lot))
    }

    invariant every key: (Name, Name) {
      buyers.has(key) == (has_buyer(key.0, key.1, stocks) and not _rest.has(key.0))
    }

    spec earlier = buyers
    for at, shipment in stock.shipments {
      invariant every sold: Consignment {
        if sold.lot == lot {
          (buyers.get((lot, sold.shipment)) == sold.customer) == any done in stock.shipments[..at] {
            done.id == sold.shipment and done.customer == sold.customer
          }
        } else {
          buyers.get((sold.lot, sold.shipment)) == earlier.get((sold.lot, sold.shipment))
        }
      }

      invariant every key: (Name, Name) {
        buyers.has(key)
          == (earlier.has(key)
            or (key.0 == lot and any done in stock.shipments[..at] { done.id == key.1 }))
      }

      buyers[(lot, shipment.id)] = shipment.customer
    }
  }

  buyers
}
