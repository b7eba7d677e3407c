// Which product a notice names.
//
// A delivery is a key in the ledger, so it can't be edited, and it keeps the product that the
// records first gave as `first_product`. If they later give another, an update saves that as the
// lot's correction, which overrides it. So only `to_send` says what belongs in a notice.
import ./ledger { Ledger }
import ./messages { Delivery }
import ./records { Name, Records }

// The latest product of each lot that was ever corrected. It outlasts the lot's row in the records.
pub type Corrections = Map<Name, Name>

pub fn to_send(corrections: Corrections, units: Delivery) -> Name {
  corrections.get(units.lot) else units.first_product
}

pub fn correct(edit corrections: Corrections, ledger: Ledger, records: Records) {
  // This goes for the notices that have been drawn up, and for any that these records lead to.
  claim every units: Delivery {
    if records.lots.get(units.lot) is some(lot) {
      to_send(corrections, units) == lot.product
        or (not ledger.watches(:delivery(units)) and units.first_product != lot.product)
    } else {
      to_send(corrections, units) == to_send(old corrections, units)
    }
  }

  outdated = lots_with_outdated_product(ledger, records)
  for name, lot in records.lots {
    invariant every other: Name {
      earlier = (old corrections).get(other)
      is_corrected = not _rest.has(other) and (outdated.has(other) or earlier is not none)
      if is_corrected and records.lots.get(other) is some(done) {
        corrections.get(other) == done.product
      } else {
        corrections.get(other) == earlier
      }
    }

    if outdated.has(name) or corrections.has(name) { corrections[name] = lot.product }
  }
}

fn lots_with_outdated_product(ledger: Ledger, records: Records) -> Set<Name> {
  claim every units: Delivery {
    if ledger.watches(:delivery(units)) and has_outdated_product(units, records) {
      result.has(units.lot)
    }
  }

  var lots = Set<Name>()
  for subject, _ in ledger.threads {
    invariant every units: Delivery {
      if ledger.watches(:delivery(units)) and not _rest.has(:delivery(units)) {
        not has_outdated_product(units, records) or lots.has(units.lot)
      }
    }

    if subject is :delivery(units) and has_outdated_product(units, records) { lots.add(units.lot) }
  }

  lots
}

fn has_outdated_product(units: Delivery, records: Records) -> Bool {
  records.lots.get(units.lot) is some(lot) and lot.product != units.first_product
}
