// Accounts for every unit of the affected lots.
import ./records { Lot, Name, Records }
import ./stock { Stock }
import ./tracing { Affected }

// A unit that was `passed_on` is counted in the lot that it went into, which is affected too.
// `surplus` is how many more units the warehouse has seen than the records allow.
pub type Tally {
  pub readonly made: i128 = 0,
  pub readonly passed_on: i128 = 0,
  pub readonly surplus: i128 = 0,
  pub readonly held: i128 = 0,
  pub readonly shipped: i128 = 0,
  pub readonly scrapped: i128 = 0,
  pub readonly unaccounted: i128 = 0,
}
  // Every affected unit is counted exactly once.
  claim @made - @passed_on + @surplus == @held + @shipped + @scrapped + @unaccounted

  // No count goes below zero to make that balance.
  claim @held >= 0 and @shipped >= 0 and @scrapped >= 0 and @unaccounted >= 0 and @surplus >= 0

pub fn Tally.affected(self) -> i128 {
  claim result == @held + @shipped + @scrapped + @unaccounted

  @made - @passed_on + @surplus
}

// `stock` is none if the warehouse couldn't be asked.
fn tally_of(recall_id: Name, lot: Lot, stock: read Stock?) -> Tally {
  claim is_true_count(result, recall_id, lot, stock)

  var on_hand: i128 = 0, held: i128 = 0, shipped: i128 = 0, scrapped: i128 = 0
  if stock is some(seen) {
    on_hand = seen.on_hand
    if seen.held_by.has(recall_id) { held = on_hand }
    shipped = seen.shipments.sum(shipment => i128(shipment.quantity - shipment.returned))
    scrapped = seen.scrapped
  }

  missing = i128(lot.made - lot.passed_on) - on_hand - shipped - scrapped
  Tally {
    made: lot.made,
    passed_on: lot.passed_on,
    surplus: max(-missing, 0),
    held,
    shipped,
    scrapped,
    unaccounted: max(missing, 0) + on_hand - held,
  }
}

// Nothing counts as held, shipped or scrapped without the warehouse's word for it. Every unit on
// hand is counted, held or not, and a surplus adds no unit that wasn't seen.
spec fn is_true_count(tally: Tally, recall_id: Name, lot: Lot, stock: read Stock?) -> Bool {
  tally.made == lot.made
    and tally.passed_on == lot.passed_on
    and if stock is some(seen) {
      tally.held == (if seen.held_by.has(recall_id) { seen.on_hand } else { 0 })
        and tally.shipped == seen.shipments.sum(shipment => shipment.quantity - shipment.returned)
        and tally.scrapped == seen.scrapped
        and tally.held + tally.unaccounted >= seen.on_hand
        and (tally.surplus == 0 or tally.held + tally.unaccounted == seen.on_hand)
    } else {
      tally.unaccounted == lot.made - lot.passed_on and tally.surplus == 0
    }
}

pub fn reconcile(
  recall_id: Name,
  records: Records,
  affected: Affected,
  stocks: Map<Name, Stock>,
) -> Map<Name, Tally> {
  // Each affected lot is counted once, however many ways lead to it.
  claim every lot: Name { result.has(lot) == affected.has(lot) }
  claim every lot, tally in result {
    records.lots.has(lot) and is_true_count(tally, recall_id, records.lots[lot], stocks.get(lot))
  }

  var tallies = Map<Name, Tally>()
  for lot, _ in affected {
    tallies[lot] = tally_of(recall_id, records.lots[lot], stocks.get(lot))
  }

  tallies
}

pub fn total(tallies: [Tally]) -> Tally {
  claim result.made == tallies.sum(tally => tally.made)
  claim result.passed_on == tallies.sum(tally => tally.passed_on)
  claim result.surplus == tallies.sum(tally => tally.surplus)
  claim result.held == tallies.sum(tally => tally.held)
  claim result.shipped == tallies.sum(tally => tally.shipped)
  claim result.scrapped == tallies.sum(tally => tally.scrapped)
  claim result.unaccounted == tallies.sum(tally => tally.unaccounted)

  var sum = Tally {}
  for tally in tallies {
    sum = Tally {
      made: sum.made + tally.made,
      passed_on: sum.passed_on + tally.passed_on,
      surplus: sum.surplus + tally.surplus,
      held: sum.held + tally.held,
      shipped: sum.shipped + tally.shipped,
      scrapped: sum.scrapped + tally.scrapped,
      unaccounted: sum.unaccounted + tally.unaccounted,
    }
  }

  sum
}
