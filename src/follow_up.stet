// Accounts for every unit that was sent to each customer.
import ./ledger { Ledger }
import ./messages { Consignment, Purchase }
import ./recall { Recall }
import ./reconciliation
import ./records { Name, Records }
import ./replies { Reply }
import ./stock { Shipment, Stock }
import ./tracing { Affected }

// A unit is `due` if the customer has promised it, and the warehouse hasn't had it back.
pub type Figures {
  pub readonly told: i128 = 0,
  pub readonly sent: i128 = 0,
  pub readonly returned: i128 = 0,
  pub readonly destroyed: i128 = 0,
  pub readonly used: i128 = 0,
  pub readonly due: i128 = 0,
  pub readonly unanswered: i128 = 0,
}
  // Every unit sent is counted exactly once.
  claim @sent == @returned + @destroyed + @used + @due + @unanswered

  // No count goes below zero to make that balance.
  claim @returned >= 0 and @destroyed >= 0 and @used >= 0 and @due >= 0 and @unanswered >= 0

pub type Status = unread | untold | conflict | chase | waiting | unsure | done
pub data Row { figures: Figures, status: Status }
pub type Rows = Map<Purchase, Row>

// A purchase's sound shipments, taken together.
type Sales { sent: i128 = 0, returned: i128 = 0, has_untold: Bool = false }
  claim 0 <= @returned <= @sent

spec fn sound_shipments(stocks: Map<Name, Stock>, lot: Name) -> [Shipment] {
  if stocks.get(lot) is some(stock) { stock.shipments } else { [] }
}

spec fn sent_to(customer: Name, shipments: [Shipment]) -> Int {
  shipments.sum(shipment => if shipment.customer == customer { shipment.quantity } else { 0 })
}

spec fn returned_by(customer: Name, shipments: [Shipment]) -> Int {
  shipments.sum(shipment => if shipment.customer == customer { shipment.returned } else { 0 })
}

spec fn are_sales_of(sales: Sales?, customer: Name, shipments: [Shipment]) -> Bool {
  (sales is not none) == shipments.any(shipment => shipment.customer == customer)
    and (sales?.sent else 0) == sent_to(customer, shipments)
    and (sales?.returned else 0) == returned_by(customer, shipments)
}

spec fn is_true_row(
  row: Row,
  purchase: Purchase,
  recall: Recall,
  stocks: Map<Name, Stock>,
) -> Bool {
  opaque
  shipments = sound_shipments(stocks, purchase.lot)
  row.figures.told == recall.ledger.told_count(purchase)
    and row.figures.sent == sent_to(purchase.customer, shipments)
    and row.figures.returned == returned_by(purchase.customer, shipments)
    and row.counts(recall.reply_about(purchase))
}

// The reply is counted in full, or not at all if it has more units than the customer can have.
spec fn Row.counts(self, reply: Reply) -> Bool {
  Figures { sent, returned, destroyed, used, due, unanswered, .. } = @figures
  promised = max(reply.returning - returned, 0)
  if returned + reply.destroyed + reply.used + promised > sent {
    destroyed == 0 and used == 0 and due == 0 and @status != :done
  } else {
    destroyed == reply.destroyed
      and used == reply.used
      and due == promised
      and (@status != :done or due + unanswered == 0)
  }
}

spec fn still_out(rows: Rows, lot: Name) -> Int {
  rows.entry_list().sum(entry => {
    Figures { destroyed, used, due, unanswered, .. } = entry.value.figures
    if entry.key.lot == lot { destroyed + used + due + unanswered } else { 0 }
  })
}

// By their own word, each customer has destroyed or used all that the warehouse hasn't had back.
pub spec fn is_all_accounted_for(
  recall: Recall,
  affected: Affected,
  stocks: Map<Name, Stock>,
) -> Bool {
  every purchase: Purchase {
    shipments = sound_shipments(stocks, purchase.lot)
    reply = recall.reply_about(purchase)
    if affected.has(purchase.lot)
        and shipments.any(shipment => shipment.customer == purchase.customer) {
      sent_to(purchase.customer, shipments)
        == returned_by(purchase.customer, shipments) + reply.destroyed + reply.used
    }
  }
}

pub fn rows_of(recall: Recall, affected: Affected, stocks: Map<Name, Stock>) -> Rows {
  claim every purchase: Purchase {
    result.has(purchase)
      == (affected.has(purchase.lot)
        and (recall.ledger.has_live_notice_for(purchase)
          or sound_shipments(stocks, purchase.lot)
            .any(shipment => shipment.customer == purchase.customer)))
  }

  claim every purchase, row in result { is_true_row(row, purchase, recall, stocks) }

  claim if every _, row in result { row.status == :done } {
    is_all_accounted_for(recall, affected, stocks)
  }

  claim every lot, _ in affected {
    still_out(result, lot) == not_returned(sound_shipments(stocks, lot))
  }

  told_counts = recall.ledger.told_counts()
  var all_sales = sales_of(recall.ledger, stocks)
  spec shipped = all_sales
  for purchase, _ in told_counts {
    invariant every other: Purchase {
      all_sales.has(other)
          == (shipped.has(other) or (told_counts.has(other) and not _rest.has(other)))
        and (all_sales.get(other) else Sales {}) == (shipped.get(other) else Sales {})
    }

    invariant every lot: Name {
      kept_in(all_sales.entry_list(), lot) == kept_in(shipped.entry_list(), lot)
    }

    _ = all_sales.get_or_insert(purchase, Sales {})
  }

  prove every purchase, sales in all_sales {
    sales.sent == sent_to(purchase.customer, sound_shipments(stocks, purchase.lot))
      and sales.returned == returned_by(purchase.customer, sound_shipments(stocks, purchase.lot))
  }

  var rows = Rows()
  for purchase, sales in all_sales {
    invariant every other: Purchase {
      rows.has(other) == (all_sales.has(other) and not _rest.has(other) and affected.has(other.lot))
    }

    invariant every other, row in rows { is_true_row(row, other, recall, stocks) }
    invariant every lot, _ in affected {
      still_out(rows, lot) + kept_in(_rest.entry_list(), lot)
        == kept_in(all_sales.entry_list(), lot)
    }

    if affected.has(purchase.lot) {
      told = told_counts.get(purchase) else 0
      row = row_of(told, sales, recall.reply_about(purchase), stocks.get(purchase.lot))
      prove is_true_row(row, purchase, recall, stocks)
      prove not rows.has(purchase)
      rows[purchase] = row
    }
  }

  prove every purchase: Purchase {
    shipments = sound_shipments(stocks, purchase.lot)
    reply = recall.reply_about(purchase)
    if affected.has(purchase.lot)
        and shipments.any(shipment => shipment.customer == purchase.customer) {
      rows.get(purchase) is some(row)
        and is_true_row(row, purchase, recall, stocks)
        and (row.status != :done
          or sent_to(purchase.customer, shipments)
            == returned_by(purchase.customer, shipments) + reply.destroyed + reply.used)
    }
  }

  rows
}

pub proof fn rows_add_up_to_shipped(
  recall: Recall,
  records: Records,
  affected: Affected,
  stocks: Map<Name, Stock>,
  lot: Name,
) {
  require every name, _ in affected { records.lots.has(name) }
  claim if reconciliation.reconcile(recall.id, records, affected, stocks).get(lot) is some(tally) {
    still_out(rows_of(recall, affected, stocks), lot) == tally.shipped
  }
}

spec fn not_returned(shipments: [Shipment]) -> Int {
  shipments.sum(shipment => shipment.quantity - shipment.returned)
}

spec fn kept_in(entries: [MapEntry<Purchase, Sales>], lot: Name) -> Int {
  entries.sum(entry => if entry.key.lot == lot {
    entry.value.sent - entry.value.returned
  } else {
    0
  })
}

fn sales_of(ledger: Ledger, stocks: Map<Name, Stock>) -> Map<Purchase, Sales> {
  claim every purchase: Purchase {
    are_sales_of(result.get(purchase), purchase.customer, sound_shipments(stocks, purchase.lot))
  }

  claim every lot: Name {
    kept_in(result.entry_list(), lot) == not_returned(sound_shipments(stocks, lot))
  }

  first_untold = ledger.first_untold_units()
  var all_sales = Map<Purchase, Sales>()
  for lot, stock in stocks {
    invariant every purchase: Purchase {
      done = if _rest.has(purchase.lot) { [] } else { sound_shipments(stocks, purchase.lot) }
      are_sales_of(all_sales.get(purchase), purchase.customer, done)
    }

    invariant every other: Name {
      kept_in(all_sales.entry_list(), other)
        == if _rest.has(other) { 0 } else { not_returned(sound_shipments(stocks, other)) }
    }

    spec earlier = all_sales
    for at, shipment in stock.shipments {
      invariant every purchase: Purchase {
        if purchase.lot == lot {
          are_sales_of(all_sales.get(purchase), purchase.customer, stock.shipments[..at])
        } else {
          all_sales.get(purchase) == earlier.get(purchase)
        }
      }

      invariant every other: Name {
        kept_in(all_sales.entry_list(), other)
          == if other == lot {
            not_returned(stock.shipments[..at])
          } else {
            kept_in(earlier.entry_list(), other)
          }
      }

      consignment = Consignment { lot, shipment: shipment.id, customer: shipment.customer }
      edit sales = all_sales.get_or_insert(Purchase { customer: shipment.customer, lot }, Sales {})
      sales.sent += shipment.quantity
      sales.returned += shipment.returned
      if (first_untold.get(consignment) else 0) < shipment.quantity { sales.has_untold = true }
    }
  }

  all_sales
}

// `stock` is none if the warehouse couldn't be asked, and then there are no sales.
fn row_of(told: i128, sales: Sales, reply: Reply, stock: read Stock?) -> Row {
  claim result.figures.told == told
    and result.figures.sent == sales.sent
    and result.figures.returned == sales.returned
  claim result.counts(reply)

  accounted = max(sales.returned, i128(reply.returning)) + i128(reply.destroyed) + i128(reply.used)
  is_conflict = accounted > sales.sent
  counted = if is_conflict { Reply {} } else { reply }
  due = max(i128(counted.returning) - sales.returned, 0)
  figures = Figures {
    told,
    sent: sales.sent,
    returned: sales.returned,
    destroyed: counted.destroyed,
    used: counted.used,
    due,
    unanswered: sales.sent - sales.returned - counted.destroyed - counted.used - due,
  }

  Row { figures, status: status_of(figures, sales.has_untold, is_conflict, stock) }
}

fn status_of(figures: Figures, has_untold: Bool, is_conflict: Bool, stock: read Stock?) -> Status {
  seen = stock else return :unread
  if has_untold { return :untold }
  if is_conflict { return :conflict }
  if figures.unanswered > 0 { return :chase }
  if figures.due > 0 { return :waiting }
  if seen.set_aside.is_empty() { :done } else { :unsure }
}

pub fn total(rows: Rows) -> Figures {
  var sum = Figures {}
  for _, row in rows {
    sum = Figures {
      told: sum.told + row.figures.told,
      sent: sum.sent + row.figures.sent,
      returned: sum.returned + row.figures.returned,
      destroyed: sum.destroyed + row.figures.destroyed,
      used: sum.used + row.figures.used,
      due: sum.due + row.figures.due,
      unanswered: sum.unanswered + row.figures.unanswered,
    }
  }

  sum
}
