// Accounts for every unit that was sent to each customer.
import ./ledger { Consignment, Ledger, Purchase }
import ./recall { Recall }
import ./records { Name }
import ./replies { Reply }
import ./stock { Stock }
import ./tracing { Affected }

// A unit is `due` if the customer has promised it, and the warehouse hasn't had it back.
pub type Figures {
  pub readonly told: i128 = 0,
  pub readonly sent: i128 = 0,
  pub readonly returned: i128 = 0,
  pub readonly destroyed: i128 = 0,
  pub readonly used: i128 = 0,
  pub readonly due: i128 = 0,
  pub readonly unanswered: i128 = 0,
}

pub type Status = unread | untold | conflict | chase | waiting | unsure | done
pub data Row { figures: Figures, status: Status }
pub type Rows = Map<Purchase, Row>

// A purchase's sound shipments, taken together.
data Sales { sent: i128 = 0, returned: i128 = 0, has_untold: Bool = false }

pub fn rows_of(recall: Recall, affected: Affected, stocks: Map<Name, Stock>) -> Rows {
  told_counts = recall.ledger.told_counts()
  var all_sales = sales_of(recall.ledger, stocks)
  for purchase, _ in told_counts { _ = all_sales.get_or_insert(purchase, Sales {}) }

  var rows = Rows()
  for purchase, sales in all_sales {
    if affected.has(purchase.lot) {
      told = told_counts.get(purchase) else 0
      rows[purchase] = row_of(told, sales, recall.reply_about(purchase), stocks.get(purchase.lot))
    }
  }

  rows
}

fn sales_of(ledger: Ledger, stocks: Map<Name, Stock>) -> Map<Purchase, Sales> {
  first_untold = ledger.first_untold_units()
  var all_sales = Map<Purchase, Sales>()
  for lot, stock in stocks {
    for shipment in stock.shipments {
      consignment = Consignment { lot, shipment: shipment.id, customer: shipment.customer }
      edit sales = all_sales.get_or_insert(Purchase { customer: shipment.customer, lot }, Sales {})
      sales.sent += shipment.quantity
      sales.returned += shipment.returned
      if (first_untold.get(consignment) else 0) < shipment.quantity { sales.has_untold = true }
    }
  }

  all_sales
}

// `stock` is none if the warehouse couldn't be asked, and then there are no sales.
fn row_of(told: i128, sales: Sales, reply: Reply, stock: read Stock?) -> Row {
  accounted = max(sales.returned, i128(reply.returning)) + i128(reply.destroyed) + i128(reply.used)
  is_conflict = accounted > sales.sent
  counted = if is_conflict { Reply {} } else { reply }
  due = max(i128(counted.returning) - sales.returned, 0)
  figures = Figures {
    told,
    sent: sales.sent,
    returned: sales.returned,
    destroyed: counted.destroyed,
    used: counted.used,
    due,
    unanswered: sales.sent - sales.returned - counted.destroyed - counted.used - due,
  }

  Row { figures, status: status_of(figures, sales.has_untold, is_conflict, stock) }
}

fn status_of(figures: Figures, has_untold: Bool, is_conflict: Bool, stock: read Stock?) -> Status {
  seen = stock else return :unread
  if has_untold { return :untold }
  if is_conflict { return :conflict }
  if figures.unanswered > 0 { return :chase }
  if figures.due > 0 { return :waiting }
  if seen.set_aside.is_empty() { :done } else { :unsure }
}

pub fn total(rows: Rows) -> Figures {
  var sum = Figures {}
  for _, row in rows {
    sum = Figures {
      told: sum.told + row.figures.told,
      sent: sum.sent + row.figures.sent,
      returned: sum.returned + row.figures.returned,
      destroyed: sum.destroyed + row.figures.destroyed,
      used: sum.used + row.figures.used,
      due: sum.due + row.figures.due,
      unanswered: sum.unanswered + row.figures.unanswered,
    }
  }

  sum
}
