// The text that the commands print.
import unicode
import ./customer_names { FormerName }
import ./follow_up { Figures, Rows }
import ./messages { Message }
import ./recall { Recall }
import ./reconciliation { Tally }
import ./records { Name, Records }
import ./stock { Stock }
import ./tracing { Affected }

pub fn affected_table(records: Records, affected: Affected) -> Text {
  var rows: List<List<Text>> = [["Lot", "Product", "Made", "Affected because"]]
  for name, origin in affected {
    lot = records.lots[name]
    cause = if origin.through is some(source) { "{source} went into it" } else { "it is suspect" }
    rows.push([name, lot.product, "{lot.made}", cause])
  }

  unicode.format_table(rows, [:left, :left, :right])
}

pub fn deliveries(messages: [Message]) -> Text {
  if messages.is_empty() { return "" }
  messages.map(message => "Confirmed: {message.describe()}\n").join("") + "\n"
}

pub fn former_names(met: Set<FormerName>) -> List<Text> {
  met.map(
    former => "the warehouse's {former.name} is taken for {former.customer}, who had that name"
  )
}

pub fn set_aside_entries(stocks: Map<Name, Stock>) -> List<Text> {
  var lines = List<Text>()
  for lot, stock in stocks {
    for entry in stock.set_aside {
      lines.push("entry {entry.place} in the shipments of lot {lot} is set aside: {entry.reason}")
    }
  }

  lines
}

fn heading(recall: Recall) -> Text {
  if recall.suspects.is_empty() { return "Recall {recall.id} has no suspect lots.\n" }
  "Recall {recall.id}. Suspect lots: {recall.suspects.keys().sorted().join(", ")}\n"
}

// Lays out rows that have two names, then `count_columns` numbers, and then any words.
fn table_of_counts(rows: [List<Text>], count_columns: Int) -> Text {
  names: List<unicode.Align> = [:left, :left]
  unicode.format_table(rows, names + List.filled(count_columns, unicode.Align.right))
}

pub fn summary(recall: Recall, records: Records, tallies: Map<Name, Tally>) -> Text {
  if recall.suspects.is_empty() { return heading(recall) }

  var rows: List<List<Text>> = [
    [
      "Product", "Lot", "Made", "Passed on", "Surplus", "Affected", "Held", "Shipped", "Scrapped",
      "Unaccounted",
    ],
  ]
  lots = tallies.keys().sorted_by(lot => (records.lots[lot].product, lot))
  for product, product_lots in lots.group_by(lot => records.lots[lot].product) {
    for lot in product_lots { rows.push(tally_row(product, lot, tallies[lot])) }
    if product_lots.size > 1 {
      subtotal = reconciliation.total(product_lots.map(lot => tallies[lot]))
      rows.push(tally_row(product, "(all)", subtotal))
    }
  }

  total = reconciliation.total(tallies.values())
  rows.push(tally_row("Total", "", total))

  var text = heading(recall) + table_of_counts(rows, count_columns: 8)
  if total.surplus > 0 {
    text += "The warehouse has seen more units than the records allow. Check each lot with a surplus.\n"
  }

  text
}

fn tally_row(product: Str, lot: Str, tally: Tally) -> List<Text> {
  counts = [
    tally.made,
    tally.passed_on,
    tally.surplus,
    tally.affected(),
    tally.held,
    tally.shipped,
    tally.scrapped,
    tally.unaccounted,
  ]
  names: List<Text> = [product, lot]
  names + counts.map(count => "{count}")
}

pub fn customers(recall: Recall, rows: Rows) -> Text {
  if recall.suspects.is_empty() { return heading(recall) }

  var lines: List<List<Text>> = [
    [
      "Customer", "Lot", "Told", "Sent", "Returned", "Destroyed", "Used", "Due", "Unanswered",
      "Status",
    ],
  ]
  var is_done = Map<Name, Bool>()
  for purchase in rows.keys().sorted() {
    row = rows[purchase]
    lines.push(figures_row(purchase.customer, purchase.lot, row.figures) + [row.status.name])
    is_done[purchase.customer] = row.status == :done and is_done.get(purchase.customer) != false
  }

  lines.push(figures_row("Total", "", follow_up.total(rows)))
  heading(recall)
    + table_of_counts(lines, count_columns: 7)
    + "Customers done: {is_done.count((_, done) => done)} of {is_done.size}\n"
}

fn figures_row(customer: Str, lot: Str, figures: Figures) -> List<Text> {
  counts = [
    figures.told,
    figures.sent,
    figures.returned,
    figures.destroyed,
    figures.used,
    figures.due,
    figures.unanswered,
  ]
  names: List<Text> = [customer, lot]
  names + counts.map(count => "{count}")
}
