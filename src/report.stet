// The text that the commands print.
import unicode
import ./ledger { Message }
import ./recall { Recall }
import ./reconciliation { Tally }
import ./records { Name, Records }
import ./stock { Stock }
import ./tracing { Affected }

pub fn affected_table(records: Records, affected: Affected) -> Text {
  var rows: List<List<Text>> = [["Lot", "Product", "Made", "Affected because"]]
  for name, origin in affected {
    lot = records.lots[name]
    cause = if origin.through is some(source) { "{source} went into it" } else { "it is suspect" }
    rows.push([name, lot.product, "{lot.made}", cause])
  }

  unicode.format_table(rows, [:left, :left, :right])
}

pub fn deliveries(messages: [Message]) -> Text {
  if messages.is_empty() { return "" }
  messages.map(message => "Confirmed: {message.describe()}\n").join("") + "\n"
}

pub fn set_aside_entries(stocks: Map<Name, Stock>) -> List<Text> {
  var lines = List<Text>()
  for lot, stock in stocks {
    for entry in stock.set_aside {
      lines.push("entry {entry.place} in the shipments of lot {lot} is set aside: {entry.reason}")
    }
  }

  lines
}

pub fn summary(recall: Recall, records: Records, tallies: Map<Name, Tally>) -> Text {
  if recall.suspects.is_empty() { return "Recall {recall.id} has no suspect lots.\n" }

  var rows: List<List<Text>> = [
    [
      "Product", "Lot", "Made", "Passed on", "Surplus", "Affected", "Held", "Shipped", "Scrapped",
      "Unaccounted",
    ],
  ]
  lots = tallies.keys().sorted_by(lot => (records.lots[lot].product, lot))
  for product, product_lots in lots.group_by(lot => records.lots[lot].product) {
    for lot in product_lots { rows.push(tally_row(product, lot, tallies[lot])) }
    if product_lots.size > 1 {
      subtotal = reconciliation.total(product_lots.map(lot => tallies[lot]))
      rows.push(tally_row(product, "(all)", subtotal))
    }
  }

  total = reconciliation.total(tallies.values())
  rows.push(tally_row("Total", "", total))

  var text = "Recall {recall.id}. Suspect lots: {recall.suspects.keys().sorted().join(", ")}\n"
  text += unicode.format_table(rows, List.filled_by(rows[0].size, at => if at < 2 {
    unicode.Align.left
  } else {
    :right
  }))

  if total.surplus > 0 {
    text += "The warehouse has seen more units than the records allow. Check each lot with a surplus.\n"
  }

  text
}

fn tally_row(product: Str, lot: Str, tally: Tally) -> List<Text> {
  counts = [
    tally.made,
    tally.passed_on,
    tally.surplus,
    tally.affected(),
    tally.held,
    tally.shipped,
    tally.scrapped,
    tally.unaccounted,
  ]
  names: List<Text> = [product, lot]
  names + counts.map(count => "{count}")
}
