// The text that the commands print.
import unicode
import ./ledger { Message }
import ./records { Records }
import ./tracing { Affected }

pub fn affected_table(records: Records, affected: Affected) -> Text {
  var rows: List<List<Text>> = [["Lot", "Product", "Made", "Affected because"]]
  for name, origin in affected {
    lot = records.lots[name]
    cause = if origin.through is some(source) { "{source} went into it" } else { "it is suspect" }
    rows.push([name, lot.product, "{lot.made}", cause])
  }

  unicode.format_table(rows, [:left, :left, :right])
}

pub fn deliveries(messages: [Message]) -> Text {
  messages.map(message => "Confirmed: {message.describe()}\n").join("")
}
