// The maker's production records: which lots were made, and which lots each one went into.
import csv
import graph
import system
import unicode

// A lot, a product or another id. Names are compared exactly, so a stray space is refused.
pub type Name = Text
  where is_name(it), "can't be blank, have a space at either end or have a control character"

fn is_name(text: Str) -> Bool {
  not text.is_empty()
    and unicode.trim(text) == text
    and not text.chars.any(char => char.is_unsafe_to_print())
}

pub type Quantity = Int where it >= 0
pub type PositiveQuantity = Int where it >= 1

// `passed_on` is how many of its units were assembled or repacked into the lots in `went_into`.
pub data Lot {
  product: Name,
  made: PositiveQuantity,
  passed_on: Quantity = 0,
  went_into: Set<Name> = Set(),
} where passed_on <= made

pub data Records { lots: Map<Name, Lot> }

pub type RecordFile = lots | assembly | repacking

pub RecordFile is Shown {
  fn text(self) -> LogLine { system.unquoted_line("{@name}.csv") }
}

pub type BadRecords =
  | unreadable(RecordFile, Text)
  | duplicate_lot(Name)
  | unknown_lot(RecordFile, Name)
  | overdrawn(Name)
  | repacked_count_differs(Name)
  | cycle(List<Name>)

pub BadRecords is Shown {
  fn text(self) -> LogLine {
    match self {
      :unreadable(file, reason) => "{file}: {system.unquoted_line(reason)}"
      :duplicate_lot(lot) => "lots.csv lists lot {lot} twice"
      :unknown_lot(file, lot) => "{file} names lot {lot}, which isn't in lots.csv"
      :overdrawn(lot) => "more units of lot {lot} went into other lots than were made"
      :repacked_count_differs(lot) =>
        "the units repacked into lot {lot} don't add up to its quantity in lots.csv"
      :cycle(lots) => "these lots go into each other in a circle: {lots.join(", ")}"
    }
  }
}

data LotRow is csv.Csv { lot: Name, product: Name, quantity: PositiveQuantity }

// A row of assembly.csv or repacking.csv. The quantity counts units of `from_lot`.
data Transfer is csv.Csv { from_lot: Name, to_lot: Name, quantity: PositiveQuantity }

// Any mistake refuses all of the records, since a skipped row could hide an affected lot.
pub fn parse(lots_csv: Str, assembly_csv: Str, repacking_csv: Str) -> Records {
  var records = Records { lots: Map() }
  for row in rows_of<LotRow>(:lots, lots_csv) {
    if records.lots.has(row.lot) { fail BadRecords.duplicate_lot(row.lot) }
    records.lots[row.lot] = Lot { product: row.product, made: row.quantity }
  }

  for transfer in rows_of<Transfer>(:assembly, assembly_csv) { records.add(:assembly, transfer) }

  repackings = rows_of<Transfer>(:repacking, repacking_csv)
  for transfer in repackings { records.add(:repacking, transfer) }

  records.check_repacked_counts(repackings)
  records.check_no_cycle()
  records
}

fn rows_of<Row: csv.Csv + Owned>(file: RecordFile, text: Str) -> List<Row> {
  csv.decode<Row>(text, ',') catch e { fail BadRecords.unreadable(file, "{e}") }
}

fn Records.add(edit self, file: RecordFile, transfer: Transfer) {
  if not @lots.has(transfer.to_lot) { fail BadRecords.unknown_lot(file, transfer.to_lot) }
  edit source =
    @lots.get(transfer.from_lot) else fail BadRecords.unknown_lot(file, transfer.from_lot)
  if transfer.quantity > source.made - source.passed_on {
    fail BadRecords.overdrawn(transfer.from_lot)
  }

  source.passed_on += transfer.quantity
  source.went_into.add(transfer.to_lot)
}

// Repacking neither makes nor destroys a unit. If it could, the reconciliation would lose units.
fn Records.check_repacked_counts(self, repackings: [Transfer]) {
  var repacked = Map<Name, i128>()
  for transfer in repackings {
    repacked.get_or_insert(transfer.to_lot, 0) += transfer.quantity
  }

  for lot, quantity in repacked {
    if quantity != @lots[lot].made { fail BadRecords.repacked_count_differs(lot) }
  }
}

// In a circle, each lot could pass all of its units on, and none of them would be counted.
fn Records.check_no_cycle(self) {
  var links = List<(Name, Name)>()
  for name, lot in @lots {
    for next in lot.went_into { links.push((name, next)) }
  }

  if graph.dependency_order(@lots.keys(), links) is :cycle(lots) { fail BadRecords.cycle(lots) }
}
