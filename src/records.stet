// The maker's production records: which lots were made, and which lots each one went into.
import csv
import graph
import system
import unicode

// A lot, a product or another id. Names are compared exactly, so a stray space is refused.
pub type Name = Text
  where is_name(it), "can't be blank, have a space at either end or have a control character"

fn is_name(text: Str) -> Bool {
  not text.is_empty()
    and unicode.trim(text) == text
    and not text.chars.any(char => char.is_unsafe_to_print())
}

pub proof fn name_is_one_line(name: Name) {
  claim not name.bytes.has('\n')

  if name.bytes.find('\n') is some(at) {
    utf8_chars_cut(name, at)
    utf8_chars_cut(name.bytes[at..], 1)
    prove utf8_chars(name.bytes[at..][..1]) == [10]
    prove utf8_chars(name).has(10)
    chars = name.char_list()
    prove chars.map(char => Int(u32(char))) == utf8_chars(name)
    prove every char in chars { Int(u32(char)) != 10 }
  }
}

pub type Quantity = Int where it >= 0
pub type PositiveQuantity = Int where it >= 1

// `passed_on` is how many of its units were assembled or repacked into the lots in `went_into`.
pub data Lot {
  product: Name,
  made: PositiveQuantity,
  passed_on: Quantity = 0,
  went_into: Set<Name> = Set(),
} where passed_on <= made

pub data Records { lots: Map<Name, Lot> }

pub type RecordFile = lots | assembly | repacking

pub RecordFile is Shown {
  fn text(self) -> LogLine { system.unquoted_line("{@name}.csv") }
}

pub type BadRecords =
  | unreadable(RecordFile, Text)
  | duplicate_lot(Name)
  | unknown_lot(RecordFile, Name)
  | overdrawn(Name)
  | repacked_count_differs(Name)
  | cycle(List<Name>)

pub BadRecords is Shown {
  fn text(self) -> LogLine {
    match self {
      :unreadable(file, reason) => "{file}: {system.unquoted_line(reason)}"
      :duplicate_lot(lot) => "lots.csv lists lot {lot} twice"
      :unknown_lot(file, lot) => "{file} names lot {lot}, which isn't in lots.csv"
      :overdrawn(lot) => "more units of lot {lot} went into other lots than were made"
      :repacked_count_differs(lot) =>
        "the units repacked into lot {lot} don't add up to its quantity in lots.csv"
      :cycle(lots) => "these lots go into each other in a circle: {lots.join(", ")}"
    }
  }
}

data LotRow is csv.Csv { lot: Name, product: Name, quantity: PositiveQuantity }

// A row of assembly.csv or repacking.csv. The quantity counts units of `from_lot`.
data Transfer is csv.Csv { from_lot: Name, to_lot: Name, quantity: PositiveQuantity }

// Any mistake refuses all of the records, since a skipped row could hide an affected lot.
pub fn parse(lots_csv: Str, assembly_csv: Str, repacking_csv: Str) -> Records {
  claim if succeeds {
    matches_rows(
      result,
      rows_of<LotRow>(:lots, lots_csv),
      rows_of<Transfer>(:assembly, assembly_csv) + rows_of<Transfer>(:repacking, repacking_csv),
    )
  }

  // Repacking neither makes nor destroys a unit.
  claim if succeeds {
    keeps_repacked_units(result, rows_of<Transfer>(:repacking, repacking_csv))
  }

  var records = with_lots(rows_of<LotRow>(:lots, lots_csv))
  records.add_all(:assembly, rows_of<Transfer>(:assembly, assembly_csv))

  repackings = rows_of<Transfer>(:repacking, repacking_csv)
  records.add_all(:repacking, repackings)

  records.check_repacked_counts(repackings)
  records.check_no_cycle()
  records
}

// The records have every lot, step and quantity that's in these rows, and nothing else.
spec fn matches_rows(records: Records, lots: [LotRow], transfers: [Transfer]) -> Bool {
  has_lots(records, lots)
    and every transfer in transfers {
      records.lots.has(transfer.from_lot) and records.lots.has(transfer.to_lot)
    }
    and every name, lot in records.lots {
      lot.passed_on == units_from(name, transfers) and every target: Name {
        lot.went_into.has(target) == has_step(transfers, name, target)
      }
    }
}

spec fn has_lots(records: Records, rows: [LotRow]) -> Bool {
  every row in rows {
    records.lots.get(row.lot) is some(lot)
      and lot.product == row.product
      and lot.made == row.quantity
  } and every name, _ in records.lots { rows.any(row => row.lot == name) }
}

spec fn has_step(transfers: [Transfer], source: Name, target: Name) -> Bool {
  transfers.any(transfer => transfer.from_lot == source and transfer.to_lot == target)
}

spec fn units_from(lot: Name, transfers: [Transfer]) -> Int {
  transfers.sum(transfer => if transfer.from_lot == lot { transfer.quantity } else { 0 })
}

spec fn units_into(lot: Name, transfers: [Transfer]) -> Int {
  transfers.sum(transfer => if transfer.to_lot == lot { transfer.quantity } else { 0 })
}

spec fn keeps_repacked_units(records: Records, repackings: [Transfer]) -> Bool {
  every transfer in repackings {
    records.lots.get(transfer.to_lot) is some(lot)
      and lot.made == units_into(transfer.to_lot, repackings)
  }
}

fn rows_of<Row: csv.Csv + Owned>(file: RecordFile, text: Str) -> List<Row> {
  if first_broken_cell(text) is some(line) {
    fail BadRecords.unreadable(file, "a cell has a line break or an unclosed quote, on line {line}")
  }

  csv.decode<Row>(text, ',') catch e { fail BadRecords.unreadable(file, "{e}") }
}

// Two stray quotes make one cell of the rows between them, and that looks just like a note of
// several lines. Returns the line on which such a cell starts, unless the CSV is invalid earlier.
fn first_broken_cell(text: Str) -> Int? {
  for at, line in text.lines() {
    if line.count(`"`) % 2 == 0 and not line.has('\r') { continue }
    _ = csv.rows(line, ',') catch e {
      return if e.kind == :unclosed_quote { at + 1 } else { none }
    }

    return at + 1  // The line is valid by itself, so its CR is inside a cell.
  }

  none
}

fn with_lots(rows: [LotRow]) -> Records {
  claim if succeeds { matches_rows(result, rows, []) }

  var records = Records { lots: Map() }
  for at, row in rows {
    invariant has_lots(records, rows[..at])

    if records.lots.has(row.lot) { fail BadRecords.duplicate_lot(row.lot) }
    records.lots[row.lot] = Lot { product: row.product, made: row.quantity }
  }

  records
}

fn Records.add_all(edit self, file: RecordFile, transfers: [Transfer]) {
  claim if succeeds { is_after(self, old self, transfers) }

  for at, transfer in transfers {
    invariant is_after(self, old self, transfers[..at])

    @add(file, transfer)
  }
}

// `now` is `was` with these transfers added.
spec fn is_after(now: Records, was: Records, transfers: [Transfer]) -> Bool {
  every name: Name { now.lots.has(name) == was.lots.has(name) }
    and every transfer in transfers {
      now.lots.has(transfer.from_lot) and now.lots.has(transfer.to_lot)
    }
    and every name, lot in now.lots {
      was.lots.get(name) is some(earlier)
        and lot.product == earlier.product
        and lot.made == earlier.made
        and lot.passed_on == earlier.passed_on + units_from(name, transfers)
        and every target: Name {
          lot.went_into.has(target)
            == (earlier.went_into.has(target) or has_step(transfers, name, target))
        }
    }
}

fn Records.add(edit self, file: RecordFile, transfer: Transfer) {
  if not @lots.has(transfer.to_lot) { fail BadRecords.unknown_lot(file, transfer.to_lot) }
  edit source =
    @lots.get(transfer.from_lot) else fail BadRecords.unknown_lot(file, transfer.from_lot)
  if transfer.quantity > source.made - source.passed_on {
    fail BadRecords.overdrawn(transfer.from_lot)
  }

  source.passed_on += transfer.quantity
  source.went_into.add(transfer.to_lot)
}

// Repacking neither makes nor destroys a unit. If it could, the reconciliation would lose units.
fn Records.check_repacked_counts(self, repackings: [Transfer]) {
  claim if succeeds { keeps_repacked_units(self, repackings) }

  var repacked = Map<Name, i128>()
  for at, transfer in repackings {
    invariant every lot: Name {
      (repacked.get(lot) else 0) == units_into(lot, repackings[..at])
    }

    repacked.get_or_insert(transfer.to_lot, 0) += transfer.quantity
  }

  for lot, quantity in repacked {
    if quantity != @lots[lot].made { fail BadRecords.repacked_count_differs(lot) }
  }
}

// In a circle, each lot could pass all of its units on, and none of them would be counted.
fn Records.check_no_cycle(self) {
  var steps = List<(Name, Name)>()
  for name, lot in @lots {
    for next in lot.went_into { steps.push((name, next)) }
  }

  if graph.dependency_order(@lots.keys(), steps) is :cycle(lots) { fail BadRecords.cycle(lots) }
}
