// A plain model of a maker's records and of a recall, for drawn tests. It shares no code with the
// program. Lots are known by their numbers.
import ../scenes/fakes { Shelf }

pub data Row { from: Int, to: Int, units: Int, is_repacking: Bool = false }

// Every row goes from a lot to a later one, so there's no circle.
pub data Factory { lot_count: Int, rows: List<Row> = [], relabeled: Set<Int> = Set() }

pub fn name_of(lot: Int) -> Text { "L{lot}" }

pub fn Factory.product_of(self, lot: Int) -> Text {
  "{if @relabeled.has(lot) { "Q" } else { "P" }}{lot % 3}"
}

pub fn Factory.made(self, lot: Int) -> Int {
  repacked = @rows.filter(row => row.is_repacking and row.to == lot).sum(row => row.units)
  if repacked > 0 { repacked } else { 1000 + lot }
}

pub fn Factory.passed_on(self, lot: Int) -> Int {
  @rows.filter(row => row.from == lot).sum(row => row.units)
}

// Does nothing if some lot would then pass on more units than were made.
pub fn Factory.try_rows(edit self, take rows: List<Row>) {
  changed = Factory { ..self, rows }
  if every lot in 0..@lot_count { changed.passed_on(lot) <= changed.made(lot) } { self = changed }
}

pub fn Factory.files(self) -> List<(Text, Text)> {
  var lots = "lot,product,quantity\n"
  for lot in 0..@lot_count { lots += "{name_of(lot)},{@product_of(lot)},{@made(lot)}\n" }

  var assembly = "from_lot,to_lot,quantity\n", repacking = copy assembly
  for row in @rows {
    line = "{name_of(row.from)},{name_of(row.to)},{row.units}\n"
    if row.is_repacking { repacking += line } else { assembly += line }
  }

  [("lots.csv", lots), ("assembly.csv", assembly), ("repacking.csv", repacking)]
}

pub fn Factory.affected_by(self, suspects: Set<Int>) -> List<Int> {
  var affected = List<Int>()
  for lot in 0..@lot_count {
    if suspects.has(lot) or @rows.any(row => row.to == lot and affected.has(row.from)) {
      affected.push(lot)
    }
  }

  affected
}

// `seen` has every row that an update has read, apart from those whose loss the user has accepted.
pub data Inquiry {
  id: Text,
  suspects: Set<Int> = Set(),
  affected: List<Int> = [],
  seen: List<Row> = [],
}

// The records should be refused, for having lost the steps between these pairs of lots.
pub data Lost { steps: Set<(Int, Int)> }

pub fn Inquiry.updated(
  self,
  factory: Factory,
  toggled: Set<Int>,
  accepts_corrections: Bool,
) -> Inquiry {
  suspects = @suspects.union(toggled).difference(@suspects.intersection(toggled))
  affected = factory.affected_by(suspects)
  var seen = copy factory.rows, steps = Set<(Int, Int)>()
  for earlier in @seen {
    if factory.rows.any(row => row.from == earlier.from and row.to == earlier.to) { continue }
    if not affected.has(earlier.from) {
      seen.push(earlier)
    } else if not accepts_corrections {
      steps.add((earlier.from, earlier.to))
    }
  }

  if not steps.is_empty() { fail Lost { steps } }
  Inquiry { id: @id, suspects, affected, seen }
}

// The reconciliation's rows once all of `lots` are held, with single spaces and no subtotals.
pub fn Factory.reconciliation(self, lots: [Int], shelves: Map<Text, Shelf>) -> List<Text> {
  var rows = List<Text>(), totals = List.filled(8, 0)
  for lot in lots {
    shelf = shelves[name_of(lot)]
    shipped = shelf.shipments.sum(sale => sale.quantity - sale.returned)
    seen = shelf.on_hand + shipped + shelf.scrapped
    left = @made(lot) - @passed_on(lot)
    affected = max(left, seen)
    counts = [
      @made(lot),
      @passed_on(lot),
      affected - left,
      affected,
      shelf.on_hand,
      shipped,
      shelf.scrapped,
      affected - seen,
    ]
    for at, count in counts { totals[at] += count }
    rows.push("{@product_of(lot)} {name_of(lot)} {spaced(counts)}")
  }

  rows.sort()
  if not lots.is_empty() { rows.push("Total {spaced(totals)}") }
  rows
}

fn spaced(counts: [Int]) -> Text { counts.map(count => "{count}").join(" ") }
