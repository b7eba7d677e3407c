// A slow model of replies, renames and the follow-up, which keeps track of each unit by itself.
import ../scenes/fakes { Sale, Shelf }

data Unit { customer: Text, lot: Text, shipment: Text, number: Int }

// `is_recalled` goes by the unit's last confirmed notice. `is_canceled` means that its recall
// notice was called off, because its shipment went to another customer.
data Word {
  is_recalled: Bool = false,
  was_ever_recalled: Bool = false,
  is_unconfirmed: Bool = false,
  is_canceled: Bool = false,
}

data Tenure { name: Text, since: Int }

pub type Buyers {
  words: Map<Unit, Word> = Map(),
  replies: Map<(Text, Text), [Int; 3]> = Map(),  // Returning, destroyed and used.
  names: Map<Text, List<Tenure>> = Map(),        // Each customer's names, under the last of them.
  time: Int = 0,
}

pub fn Buyers.new() -> Buyers { Buyers {} }

pub fn Buyers.buyer_of(self, sale: Sale, lot: Str) -> Text {
  var ranked = List<(Bool, Int, Text)>()
  for customer, tenures in @names {
    tenure = tenures.first_where(tenure => tenure.name == sale.customer) else continue
    has_notice = @words.has(Unit { customer, lot, shipment: sale.id, number: 0 })
    ranked.push((has_notice, tenure.since, customer))
  }

  ranked.max()?.2 else sale.customer
}

fn Buyers.units_of(self, sale: Sale, lot: Str) -> List<Unit> {
  List.filled_by(sale.quantity, number => Unit {
    customer: @buyer_of(sale, lot),
    lot,
    shipment: sale.id,
    number,
  })
}

fn Buyers.is_told(self, unit: Unit) -> Bool {
  @words.get(unit) is some(word) and word.is_recalled and not word.is_unconfirmed
}

pub fn Buyers.is_all_confirmed(self) -> Bool { @words.all((_, word) => not word.is_unconfirmed) }

pub fn Buyers.told(self, customer: Str, lot: Str) -> Int {
  @words.count((unit, _) => unit.customer == customer and unit.lot == lot and @is_told(unit))
}

// What the notice server should have in force, under each sale's label.
pub fn Buyers.recalled_units(self) -> Map<Text, Int> {
  var counts = Map<Text, Int>()
  for unit, word in @words {
    if word.is_recalled {
      counts.increment("{unit.customer} {unit.shipment} {unit.lot}")
    }
  }

  counts
}

// `shelves` has the affected lots whose stock can be read. No notice gets to the `unreachable`.
pub fn Buyers.update(edit self, affected: [Text], shelves: Map<Text, Shelf>, unreachable: [Text]) {
  for lot, shelf in shelves {
    for sale in shelf.shipments.filter(sale => sale.garbled is none) {
      buyer = @buyer_of(sale, lot)
      _ = @names.get_or_insert(buyer, [Tenure { name: buyer, since: @time }])
      for unit in @units_of(sale, lot) { _ = @words.get_or_insert(unit, Word {}) }
      for unit, edit word in @words {
        if unit.lot != lot or unit.shipment != sale.id { continue }
        if unit.customer == buyer {
          word.is_canceled = false
        } else if not word.is_recalled and (word.is_unconfirmed or not word.was_ever_recalled) {
          word.is_canceled = true
        }
      }
    }
  }

  for unit, edit word in @words {
    word.is_unconfirmed = not word.is_canceled and word.is_recalled != affected.has(unit.lot)
    if word.is_unconfirmed and not unreachable.has(unit.customer) {
      word = Word { is_recalled: affected.has(unit.lot), was_ever_recalled: true }
      if not word.is_recalled {
        @replies.get_or_insert((unit.customer, unit.lot), [0; 3])[0] = 0
      }
    }
  }
}

// Returns the counts that are now saved, or none if the reply is refused.
pub fn Buyers.reply(edit self, customer: Text, lot: Text, given: [Int?]) -> [Int; 3]? {
  var counts = @replies.get((customer, lot)) else [0; 3]
  for at in 0..3 { counts[at] = given[at] else counts[at] }
  if @told(customer, lot) == 0 or counts.sum() > @told(customer, lot) { return none }
  @replies[(customer, lot)] = counts
  counts
}

pub fn Buyers.knows(self, customer: Str) -> Bool {
  @words.any((unit, _) => unit.customer == customer)
}

// Returns how many of their units were told beforehand.
pub fn Buyers.rename(edit self, from: Text, to: Text) -> Int {
  @time += 1
  var tenures = @names.swap_remove(from) else panic("the customer is known")
  if tenures.find_where(tenure => tenure.name == to) is some(at) { tenures.truncate(at) }
  @names[to] = tenures + [Tenure { name: to, since: @time }]

  var told = 0
  for unit in @words.keys().filter(unit => unit.customer == from) {
    if @is_told(unit) { told += 1 }
    if @words.swap_remove(unit) is some(word) { @words[Unit { ..unit, customer: to }] = word }
    if @replies.swap_remove((from, unit.lot)) is some(reply) { @replies[(to, unit.lot)] = reply }
  }

  told
}

// The lines that `customers` prints below its header. `customers` and `affected` are sorted.
pub fn Buyers.table(
  self,
  customers: [Text],
  affected: [Text],
  shelves: Map<Text, Shelf>,
) -> List<Text> {
  var lines = List<Text>(), totals = [0; 7], listed = Set<Text>(), not_done = Set<Text>()
  for customer in customers {
    for lot in affected {
      (figures, status) = @row(customer, lot, shelves) else continue
      lines.push("{customer} {lot} {figures.map(figure => "{figure}").join(" ")} {status}")
      for at in 0..7 { totals[at] += figures[at] }
      listed.add(customer)
      if status != "done" { not_done.add(customer) }
    }
  }

  lines.push("Total {totals.map(total => "{total}").join(" ")}")
  lines.push("Customers done: {listed.size - not_done.size} of {listed.size}")
  lines
}

fn Buyers.row(self, customer: Text, lot: Text, shelves: Map<Text, Shelf>) -> ([Int; 7], Text)? {
  entries = (shelves.get(lot) else Shelf {}).shipments
  sales = entries.filter(sale => sale.garbled is none and @buyer_of(sale, lot) == customer)
  has_notice = @words.any(
    (unit, word) => unit.customer == customer and unit.lot == lot and not word.is_canceled
  )
  if sales.is_empty() and not has_notice { return none }

  told = @told(customer, lot)
  if not shelves.has(lot) { return ([told, 0, 0, 0, 0, 0, 0], "unread") }

  sent = sales.sum(sale => sale.quantity)
  returned = sales.sum(sale => sale.returned)
  reply = @replies.get((customer, lot)) else [0; 3]
  due = max(reply[0] - returned, 0)
  unanswered = sent - returned - reply[1] - reply[2] - due
  statuses: List<(Text, Bool)> = [
    ("untold", sales.any(sale => @units_of(sale, lot).any(unit => not @is_told(unit)))),
    ("conflict", unanswered < 0),
    ("chase", unanswered > 0),
    ("waiting", due > 0),
    ("unsure", entries.any(sale => sale.garbled is not none)),
  ]
  status: Text = statuses.first_where(status => status.1)?.0 else "done"
  if unanswered < 0 {
    return ([told, sent, returned, 0, 0, 0, sent - returned], status)
  }

  ([told, sent, returned, reply[1], reply[2], due, unanswered], status)
}
