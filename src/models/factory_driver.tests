// Takes the program and the model in factory.tests through the same drawn turns, and compares them.
// There are two recalls, and the stock and the records keep changing.
import server/scenarios { CommandResult, Peers, checkpoint, run_command, wait }
import ../main { with_records }
import ../scenes/fakes { Sale, World }
import ../scenes/helpers { Health, LotCount, Pick, Units, lines_of, set_health, write_records }
import ./factory { Factory, Inquiry, Row, name_of }

with scenarios
with Peers = World()

type Event =
  | ship(lot: Pick, customer: Pick, Units)
  | give_back(sale: Pick, Units)
  | correct(sale: Pick, Units)
  | lift_hold(Pick)
  | add_row(from: Pick, to: Pick, Units, is_repacking: Bool)
  | lose_row(Pick)
  | cut_rows(kept: Pick)
  | relabel_from(lot: Pick)

type Events = List<Event> where it.size <= 6
type Toggles = List<Pick> where it.size <= 2

// Some events, then a report on one of the recalls, and then its update.
data Turn {
  events: Events,
  is_second_recall: Bool,
  toggled: Toggles,
  accepts_corrections: Bool,
  outage: (Health, Health)?,
}

type Turns = List<Turn> where it.size <= 8

fn pick<T: Copy + Owned>(items: [T], at: Pick) -> T? { items.get(at % max(items.size, 1)) }

fn pick_sale(at: Pick) -> (Text, Int)? {
  var sales = List<(Text, Int)>()
  for lot, shelf in Peers.shelves {
    for index in 0..shelf.shipments.size { sales.push((lot, index)) }
  }

  pick(sales, at)
}

fn apply(event: Event, edit maker: Factory) {
  match event {
    :ship(at, customer, quantity) => {
      lot = name_of(at % maker.lot_count)
      id = "S{Peers.shelves[lot].shipments.size}"
      sale = Sale { id, customer: "C{customer % 2}", quantity }
      if quantity >= Peers.shelves[lot].on_hand { return }
      if Peers.held_by(lot).is_empty() { Peers.ship(lot, sale) }

      // Another leaves just before the lot's next hold.
      Peers.last_moment_sales[lot] = Sale { ..sale, id: "L{id}", quantity: 1 }
    }
    :give_back(at, units) => if pick_sale(at) is some((lot, index)) {
      sale = copy Peers.shelves[lot].shipments[index]
      returned = min(units, sale.quantity - sale.returned)
      Peers.shelves[lot].shipments[index].returned += returned
      Peers.shelves[lot].on_hand += returned
    }
    :correct(at, quantity) => if pick_sale(at) is some((lot, index)) {
      returned = Peers.shelves[lot].shipments[index].returned
      Peers.shelves[lot].shipments[index].quantity = max(quantity, returned)
    }
    :lift_hold(at) => {
      var holds = List<(Text, Text)>()
      for id, standing in Peers.recalls {
        for lot in standing.held { holds.push((id, lot)) }
      }

      if pick(holds, at) is some((id, lot)) { Peers.lift_hold(id, lot) }
    }
    :add_row(a, b, units, is_repacking) => {
      (from, to) = (a % maker.lot_count, b % maker.lot_count)
      row = Row { from: min(from, to), to: max(from, to), units, is_repacking }
      if from != to { maker.try_rows(maker.rows + [row]) }
    }
    :lose_row(at) => if pick(maker.rows, at) is some(lost) {
      maker.try_rows(maker.rows.filter(row => row != lost))
    }
    :cut_rows(kept) => maker.try_rows(copy maker.rows.first_items(kept))
    :relabel_from(at) => for lot in at % maker.lot_count..maker.lot_count {
      if not maker.relabeled.swap_remove(lot) { maker.relabeled.add(lot) }
    }
  }
}

// Each recall's folder is named by its id.
fn export_records(maker: Factory) {
  for lot in 0..maker.lot_count { Peers.products[name_of(lot)] = maker.product_of(lot) }
  for id in ["R-1", "R-2"] { write_records(id, maker) }
}

// Checks all that exit code 0 promises.
fn expect_finished(ran: CommandResult, maker: Factory, inquiry: Inquiry) {
  standing = copy Peers.recalls[inquiry.id]
  expect standing.held == Set.of(inquiry.affected.map(lot => name_of(lot)))

  // The fakes have refused any notice beyond the highest quantity that a shipment was given.
  var recalled = standing.recalled_units()
  for lot in standing.held {
    for sale in Peers.shelves[lot].shipments {
      expect (recalled.swap_remove(sale.label(lot)) else 0) >= sale.quantity
    }
  }

  expect recalled.is_empty()

  rows = lines_of(ran).filter(row => {
    row.words().get(1)?.starts_with("L") == true or row.starts_with("Total")
  })

  expect rows.filter(row => not row.starts_with("Product"))
    == maker.reconciliation(inquiry.affected, Peers.shelves)
}

// The user is shown just the losses that --accept-corrections would accept, each once.
fn expect_refused(ran: CommandResult, lost: factory.Lost) {
  expect ran.exit_code == 1 and ran.stderr.count("the records no longer say") == lost.steps.size
  for (from, to) in lost.steps {
    expect ran.stderr.contains("no longer say that lot {name_of(from)} went into {name_of(to)}")
  }
}

fn take_turn(turn: Turn, maker: Factory, edit inquiry: Inquiry) {
  toggled = Set.of(turn.toggled.map(at => at % maker.lot_count))
  var command = "update {inquiry.id}"
  for lot in toggled {
    command += " {if inquiry.suspects.has(lot) { "--clear" } else { "--suspect" }} {name_of(lot)}"
  }

  if turn.accepts_corrections { command += " --accept-corrections" }

  (warehouse, notices) = turn.outage else (Health.well, Health.well)
  set_health(warehouse, notices)
  _ = Peers.take_log()

  since = checkpoint()
  updated = inquiry.updated(maker, toggled, turn.accepts_corrections) catch lost {
    expect_refused(run_command(command), lost)
    expect since.outgoing_calls("").is_empty()
    return
  }

  inquiry = updated
  Peers.recalls[inquiry.id].affected = Set.of(inquiry.affected.map(lot => name_of(lot)))
  ran = run_command(command)
  if warehouse == :well and notices == :well {
    expect ran.exit_code == 0 and Peers.have_releases_come_last()
  }

  if ran.exit_code == 0 { expect_finished(ran, maker, inquiry) } else { expect ran.exit_code == 3 }

  // The fakes judge a message by when it arrives, so it has to arrive before the next turn.
  wait(1m)
}

fn check_report(maker: Factory, inquiry: Inquiry) {
  set_health(:well, :well)
  since = checkpoint()
  ran = run_command("report {inquiry.id}")
  expect since.outgoing_calls("").size == since.outgoing_calls("GET").size

  current = inquiry.updated(maker, Set(), accepts_corrections: false) catch lost {
    expect_refused(ran, lost)
    return
  }

  if ran.exit_code == 0 { expect_finished(ran, maker, current) } else { expect ran.exit_code == 3 }
}

test "two recalls keep every rule while the stock and the records change" (
  lot_count: LotCount,
  is_chain: Bool,
  history: List<Event>,
  turns: Turns,
) {
  set_time_limit(120s)
  with_records(() => {
    var maker = Factory { lot_count }
    Peers.shelves.clear()
    for lot in 0..lot_count {
      Peers.shelves[name_of(lot)] = fakes.Shelf { on_hand: 990, scrapped: lot }
      apply(:ship(lot, lot, lot + 1), edit maker)
      if is_chain and lot > 0 { apply(:add_row(lot - 1, lot, 5, false), edit maker) }
    }

    for event in history { apply(event, edit maker) }
    export_records(maker)
    expect run_command("open R-1 --id R-1 --reason Cracks").exit_code == 0
    expect run_command("open R-2 --id R-2 --reason Leaks").exit_code == 0

    var inquiries = [Inquiry { id: "R-1" }, Inquiry { id: "R-2" }]
    for turn in turns + last_turns {
      for event in turn.events { apply(event, edit maker) }
      export_records(maker)
      edit inquiry = inquiries[if turn.is_second_recall { 1 } else { 0 }]
      check_report(maker, inquiry)
      take_turn(turn, maker, edit inquiry)
    }
  })
}

// With the servers well again, one more update has to finish each recall.
const last_turns: List<Turn> = [false, true].map(is_second_recall => {
  Turn { events: [], is_second_recall, toggled: [], accepts_corrections: true, outage: none }
})
