// Fakes of the servers, as README.md describes them. They check the rules at every call.
import json { Json }
import server/scenarios { FakeResponse, PeerRequest, Peers }

pub data Sale { id: Text, customer: Text, quantity: Int, returned: Int = 0 }

pub data Shelf is Json {
  on_hand: Int = 0,
  scrapped: Int = 0,
  shipments: List<Sale> = [],
  held_by: List<Text> = [],
}

// A message that was acted on. Its `kind` names its server and its news.
data Landing { at: Moment, kind: Text, line: Text }

// Holds and recall notices are slow, so a release that's sent beside one lands first.
const slow_ms = 300

pub shared type World {
  pub shelves: Map<Text, Shelf>,
  pub last_moment_sales: Map<Text, Sale> = Map(),  // Each ships just before its lot is held.
  pub affected: Set<Text> = Set(),                 // The test sets this.
  pub recalled_units: Set<Text> = Set(),           // What customers believe to be recalled.
  pub held: Set<Text> = Set(),
  log: List<Landing> = [],
  states: Map<Text, Text> = Map(),
}

// The stock fits the demo's records, except that 10 units of CATH-1 are lost.
pub fn World.new() -> World {
  var world = World {
    shelves: Map.of_pairs([
      ("TUBE-1", Shelf { on_hand: 480, scrapped: 20 }),
      ("TUBE-2", Shelf { on_hand: 200 }),
      ("CATH-1", Shelf { on_hand: 285, scrapped: 5 }),
      ("CATH-2", Shelf { on_hand: 250 }),
      ("CATH-3", Shelf { on_hand: 200 }),
      ("PACK-1", Shelf { on_hand: 150 }),
    ]),
  }

  world.ship("CATH-1", Sale { id: "S1", customer: "Acme", quantity: 120 })
  world.ship("CATH-3", Sale { id: "S1", customer: "Acme", quantity: 80 })
  world.ship("PACK-1", Sale { id: "S2", customer: "Borealis", quantity: 60 })
  world
}

pub fn World.ship(edit self, lot: Str, sale: Sale) {
  expect not @held.has(lot)
  @shelves[lot].on_hand -= sale.quantity
  @shelves[lot].shipments.push(sale)
}

pub World is Peers {
  fn respond(edit self, request: PeerRequest) -> FakeResponse {
    expect request.header("authorization") == "Bearer {request.peer}-token"
    match (request.peer, request.route) {
      ("warehouse", ["PUT", "orders", id]) => {
        delay_ms = if request.text_at("action") == "hold" { slow_ms } else { 0 }
        if not @states.has(id) { @carry_out(request, request.at + Duration.from_ms(delay_ms)) }
        FakeResponse { ..@receipt(id, "delivered"), delay_ms }
      }
      ("warehouse", ["DELETE", "orders", id]) => @receipt(id, "canceled")
      ("warehouse", ["GET", "stock"]) => {
        lot = request.query["lot"]
        held_by: List<Text> = if @held.has(lot) { ["R-1"] } else { [] }
        FakeResponse { body: json.encode(Shelf { ..(@shelves.get(lot) else Shelf {}), held_by }) }
      }
      ("notices", ["PUT", "notices", id]) => {
        delay_ms = if request.text_at("kind") == "recall" { slow_ms } else { 0 }
        if not @states.has(id) { @notify(request, request.at + Duration.from_ms(delay_ms)) }
        FakeResponse { ..@receipt(id, "delivered"), delay_ms }
      }
      ("notices", ["DELETE", "notices", id]) => @receipt(id, "canceled")
      else => FakeResponse { status: 404 }
    }
  }
}

// The first call about an id decides its state for good.
fn World.receipt(edit self, id: Str, state: Str) -> FakeResponse {
  FakeResponse { body: "\{\"state\": \"{@states.get_or_insert(id, state)}\"\}" }
}

fn World.carry_out(edit self, order: PeerRequest, at: Moment) {
  lot = order.text_at("lot")
  action = order.text_at("action")
  expect order.text_at("recall") == "R-1"
  if action == "hold" {
    expect not @held.has(lot)
    if @last_moment_sales.swap_remove(lot) is some(sale) { @ship(lot, sale) }
    @held.add(lot)
  } else {
    expect action == "release" and @held.has(lot) and not @affected.has(lot)
    _ = @held.swap_remove(lot)
  }

  @log.push(Landing { at, kind: "{action} order", line: "{action} {lot}" })
}

fn World.notify(edit self, notice: PeerRequest, at: Moment) {
  lot = notice.text_at("lot")
  kind = notice.text_at("kind")
  units =
    "{notice.text_at("customer")} {notice.text_at("shipment")} {lot} {notice.int_at("quantity")}"
  if kind == "recall" {
    expect not @recalled_units.has(units)
    @recalled_units.add(units)
  } else {
    expect kind == "release" and @recalled_units.has(units) and not @affected.has(lot)
    _ = @recalled_units.swap_remove(units)
  }

  @log.push(Landing { at, kind: "{kind} notice", line: "{kind} {units}" })
}

// Returns what has landed since the last call, in order. Only neighbors of the same kind are
// sorted, since those calls are made side by side.
pub fn World.take_log(edit self) -> List<Text> {
  landings = replace(edit @log, []).sorted_by(landing => landing.at)
  var lines = List<Text>()
  for alike in landings.chunks_by(landing => landing.kind) {
    lines.append(alike.map(landing => landing.line).sorted())
  }

  lines
}
