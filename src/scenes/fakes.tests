// Fakes of the servers, as README.md describes them. They check the rules at every call.
import json { Json }
import server/scenarios { FakeResponse, PeerRequest, Peers }

// If a sale is `garbled`, the warehouse lists those bytes in its place.
pub data Sale {
  id: Text,
  customer: Text,
  quantity: Int,
  returned: Int = 0,
  garbled: List<u8>? = none,
}

pub Sale is Json

pub data Shelf { on_hand: Int = 0, scrapped: Int = 0, shipments: List<Sale> = [] }

// A message that was acted on. Its `kind` names its server and its news.
data Landing { at: Moment, kind: Text, line: Text }

// Holds and recall notices are slow, so a release that's sent beside one lands first.
const slow_ms = 300

// Where one recall stands. `notices` has the quantity of each recall notice that's in force, under
// its customer, shipment and lot.
pub data Standing {
  reason: Text,
  affected: Set<Text> = Set(),  // The test sets this.
  held: Set<Text> = Set(),
  lifted: Set<Text> = Set(),     // Lots whose hold somebody at the warehouse has removed.
  inherited: Set<Text> = Set(),  // Lots that a lost recall with the same id still holds.
  notices: Map<Text, List<Int>> = Map(),
}

pub fn Standing.recalled_units(self) -> Map<Text, Int> {
  Map.of_pairs(@notices.filter_map((units, quantities) => {
    if quantities.is_empty() { none } else { (units, quantities.sum()) }
  }))
}

pub fn Sale.label(self, lot: Str) -> Text { "{@customer} {@id} {lot}" }

pub shared type World {
  pub shelves: Map<Text, Shelf>,
  pub last_moment_sales: Map<Text, Sale> = Map(),  // Each ships just before its lot is held.
  pub recalls: Map<Text, Standing> =
    Map.of_pairs([("R-1", Standing { reason: "Cracks" }), ("R-2", Standing { reason: "Leaks" })]),
  most_reported: Map<Text, Int> = Map(),  // The highest quantity given for each sale's label.
  // Every call about one of these gets that response, and does nothing. A key is "order LOT",
  // "stock LOT" or "notice CUSTOMER".
  pub stuck: Map<Text, FakeResponse> = Map(),
  pub products: Map<Text, Text> = Map(),  // What the records call these lots. The test sets this.
  pub token: Text = "token",
  log: List<Landing> = [],
  pub states: Map<Text, Text> = Map(),
}

// The stock fits the demo's records, except that 10 units of CATH-1 are lost.
pub fn World.new() -> World {
  var world = World {
    shelves: Map.of_pairs([
      ("TUBE-1", Shelf { on_hand: 480, scrapped: 20 }),
      ("TUBE-2", Shelf { on_hand: 200 }),
      ("CATH-1", Shelf { on_hand: 285, scrapped: 5 }),
      ("CATH-2", Shelf { on_hand: 250 }),
      ("CATH-3", Shelf { on_hand: 200 }),
      ("PACK-1", Shelf { on_hand: 150 }),
    ]),
  }

  world.ship("CATH-1", Sale { id: "S1", customer: "Acme", quantity: 120 })
  world.ship("CATH-3", Sale { id: "S1", customer: "Acme", quantity: 80 })
  world.ship("PACK-1", Sale { id: "S2", customer: "Borealis", quantity: 60 })
  world
}

pub fn World.held_by(self, lot: Str) -> List<Text> {
  @recalls.keys().filter(id => @recalls[id].held.has(lot) or @recalls[id].inherited.has(lot))
}

// From now on the rules are checked for a new recall with this id. The servers forget nothing.
pub fn World.lose_recall(edit self, recall_id: Str) {
  edit lost = @recalls[recall_id]
  lost = Standing { reason: copy lost.reason, inherited: lost.inherited.union(lost.held) }
}

// From now on the rules are checked as if all that R-1 told `from` had been told to `to`.
pub fn World.move_notices(edit self, from: Str, to: Str) {
  for label in @most_reported.keys() {
    (customer_and_id, _) = label.cut_last(' ')
    if customer_and_id.cut_last(' ').0 != from { continue }
    moved = "{to}{label.trim_prefix(from)}"
    if @most_reported.swap_remove(label) is some(most) { @most_reported[moved] = most }
    edit notices = @recalls["R-1"].notices
    if notices.swap_remove(label) is some(in_force) { notices[moved] = in_force }
  }
}

// From now on `customer` may be told of this shipment, which is listed under a former name.
pub fn World.allow_new_name(edit self, lot: Str, id: Str, customer: Str) {
  sale = @shelves[lot].shipments.first_where(sale => sale.id == id) else panic("it's listed")
  edit most = @most_reported.get_or_insert(Sale { ..sale, customer }.label(lot), 0)
  most = max(most, sale.quantity)
}

pub fn World.lift_hold(edit self, recall_id: Str, lot: Str) {
  expect @recalls[recall_id].held.swap_remove(lot)
  @recalls[recall_id].lifted.add(lot)
}

pub fn World.ship(edit self, lot: Str, sale: Sale) {
  expect @held_by(lot).is_empty()
  @shelves[lot].on_hand -= sale.quantity
  @shelves[lot].shipments.push(sale)
}

pub World is Peers {
  fn respond(edit self, request: PeerRequest) -> FakeResponse {
    server = request.peer.trim_prefix("new-")  // Each server has a second address.
    expect request.header("authorization") == "Bearer {server}-{@token}"
    if topic_of(request) is some(topic) and @stuck.get(topic) is some(response) { return response }
    match (server, request.route) {
      ("warehouse", ["PUT", "orders", id]) => {
        delay_ms = if request.text_at("action") == "hold" { slow_ms } else { 0 }
        if not @states.has(id) { @carry_out(request, request.at + Duration.from_ms(delay_ms)) }
        FakeResponse { ..@receipt(id, "delivered"), delay_ms }
      }
      ("warehouse", ["DELETE", "orders", id]) => @receipt(id, "canceled")
      ("warehouse", ["GET", "stock"]) => @report_stock(request.query["lot"])
      ("notices", ["PUT", "notices", id]) => {
        delay_ms = if request.text_at("kind") == "recall" { slow_ms } else { 0 }
        if not @states.has(id) { @notify(request, request.at + Duration.from_ms(delay_ms)) }
        FakeResponse { ..@receipt(id, "delivered"), delay_ms }
      }
      ("notices", ["DELETE", "notices", id]) => @receipt(id, "canceled")
      else => FakeResponse { status: 404 }
    }
  }
}

fn topic_of(request: PeerRequest) -> Text? {
  match request.route {
    ["PUT", "orders", _] => "order {request.text_at("lot")}"
    ["GET", "stock"] => "stock {request.query["lot"]}"
    ["PUT", "notices", _] => "notice {request.text_at("customer")}"
    else => none
  }
}

// The first call about an id decides its state for good.
fn World.receipt(edit self, id: Str, state: Str) -> FakeResponse {
  FakeResponse { body: "\{\"state\": \"{@states.get_or_insert(id, state)}\"\}" }
}

fn World.report_stock(edit self, lot: Str) -> FakeResponse {
  shelf = copy (@shelves.get(lot) else Shelf {})
  for sale in shelf.shipments {
    edit most = @most_reported.get_or_insert(sale.label(lot), 0)
    if sale.garbled is none { most = max(most, sale.quantity) }
  }

  entries = shelf.shipments.map(sale => sale.garbled else json.encode(sale).into_bytes())
  body = concat([
    "\{\"on_hand\":{shelf.on_hand},\"scrapped\":{shelf.scrapped},\"shipments\":[",
    entries.join(","),
    "],\"held_by\":{json.encode(@held_by(lot))}\}",
  ])
  FakeResponse { binary_body: body }
}

fn World.carry_out(edit self, order: PeerRequest, at: Moment) {
  lot = order.text_at("lot")
  action = order.text_at("action")
  if @held_by(lot).is_empty() and @last_moment_sales.swap_remove(lot) is some(sale) {
    @ship(lot, sale)
  }

  edit recall = @recalls[order.text_at("recall")]
  was_lifted = recall.lifted.swap_remove(lot)
  _ = recall.inherited.swap_remove(lot)
  if action == "hold" {
    expect not recall.held.has(lot) and recall.affected.has(lot)
    recall.held.add(lot)
  } else {
    expect action == "release" and (recall.held.has(lot) or was_lifted)
    expect not recall.affected.has(lot)
    _ = recall.held.swap_remove(lot)
  }

  @log.push(Landing { at, kind: "{action} order", line: "{action} {lot}" })
}

fn World.notify(edit self, notice: PeerRequest, at: Moment) {
  lot = notice.text_at("lot")
  kind = notice.text_at("kind")
  units = "{notice.text_at("customer")} {notice.text_at("shipment")} {lot}"
  quantity = notice.int_at("quantity")
  edit recall = @recalls[notice.text_at("recall")]
  expect notice.text_at("reason") == recall.reason
  expect recall.affected.has(lot) == (kind == "recall")
  if @products.get(lot) is some(product) { expect notice.text_at("product") == product }

  edit in_force = recall.notices.get_or_insert(units, [])
  if kind == "recall" {
    in_force.push(quantity)
    expect in_force.sum() <= @most_reported[units]  // More would name some unit twice.
  } else {
    expect kind == "release"
    in_force.remove(in_force.find(quantity) else panic("a release notice follows a recall notice"))
  }

  @log.push(Landing { at, kind: "{kind} notice", line: "{kind} {units} {quantity}" })
}

// Returns what has landed since the last call, in order. Only neighbors of the same kind are
// sorted, since those calls are made side by side.
pub fn World.take_log(edit self) -> List<Text> {
  landings = replace(edit @log, []).sorted_by(landing => landing.at)
  var lines = List<Text>()
  for alike in landings.chunks_by(landing => landing.kind) {
    lines.append(alike.map(landing => landing.line).sorted())
  }

  lines
}

// Looks at what has landed since the last `take_log`.
pub fn World.have_releases_come_last(self) -> Bool {
  @log.all(early => @log.all(late => {
    late.at < early.at
      or (early.kind, late.kind) is not ("release order", "hold order")
        | ("release notice", "recall notice")
  }))
}
