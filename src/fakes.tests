// Fakes of the servers, as README.md describes them. They check the rules at every call.
import server/scenarios { FakeResponse, PeerRequest, Peers }

// `affected` is set by the test, and `log` has a line for each message that was acted on.
pub shared type World {
  pub affected: Set<Text> = Set(),
  pub held: Set<Text> = Set(),
  pub log: List<Text> = [],
  states: Map<Text, Text> = Map(),
}

pub fn World.new() -> World { World {} }

pub World is Peers {
  fn respond(edit self, request: PeerRequest) -> FakeResponse {
    expect request.header("authorization") == "Bearer {request.peer}-token"
    match (request.peer, request.route) {
      ("warehouse", ["PUT", "orders", id]) => {
        if not @states.has(id) { @carry_out(request) }
        @receipt(id, "delivered")
      }
      ("warehouse", ["DELETE", "orders", id]) => @receipt(id, "canceled")
      else => FakeResponse { status: 404 }
    }
  }
}

// The first call about an id decides its state for good.
fn World.receipt(edit self, id: Str, state: Str) -> FakeResponse {
  FakeResponse { body: "\{\"state\": \"{@states.get_or_insert(id, state)}\"\}" }
}

fn World.carry_out(edit self, order: PeerRequest) {
  lot = order.text_at("lot")
  action = order.text_at("action")
  expect order.text_at("recall") == "R-1"
  if action == "hold" {
    expect not @held.has(lot)
    @held.add(lot)
  } else {
    expect action == "release" and @held.has(lot) and not @affected.has(lot)
    _ = @held.swap_remove(lot)
  }

  @log.push("{action} {lot}")
}

// Returns what was done since the last call, sorted, since calls are made side by side.
pub fn World.take_log(edit self) -> List<Text> { replace(edit @log, []).sorted() }
