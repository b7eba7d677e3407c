// Servers that are out, and calls that always fail for one lot or customer.
import server/scenarios {
  Behavior, FakeResponse, Peers, checkpoint, run_command, set_peer, set_peer_behavior,
}
import ../main { with_recall, with_records }
import ../models/factory { Factory, name_of }
import ./fakes { Sale, World }
import ./helpers { LotCount, Pick, Units, finish, from_tube_1, run_update, write_records }

with scenarios
with Peers = World()

test "releases wait for the next run if their server is out, but not if it refuses one message" {
  with_recall(() => {
    expect run_update("--suspect PACK-1", ["PACK-1"]).exit_code == 0
    (peer, path) = each(("warehouse", "/orders"), ("notices", "/notices"))
    (status, releases_sent) = each((401, 0), (422, 1))
    set_peer_behavior(peer, Behavior { path, response: :status(status) })

    since = checkpoint()
    expect run_update("--suspect CATH-3 --clear PACK-1", ["CATH-3"]).exit_code == 3
    calls = since.outgoing_calls("PUT {path}")
    expect calls.size == 1 + releases_sent and calls[0].contains("CATH-3")
  })
}

test "a large recall stops calling a server that is out, and finishes later" {
  with_recall(() => {
    for number in 0..40 {
      Peers.ship("CATH-3", Sale { id: "T{number}", customer: "Cedar", quantity: 1 })
    }

    set_peer("notices", :status(401))
    since = checkpoint()
    expect run_update("--suspect CATH-3", ["CATH-3"]).exit_code == 3
    expect since.outgoing_calls("PUT /notices").size == 16

    set_peer("notices", :ok)
    finish("", ["CATH-3"])
  })
}

test "a warehouse that hangs is given up on after one batch of each kind of call" {
  with_records(() => {
    write_records("r", Factory { lot_count: 17 })
    lots = List.filled_by(17, lot => name_of(lot))
    expect run_command("open r --id R-1 --reason Cracks").exit_code == 0

    set_peer("warehouse", :stall)
    since = checkpoint()
    expect run_update("--suspect {lots.join(" --suspect ")}", lots).exit_code == 3
    for kind in ["PUT /orders", "GET /stock"] {
      expect since.outgoing_calls(kind).any(call => call.contains("L15"))
      expect not since.outgoing_calls(kind).any(call => call.contains("L16"))
    }
  })
}

test "a customer who can't be reached doesn't keep back another's notice" {
  with_recall(() => {
    for number in 0..15 {
      Peers.ship("CATH-1", Sale { id: "T{number}", customer: "Acme", quantity: 1 })
    }

    Peers.stuck["notice Acme"] = FakeResponse { status: 502 }
    expect run_update("--suspect TUBE-1", from_tube_1).exit_code == 3
    expect Peers.recalls["R-1"].recalled_units() == Map.of_pairs([("Borealis S2 PACK-1", 60)])
  })
}

// ## Drawn calls that always fail

type Topic = order | stock | notice

table Fault   | status: Int | delay_ms: Int {
  refused     | 422         | 0
  throttled   | 429         | 0
  broken      | 500         | 0
  unreachable | 502         | 0
  dropped     | 0           | 0
  hung        | 504         | 20_000
}

// The calls about a run of neighboring lots fail, or those about their buyers.
data Jam { topic: Topic, first: Pick, count: Units, fault: Fault }
type Jams = List<Jam> where it.size <= 3

test "calls that always fail keep back only their own work" (
  cleared_count: LotCount,
  suspect_count: LotCount,
  jams: Jams,
) {
  set_time_limit(120s)
  with_records(() => {
    maker = Factory { lot_count: cleared_count + suspect_count }
    write_records("r", maker)

    // Each lot has one buyer, who is named after it.
    lots = List.filled_by(maker.lot_count, lot => name_of(lot))
    for at, lot in lots {
      Peers.shelves[lot] = fakes.Shelf { on_hand: 990 }
      Peers.ship(lot, Sale { id: "S1", customer: lot, quantity: at + 1 })
    }

    (suspects, cleared) = (lots[..suspect_count], lots[suspect_count..])
    expect run_command("open r --id R-1 --reason Cracks").exit_code == 0
    finish("--suspect {cleared.join(" --suspect ")}", cleared)

    for jam in jams {
      for lot in lots[jam.first % lots.size..].first_items(jam.count) {
        Peers.stuck["{jam.topic.name} {lot}"] = FakeResponse {
          status: jam.fault.status,
          delay_ms: jam.fault.delay_ms,
        }
      }
    }

    options = "--suspect {suspects.join(" --suspect ")} --clear {cleared.join(" --clear ")}"
    ran = run_update(options, suspects)
    standing = copy Peers.recalls["R-1"]
    recalled = standing.recalled_units()
    var is_finished = true
    for lot in lots {
      is_suspect = suspects.has(lot)
      can_order = not Peers.stuck.has("order {lot}")
      is_buyer_known = not (is_suspect and Peers.stuck.has("stock {lot}"))
      can_notify = is_buyer_known and not Peers.stuck.has("notice {lot}")
      expect (standing.held.has(lot) == is_suspect) == can_order
      expect (recalled.has("{lot} S1 {lot}") == is_suspect) == can_notify

      // Each failure is put down to its own lot.
      expect ran.stderr.contains("lot {lot} isn't confirmed") == (not can_order)
      expect ran.stderr.contains("the stock of lot {lot}:") == (not is_buyer_known)
      expect ran.stderr.contains("notice to {lot} ") == (is_buyer_known and not can_notify)
      if not (can_order and can_notify) { is_finished = false }
    }

    expect ran.exit_code == if is_finished { 0 } else { 3 }

    Peers.stuck.clear()
    finish("", suspects)
  })
}
