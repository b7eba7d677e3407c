// Which notices the customers get, in what order, and which product they name.
import server/scenarios { Peers, checkpoint, set_peer, wait, write_file }
import ../main { lots_csv, with_recall }
import ./fakes { Sale, World }
import ./helpers { finish, from_tube_1, from_tube_2, run_update, write_short_records }

with scenarios
with Peers = World()

test "customers hear once of each change, and not at all of units that stay recalled" {
  with_recall(() => {
    expect run_update("--suspect TUBE-1", from_tube_1).exit_code == 0
    expect Peers.take_log() == [
      "hold CATH-1",
      "hold CATH-2",
      "hold PACK-1",
      "hold TUBE-1",
      "recall Acme S1 CATH-1 120",
      "recall Borealis S2 PACK-1 60",
    ]

    since = checkpoint()
    expect run_update("", from_tube_1).exit_code == 0
    expect since.outgoing_calls("PUT").is_empty()

    expect run_update("--suspect TUBE-2 --clear TUBE-1", from_tube_2).exit_code == 0
    expect Peers.take_log() == [
      "hold CATH-3",
      "hold TUBE-2",
      "release CATH-1",
      "release TUBE-1",
      "recall Acme S1 CATH-3 80",
      "release Acme S1 CATH-1 120",
    ]

    Peers.ship("CATH-1", Sale { id: "S3", customer: "Acme", quantity: 7 })
    expect run_update("--suspect TUBE-1", from_tube_1 + from_tube_2).exit_code == 0
    expect Peers.take_log()
      == ["hold CATH-1", "hold TUBE-1", "recall Acme S1 CATH-1 120", "recall Acme S3 CATH-1 7"]
  })
}

test "a shipment that leaves just before its hold lands gets a notice" {
  with_recall(() => {
    Peers.last_moment_sales["CATH-2"] = Sale { id: "S9", customer: "Cedar", quantity: 5 }
    since = checkpoint()
    expect run_update("--suspect TUBE-1", from_tube_1).exit_code == 0
    notice = `{"recall":"R-1","reason":"Cracks","kind":"recall","customer":"Cedar",`
      + `"product":"Catheter","lot":"CATH-2","shipment":"S9","quantity":5}`
    expect since.outgoing_calls("PUT /notices").count(call => call.contains(notice)) == 1
  })
}

test "a corrected shipment gets a notice only for units that had none" {
  with_recall(() => {
    expect run_update("--suspect CATH-3", ["CATH-3"]).exit_code == 0
    _ = Peers.take_log()
    for quantity in [70, 80, 95, 95] {
      Peers.shelves["CATH-3"].shipments[0].quantity = quantity
      expect run_update("", ["CATH-3"]).exit_code == 0
    }

    expect Peers.take_log() == ["recall Acme S1 CATH-3 15"]
  })
}

test "a customer who never got the recall notice hears nothing when the lot is cleared" {
  with_recall(() => {
    set_peer("notices", :down)
    expect run_update("--suspect CATH-3", ["CATH-3"]).exit_code == 3

    set_peer("notices", :ok)
    expect run_update("--clear CATH-3", []).exit_code == 0
    expect Peers.take_log() == ["hold CATH-3", "release CATH-3"]
  })
}

test "a recall notice that arrived unconfirmed is followed by a release notice" {
  with_recall(() => {
    set_peer("notices", :late(5s))
    expect run_update("--suspect CATH-3", ["CATH-3"]).exit_code == 3
    wait(1m)

    set_peer("notices", :ok)
    expect run_update("--clear CATH-3", []).exit_code == 0
    expect Peers.take_log()
      == ["hold CATH-3", "recall Acme S1 CATH-3 80", "release CATH-3", "release Acme S1 CATH-3 80"]
  })
}

test "a recall that had to wait for an unconfirmed release lands before any new release" {
  with_recall(() => {
    expect run_update("--suspect CATH-3 --suspect PACK-1", ["CATH-3", "PACK-1"]).exit_code == 0
    for peer in ["warehouse", "notices"] { set_peer(peer, :late(5s)) }
    expect run_update("--clear CATH-3", ["PACK-1"]).exit_code == 3
    wait(1m)
    _ = Peers.take_log()

    for peer in ["warehouse", "notices"] { set_peer(peer, :ok) }
    expect run_update("--suspect CATH-3 --clear PACK-1", ["CATH-3"]).exit_code == 0
    expect Peers.take_log() == [
      "hold CATH-3",
      "release PACK-1",
      "recall Acme S1 CATH-3 80",
      "release Borealis S2 PACK-1 60",
    ]
  })
}

// ## Corrected products

fn call_cath_3(product: Str) {
  write_file("r/lots.csv", lots_csv.replace("CATH-3,Catheter", "CATH-3,{product}"))
}

// Runs an update, and returns the product that each of its notices names.
fn products_sent(options: Str, lots: [Text]) -> List<Text> {
  since = checkpoint()
  finish(options, lots)
  since.outgoing_calls("PUT /notices")
    .filter_map(call => { copy (try call.body.cut_text(`"product":"`).1).cut('"').0 })
}

test "a notice names the product that the records give when it's sent" {
  with_recall(() => {
    call_cath_3("Syringe")
    set_peer("notices", :down)
    expect run_update("--suspect CATH-3", ["CATH-3"]).exit_code == 3
    set_peer("notices", :ok)

    call_cath_3("Catheter")
    expect products_sent("", ["CATH-3"]) == ["Catheter"]
    expect products_sent("--clear CATH-3", []) == ["Catheter"]
    expect products_sent("--suspect CATH-3", ["CATH-3"]) == ["Catheter"]

    call_cath_3("Syringe")
    expect products_sent("", ["CATH-3"]).is_empty()
    expect products_sent("--clear CATH-3", []) == ["Syringe"]
  })
}

test "if its lot has left the records, a notice names the product that was last saved" {
  with_recall(() => {
    call_cath_3("Syringe")
    finish("--suspect CATH-3", ["CATH-3"])
    product = each("Syringe", "Catheter")
    call_cath_3(product)
    expect products_sent("", ["CATH-3"]).is_empty()

    write_short_records()
    expect products_sent("--clear CATH-3", []) == [product]
  })
}
