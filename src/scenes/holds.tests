// Holds and releases at the warehouse.
import server/scenarios {
  Behavior, Peers, checkpoint, run_command, set_peer, set_peer_behavior, wait, write_file,
}
import ../main { lots_csv, with_recall }
import ./fakes { Sale, World }
import ./helpers { expect_recalled, finish, from_tube_1, from_tube_2, run_update }

with scenarios
with Peers = World()

test "as the recall widens and narrows, only additions and releases are sent" {
  with_recall(() => {
    expect run_update("--suspect TUBE-1", from_tube_1).exit_code == 0
    expect Peers.recalls["R-1"].held == Set.of(from_tube_1)

    since = checkpoint()
    expect run_update("--suspect TUBE-2", from_tube_1 + from_tube_2).exit_code == 0
    expect Peers.recalls["R-1"].held == Set.of(from_tube_1 + from_tube_2)
    expect since.outgoing_calls("PUT /orders").size == 2

    // CATH-2 and PACK-1 have tubing of both lots in them, so they stay on hold.
    for _ in 0..2 {
      expect run_update("--clear TUBE-1", from_tube_2).exit_code == 0
      expect Peers.recalls["R-1"].held == Set.of(from_tube_2)
      expect since.outgoing_calls("PUT /orders").size == 4
    }
  })
}

test "a release that arrives late doesn't free stock that is suspect again" {
  with_recall(() => {
    expect run_update("--suspect TUBE-1", from_tube_1).exit_code == 0
    set_peer("warehouse", :late(20s))
    expect run_update("--clear TUBE-1", []).exit_code == 3

    set_peer("warehouse", :ok)
    expect run_update("--suspect TUBE-1", from_tube_1).exit_code == 0
    wait(1m)
    expect Peers.recalls["R-1"].held == Set.of(from_tube_1)
  })
}

test "a 200 that isn't a receipt doesn't confirm a hold" {
  with_recall(() => {
    set_peer_behavior("warehouse", Behavior { path: "/orders", body: "<html>" })
    ran = run_update("--suspect CATH-3", ["CATH-3"])
    expect ran.exit_code == 3
    expect ran.stderr.contains("hold on lot CATH-3 isn't confirmed: the server's answer is invalid")
  })
}

test "a confirmed hold that the stock doesn't show leaves work" {
  with_recall(() => {
    body = `{"state": "delivered"}`
    set_peer_behavior("warehouse", Behavior { path: "/orders", response: :status(200), body })
    ran = run_update("--suspect CATH-3", ["CATH-3"])
    expect ran.exit_code == 3 and ran.stdout.contains("Confirmed: hold on lot CATH-3")
    expect run_command("report r").exit_code == 3
  })
}

test "a lot's name can have characters that mean something in a URL" {
  with_recall(() => {
    lot = each("..", "A/1 & B+2?#%41", "Lö=7")
    write_file("r/lots.csv", "{lots_csv.utf8_lossy()}{lot},Catheter,9\n")
    Peers.shelves[lot] = fakes.Shelf { on_hand: 9 }
    Peers.ship(lot, Sale { id: "S3", customer: "Acme", quantity: 2 })
    expect run_update("--suspect '{lot}'", [lot]).exit_code == 0
    expect Peers.take_log() == ["hold {lot}", "recall Acme S3 {lot} 2"]
  })
}

test "a hold that was lifted at the warehouse is placed again, and what got out gets a notice" {
  with_recall(() => {
    expect run_update("--suspect CATH-3", ["CATH-3"]).exit_code == 0
    _ = Peers.take_log()
    Peers.lift_hold("R-1", "CATH-3")
    Peers.last_moment_sales["CATH-3"] = Sale { id: "S9", customer: "Cedar", quantity: 5 }

    expect run_command("report r").exit_code == 3
    expect run_update("", ["CATH-3"]).exit_code == 0
    expect Peers.take_log() == ["hold CATH-3", "recall Cedar S9 CATH-3 5"]
  })
}

test "whatever fails, a lifted hold is placed again and a raised shipment gets one more notice" {
  with_recall(() => {
    finish("--suspect CATH-3", ["CATH-3"])
    _ = Peers.take_log()
    Peers.lift_hold("R-1", "CATH-3")
    Peers.last_moment_sales["CATH-3"] = Sale { id: "S9", customer: "Cedar", quantity: 5 }
    Peers.shelves["CATH-3"].shipments[0].quantity = 160

    ran = simulate(() => run_update("", ["CATH-3"]))
    if ran.exit_code == 0 { expect_recalled(["CATH-3"]) }

    finish("", ["CATH-3"])
    expect Peers.take_log().sorted()
      == ["hold CATH-3", "recall Acme S1 CATH-3 80", "recall Cedar S9 CATH-3 5"]
  })
}

test "a hold that has to be placed again lands before any release" {
  with_recall(() => {
    expect run_update("--suspect CATH-3 --suspect PACK-1", ["CATH-3", "PACK-1"]).exit_code == 0
    _ = Peers.take_log()
    Peers.lift_hold("R-1", "CATH-3")
    expect run_update("--clear PACK-1", ["CATH-3"]).exit_code == 0
    expect Peers.take_log() == ["hold CATH-3", "release PACK-1", "release Borealis S2 PACK-1 60"]
  })
}
