// Shipments that the warehouse gives to another customer.
import server/scenarios {
  CommandResult, FakeResponse, Peers, checkpoint, read_file, set_peer, wait,
}
import ../main { with_only, with_recall }
import ./fakes { Sale, World }
import ./helpers {
  expect_only_row, expect_renamed, finish, list_cath_3_under, run_customers, run_rename, run_reply,
  run_update, table_of, taken_refusal,
}

with scenarios
with Peers = World()

// The notice server refuses each PUT for Acem.
fn suspect_with_mistyped_buyer(lot: Str, affected: [Text]) {
  list_cath_3_under("Acem")
  Peers.stuck["notice Acem"] = FakeResponse { status: 422 }
  expect run_update("--suspect {lot}", affected).exit_code == 3
  _ = Peers.take_log()
}

test "a mistyped buyer's notice is canceled once it's corrected, and the recall can finish" {
  with_recall(() => {
    Peers.shelves["HUB-1"] = fakes.Shelf {}
    from_hub: List<Text> = ["CATH-1", "CATH-2", "CATH-3", "HUB-1", "PACK-1"]
    suspect_with_mistyped_buyer("HUB-1", from_hub)

    list_cath_3_under("Acme")
    since = checkpoint()
    finish("", from_hub)
    expect Peers.take_log() == ["recall Acme S1 CATH-3 80"]
    expect since.outgoing_calls("DELETE").size == 1

    expect run_reply("--used 120", "Acme", "CATH-1").exit_code == 0
    expect run_reply("--used 80", "Acme", "CATH-3").exit_code == 0
    expect run_reply("--used 60", "Borealis", "PACK-1").exit_code == 0
    ran = run_customers()
    expect ran.exit_code == 0 and table_of(ran).last() == "Customers done: 2 of 2"
    expect not ran.stdout.contains("Acem")

    finish("--clear HUB-1", [])
    finish("--suspect HUB-1", from_hub)
    expect since.outgoing_calls("DELETE").size == 1
    expect not since.outgoing_calls("PUT").any(call => call.contains("Acem"))
  })
}

test "a notice that was canceled with its lot isn't made again for a buyer who was corrected" {
  with_recall(() => {
    suspect_with_mistyped_buyer("CATH-3", ["CATH-3"])
    finish("--clear CATH-3", [])
    list_cath_3_under("Acme")
    finish("--suspect CATH-3", ["CATH-3"])
    expect_only_row("80 80 0 0 0 0 80 chase", 4)
  })
}

test "a canceled notice is made again only if the shipment comes back" {
  with_recall(() => {
    suspect_with_mistyped_buyer("CATH-3", ["CATH-3"])
    Peers.stuck.clear()
    list_cath_3_under("Acme")

    // The calls land in either case, but they may be unconfirmed when the shipment is withdrawn.
    is_confirmed = each(true, false)
    if not is_confirmed { set_peer("notices", :late(5s)) }
    expect run_update("", ["CATH-3"]).exit_code == if is_confirmed { 0 } else { 3 }
    expect run_customers().stdout.contains("Acem") != is_confirmed
    wait(1m)
    set_peer("notices", :ok)

    sale = Peers.shelves["CATH-3"].shipments.remove(0)
    expect run_update("", ["CATH-3"]).exit_code == 0
    expect Peers.take_log() == ["recall Acme S1 CATH-3 80"]

    Peers.shelves["CATH-3"].shipments.push(Sale { ..sale, customer: "Acem" })
    expect table_of(run_customers())[0] == "Acem CATH-3 0 80 0 0 0 0 80 untold"
    expect run_update("", ["CATH-3"]).exit_code == 0
    expect Peers.take_log() == ["recall Acem S1 CATH-3 80"]
  })
}

test "an earlier buyer's notice that had landed stands, and follows its lot" {
  with_recall(() => {
    set_peer("notices", :late(5s))
    expect run_update("--suspect CATH-3", ["CATH-3"]).exit_code == 3
    wait(1m)
    set_peer("notices", :ok)
    list_cath_3_under("Cedar")
    expect run_update("", ["CATH-3"]).exit_code == 0
    expect table_of(run_customers())[0] == "Acme CATH-3 80 0 0 0 0 0 0 done"

    recalled: List<Text> = ["hold CATH-3", "recall Acme S1 CATH-3 80", "recall Cedar S1 CATH-3 80"]
    expect Peers.take_log() == recalled
    finish("--clear CATH-3", [])
    _ = Peers.take_log()
    expect run_update("--suspect CATH-3", ["CATH-3"]).exit_code == 0
    expect Peers.take_log() == recalled
  })
}

test "whatever fails while a notice is canceled, its buyer is told once if the shipment comes back" {
  with_recall(() => {
    suspect_with_mistyped_buyer("CATH-3", ["CATH-3"])
    list_cath_3_under("Acme")
    _ = simulate(() => run_update("", ["CATH-3"]))
    wait(1m)
    expect not Peers.take_log().has("recall Acem S1 CATH-3 80")

    Peers.stuck.clear()
    list_cath_3_under("Acem")
    expect run_update("", ["CATH-3"]).exit_code == 0
    expect Peers.take_log() == ["recall Acem S1 CATH-3 80"]
  })
}

// CATH-3's product was corrected from Syringe, Acem's notice was canceled, and Acme was told of the
// 80 units.
const recall_with_void_notice: [u8] = embed "../../test/recall_with_void_notice.json"

test "a canceled notice has no told units, but its customer still counts for a rename" {
  with_only(recall_with_void_notice, () => {
    expect run_reply("--returning 50 --used 30") == CommandResult {
      stdout: "Acme, lot CATH-3: 50 returning, 0 destroyed, 30 used, of 80 told\n",
    }

    expect run_rename("Acme", "Acem") == taken_refusal("Acem")
    expect_renamed("Acem", "Cedar", 0)
  })
}

test "a recall.json that marks a hold as void is refused" {
  hold = `{"stock":"CATH-3"},`
  damaged = recall_with_void_notice.replace(
    hold + `{"heard":["recalled"],"settled_count":1}`,
    hold + `{"settled_count":1,"is_void":true}`,
  )
  with_only(damaged, () => {
    ran = run_reply("--returning 50 --used 30")
    expect ran.exit_code == 1 and ran.stdout == "" and ran.stderr.contains("damaged")
  })
}

test "recall.json keeps its form when it's saved again" {
  with_only(recall_with_void_notice, () => {
    expect run_reply("--used 30").exit_code == 0
    expect_renamed("Acem", "Cedar", 0)
    added =
      `"replies":[[{"customer":"Acme","lot":"CATH-3"},{"returning":0,"destroyed":0,"used":30}]],`
        + `"renames":[{"from":"Acem","to":"Cedar"}],`
    saved = recall_with_void_notice.utf8_lossy().replace("Acem", "Cedar")
    expect read_file("r/recall.json") == saved.replace(`"urls"`, added + `"urls"`)
  })
}
