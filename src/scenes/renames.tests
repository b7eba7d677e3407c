// Renaming a customer, and shipments that the warehouse lists under a former name.
import system
import server/scenarios { CommandResult, Peers, read_file, run_command, set_peer, wait }
import ../main { with_only, with_recall }
import ./fakes { Sale, World }
import ./helpers {
  expect_renamed, finish, former_name_line, from_tube_1, from_tube_2, list_cath_3_under,
  recall_with_reply, refusal, rename_at_warehouse, rename_in_recall, run_at_once, run_customers,
  run_rename, run_reply, run_update, saved_counts, table_of, taken_refusal, to_tube_1,
  unknown_refusal,
}

with scenarios
with Peers = World()

// ## Renaming

test "a customer's notices and replies go by their new name, and they can be renamed again" {
  with_only(recall_with_reply, () => {
    expect_renamed("Acme", "Acme Medical", 200)
    expect run_reply("--destroyed 10", "Acme Medical", "CATH-1") == CommandResult {
      stdout: "Acme Medical, lot CATH-1: 70 returning, 10 destroyed, 30 used, of 120 told\n",
    }

    expect run_reply("--used 1", "Acme", "CATH-3")
      == refusal("Acme, lot CATH-3: can't record 0 returning, 0 destroyed, 1 used, of 0 told")
    expect run_rename("Borealis", "Acme Medical") == taken_refusal("Acme Medical")
    expect run_rename("Cedar", "Dunmore") == unknown_refusal("Cedar")
    expect_renamed("Acme Medical", "Acme", 200)
  })
}

test "a rename that's refused, or has a missing or wrong name, saves nothing" {
  with_only(recall_with_reply, () => {
    expect run_rename("Acme", "Borealis") == taken_refusal("Borealis")
    expect run_rename("Acme", "Acme") == taken_refusal("Acme")
    expect run_rename("acme", "Borealis") == unknown_refusal("acme")
    expect run_rename("CATH-1", "Zenith") == unknown_refusal("CATH-1")

    for options in ["", "--customer Acme", "--to Zenith", "--customer Acme --to"] {
      expect run_command("rename r {options}").exit_code == 2
    }

    wrong_names: List<Text> = ["", "Zenith ", "Zen\nith", system.decode_file_name(['Z', 0xe9])]
    for name in wrong_names {
      expect run_rename("Acme", name).exit_code == 2 and run_rename(name, "Zenith").exit_code == 2
    }

    expect read_file("r/recall.json") == recall_with_reply.utf8_lossy()
  })
}

test "a renamed customer has one row with their reply, and gets their later notices" {
  with_recall(() => {
    finish("--suspect TUBE-2", from_tube_2)
    expect run_reply("--returning 50 --used 30").exit_code == 0
    rename_at_warehouse("Acme", "Zenith")
    rename_in_recall("Acme", "Zenith", 80)
    stdout = """
      Recall R-1. Suspect lots: TUBE-2
      Customer  Lot     Told  Sent  Returned  Destroyed  Used  Due  Unanswered  Status
      Borealis  PACK-1    60    60         0          0     0    0          60  chase
      Zenith    CATH-3    80    80         0          0    30   50           0  waiting
      Total              140   140         0          0    30   50          60
      Customers done: 0 of 2

      """
    expect run_customers() == CommandResult { exit_code: 4, stdout }

    _ = Peers.take_log()
    finish(to_tube_1, from_tube_1)
    expect Peers.take_log() == [
      "hold CATH-1",
      "hold TUBE-1",
      "release CATH-3",
      "release TUBE-2",
      "recall Zenith S1 CATH-1 120",
      "release Zenith S1 CATH-3 80",
    ]
  })
}

test "a customer whose lots are all cleared is renamed with 0 told, and keeps their reply" {
  with_recall(() => {
    finish("--suspect CATH-3", ["CATH-3"])
    expect run_reply("--returning 50 --used 30").exit_code == 0
    finish("--clear CATH-3", [])
    rename_at_warehouse("Acme", "Zenith")
    rename_in_recall("Acme", "Zenith", 0)
    finish("--suspect CATH-3", ["CATH-3"])
    expect saved_counts("Zenith") == "0 returning, 0 destroyed, 30 used"
  })
}

test "a notice that's unconfirmed at a rename lands just once, or is canceled" {
  with_recall(() => {
    (has_landed, is_cleared) = (each(true, false), each(true, false))
    set_peer("notices", if has_landed { :late(5s) } else { :down })
    expect run_update("--suspect CATH-3", ["CATH-3"]).exit_code == 3
    wait(1m)
    expect Peers.take_log().has("recall Acme S1 CATH-3 80") == has_landed

    rename_at_warehouse("Acme", "Zenith")
    rename_in_recall("Acme", "Zenit", 0)
    rename_in_recall("Zenit", "Zenith", 0)
    set_peer("notices", :ok)
    if is_cleared { finish("--clear CATH-3", []) } else { finish("", ["CATH-3"]) }

    expected: List<Text> = match (has_landed, is_cleared) {
      (true, true) => ["release CATH-3", "release Zenith S1 CATH-3 80"]
      (true, false) => []
      (false, true) => ["release CATH-3"]
      (false, false) => ["recall Zenith S1 CATH-3 80"]
    }

    expect Peers.take_log() == expected
  })
}

// An earlier version saved this. Acme was told of 80 of CATH-3, replied and was renamed Cedar.
const recall_with_rename: [u8] = embed "../../test/recall_with_rename.json"

test "a rename that an earlier version saved can be undone" {
  with_only(recall_with_rename, () => {
    expect_renamed("Cedar", "Acme", 80)
    expect run_reply("--destroyed 10") == CommandResult {
      stdout: "Acme, lot CATH-3: 0 returning, 10 destroyed, 30 used, of 80 told\n",
    }
  })
}

// ## Former names

test "a shipment that's still listed under the old name gets no second notice" {
  with_recall(() => {
    finish("--suspect CATH-3", ["CATH-3"])
    expect run_reply("--returning 50 --used 30").exit_code == 0
    _ = Peers.take_log()
    rename_in_recall("Acme", "Apex", 80)
    rename_in_recall("Apex", "Zenith", 80)

    for listed in ["Acme", "Apex", "Zenith", "Acme"] {
      list_cath_3_under(listed)
      expect run_update("", ["CATH-3"]).exit_code == 0 and Peers.take_log().is_empty()
      expect table_of(run_customers()) == [
        "Zenith CATH-3 80 80 0 0 30 50 0 waiting",
        "Total 80 80 0 0 30 50 0",
        "Customers done: 0 of 1",
      ]
    }

    // Another lot's shipment is listed as Acme's too.
    Peers.allow_new_name("CATH-1", "S1", "Zenith")
    expect run_update("--suspect CATH-1 --clear CATH-3", ["CATH-1", "PACK-1"]).exit_code == 0
    expect Peers.recalls["R-1"].recalled_units()
      == Map.of_pairs([("Zenith S1 CATH-1", 120), ("Borealis S2 PACK-1", 60)])
  })
}

test "a shipment that's first seen under a former name gets one notice, to the new name" {
  with_recall(() => {
    Peers.shelves["CATH-1"].shipments[0].id = "S3"
    finish("--suspect CATH-3", ["CATH-3"])
    _ = Peers.take_log()
    rename_in_recall("Acme", "Zenith", 80)

    lots: List<Text> = ["CATH-1", "CATH-3", "PACK-1"]
    warning = "{former_name_line("Acme", "Zenith")}\n"
    Peers.allow_new_name("CATH-1", "S3", "Zenith")
    widened = run_update("--suspect CATH-1", lots)
    expect Peers.take_log()[2..] == ["recall Borealis S2 PACK-1 60", "recall Zenith S3 CATH-1 120"]
    expect widened.exit_code == 0 and widened.stderr == warning

    stdout = """
      Recall R-1. Suspect lots: CATH-1, CATH-3
      Customer  Lot     Told  Sent  Returned  Destroyed  Used  Due  Unanswered  Status
      Borealis  PACK-1    60    60         0          0     0    0          60  chase
      Zenith    CATH-1   120   120         0          0     0    0         120  chase
      Zenith    CATH-3    80    80         0          0     0    0          80  chase
      Total              260   260         0          0     0    0         260
      Customers done: 0 of 2

      """
    for stderr in [warning, ""] {
      ran = run_update("", lots)
      expect ran.exit_code == 0 and ran.stderr == stderr and Peers.take_log().is_empty()
      expect run_customers() == CommandResult { exit_code: 4, stdout, stderr }
      rename_at_warehouse("Acme", "Zenith")
    }
  })
}

test "another buyer with a former name is taken for the renamed customer, with a warning" {
  with_recall(() => {
    finish("--suspect CATH-3", ["CATH-3"])
    rename_at_warehouse("Acme", "Zenith")
    rename_in_recall("Acme", "Cedar", 80)
    rename_in_recall("Cedar", "Zenith", 80)
    customer = each("Acme", "Cedar")
    Peers.ship("PACK-1", Sale { id: "S9", customer, quantity: 5 })
    Peers.allow_new_name("PACK-1", "S9", "Zenith")
    ran = run_update("--suspect PACK-1", ["CATH-3", "PACK-1"])
    expect ran.exit_code == 0 and ran.stderr == "{former_name_line(customer, "Zenith")}\n"
    expect Peers.take_log().last() == "recall Zenith S9 PACK-1 5"
  })
}

test "another buyer with a mistyped name gets their own notice, if that rename was undone" {
  with_recall(() => {
    finish("--suspect CATH-3", ["CATH-3"])
    rename_at_warehouse("Acme", "Zenith")
    rename_in_recall("Acme", "Cedar", 80)
    rename_in_recall("Cedar", "Acme", 80)
    rename_in_recall("Acme", "Zenith", 80)
    Peers.ship("PACK-1", Sale { id: "S9", customer: "Cedar", quantity: 5 })
    finish("--suspect PACK-1", ["CATH-3", "PACK-1"])
  })
}

test "a rename that's undone doesn't keep the buyer of that name from being told" {
  with_recall(() => {
    finish("--suspect CATH-3", ["CATH-3"])
    _ = Peers.take_log()
    list_cath_3_under("Cedar")
    expect_renamed("Acme", "Cedar", 80)
    expect_renamed("Cedar", "Acme", 80)
    ran = run_update("", ["CATH-3"])
    expect Peers.take_log() == ["recall Cedar S1 CATH-3 80"]
    expect ran.exit_code == 0 and ran.stderr == ""
  })
}

test "a shipment's id means nothing outside its lot" {
  with_recall(() => {
    Peers.shelves["PACK-1"].shipments[0].id = "S1"
    finish("--suspect CATH-3", ["CATH-3"])
    _ = Peers.take_log()
    expect_renamed("Acme", "Borealis", 80)
    expect_renamed("Borealis", "Acme", 80)
    finish("--suspect TUBE-2", from_tube_2)
    expect Peers.take_log()
      == ["hold CATH-2", "hold PACK-1", "hold TUBE-2", "recall Borealis S1 PACK-1 60"]
  })
}

test "two customers who have notices for the same shipment can trade names" {
  with_recall(() => {
    finish("--suspect CATH-3", ["CATH-3"])
    Peers.shelves["CATH-3"].shipments[0] = Sale { id: "S1", customer: "Cedar", quantity: 70 }
    expect run_update("", ["CATH-3"]).exit_code == 0
    _ = Peers.take_log()

    rename_in_recall("Acme", "Zenith", 80)
    rename_in_recall("Cedar", "Acme", 70)
    rename_in_recall("Zenith", "Cedar", 80)
    rename_at_warehouse("Cedar", "Acme")
    expect table_of(run_customers())[..2]
      == ["Acme CATH-3 70 70 0 0 0 0 70 chase", "Cedar CATH-3 80 0 0 0 0 0 0 done"]

    finish("--clear CATH-3", [])
    expect Peers.take_log()
      == ["release CATH-3", "release Acme S1 CATH-3 70", "release Cedar S1 CATH-3 80"]
  })
}

// ## Failures and races

test "whatever failed before a rename, the customer hears of each change once" {
  with_recall(() => {
    finish("--suspect TUBE-2", from_tube_2)
    _ = Peers.take_log()
    _ = simulate(() => run_update(to_tube_1, from_tube_1))
    wait(1m)

    rename_at_warehouse("Acme", "Zenith")
    expect run_rename("Acme", "Zenith").exit_code == 0
    Peers.move_notices("Acme", "Zenith")
    finish(to_tube_1, from_tube_1)
    expect Peers.take_log().size == 6  // Two holds, two releases and two notices.
  })
}

test "a rename is saved whole or not at all, and lasts once it's acknowledged" {
  with_only(recall_with_reply, () => {
    scenarios.check_all_or_nothing("rename r --customer Acme --to Zenith")
  })
}

test "a rename and an update can run at once, and neither loses the other's work" {
  with_recall(() => {
    finish("--suspect CATH-3", ["CATH-3"])
    _ = Peers.take_log()
    Peers.recalls["R-1"].affected.add("PACK-1")
    run_at_once(["update r --suspect PACK-1", "rename r --customer Acme --to Zenith"])
    expect Peers.take_log() == ["hold PACK-1", "recall Borealis S2 PACK-1 60"]
    expect table_of(run_customers())[..2]
      == ["Borealis PACK-1 60 60 0 0 0 0 60 chase", "Zenith CATH-3 80 80 0 0 0 0 80 chase"]
  })
}

test "a rename takes turns with a reply, and with another rename to the same name" {
  other = each(
    "reply r --customer Acme --lot CATH-3 --used 5",
    "rename r --customer Borealis --to Zenith",
  )
  with_only(recall_with_reply, () => {
    scenarios.check_concurrent("rename r --customer Acme --to Zenith", other)
  })
}
