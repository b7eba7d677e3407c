// Recording replies, and what a release notice does to one.
import server/scenarios {
  CommandResult, FakeResponse, Peers, checkpoint, read_file, set_peer, wait,
}
import ../main { with_only, with_recall }
import ./fakes { Sale, World }
import ./helpers { finish, from_tube_1, refusal, run_at_once, run_reply, run_update, saved_counts }

with scenarios
with Peers = World()

// An earlier version saved both of these. In the second, Acme has confirmed notices for 80, 10 and
// 5 of CATH-3 and an unconfirmed one for 20, and Cedar has a confirmed one for 3.
const recall_of_tube_1: [u8] = embed "../../test/recall_of_tube_1.json"
const recall_partly_told: [u8] = embed "../../test/recall_partly_told.json"

test "a count that's given replaces the saved one, and the counts can't exceed the told units" {
  with_only(recall_of_tube_1, () => {
    expect run_reply("--returning 70 --used 30", lot: "CATH-1") == CommandResult {
      stdout: "Acme, lot CATH-1: 70 returning, 0 destroyed, 30 used, of 120 told\n",
    }

    saved = read_file("r/recall.json")
    expect run_reply("--destroyed 21", lot: "CATH-1")
      == refusal("Acme, lot CATH-1: can't record 70 returning, 21 destroyed, 30 used, of 120 told")
    expect read_file("r/recall.json") == saved

    expect run_reply("--returning 90", lot: "CATH-1") == CommandResult {
      stdout: "Acme, lot CATH-1: 90 returning, 0 destroyed, 30 used, of 120 told\n",
    }

    expect run_reply("--used 0", lot: "CATH-1").stdout.contains("90 returning, 0 destroyed, 0 used")
  })
}

test "the told units are those in all of that customer's confirmed notices for that lot" {
  with_only(recall_partly_told, () => {
    expect run_reply("--used 95") == CommandResult {
      stdout: "Acme, lot CATH-3: 0 returning, 0 destroyed, 95 used, of 95 told\n",
    }

    expect run_reply("--used 96").exit_code == 1
    expect run_reply("--destroyed 3", "Cedar").stdout.ends_with("3 destroyed, 0 used, of 3 told\n")
    for (customer, lot) in [("Acme Ltd", "CATH-3"), ("acme", "CATH-3"), ("Acme", "CATH-1")] {
      expect run_reply("--used 0", customer, lot) == refusal(
        "{customer}, lot {lot}: can't record 0 returning, 0 destroyed, 0 used, of 0 told"
      )
    }
  })
}

test "a reply with no count, a wrong one or a huge one saves nothing" {
  with_only(recall_partly_told, () => {
    for counts in ["", "--used -1", "--used=-1", "--destroyed 1.5", "--returning all"] {
      expect run_reply(counts).exit_code == 2
    }

    most = Int.max_value()
    expect run_reply("--returning {most} --destroyed {most} --used 2").exit_code == 1
    expect read_file("r/recall.json") == recall_partly_told.utf8_lossy()
  })
}

test "a reply is saved whole or not at all, and lasts once it's acknowledged" {
  with_only(recall_partly_told, () => {
    scenarios.check_all_or_nothing("reply r --customer Acme --lot CATH-3 --returning 5 --used 7")
  })
}

test "two replies at once can't both take the last told units" {
  with_only(recall_partly_told, () => {
    reply = "reply r --customer Acme --lot CATH-3"
    scenarios.check_concurrent("{reply} --returning 50", "{reply} --used 50")
  })
}

test "replies and an update can run at once, and none loses another's work" {
  with_recall(() => {
    finish("--suspect CATH-3", ["CATH-3"])
    Peers.recalls["R-1"].affected.add("PACK-1")
    run_at_once([
      "update r --suspect PACK-1",
      "reply r --customer Acme --lot CATH-3 --returning 50",
      "reply r --customer Acme --lot CATH-3 --used 30",
    ])
    expect run_reply("--destroyed 0").stdout.contains("50 returning, 0 destroyed, 30 used")

    since = checkpoint()
    finish("", ["CATH-3", "PACK-1"])
    expect since.outgoing_calls("PUT").is_empty()
  })
}

test "a confirmed release notice ends the returning count of just its customer and lot" {
  with_recall(() => {
    Peers.ship("CATH-3", Sale { id: "S9", customer: "Cedar", quantity: 9 })
    finish("--suspect CATH-3 --suspect TUBE-1", from_tube_1 + ["CATH-3"])
    for (customer, lot) in [("Acme", "CATH-3"), ("Cedar", "CATH-3"), ("Acme", "CATH-1")] {
      expect run_reply("--returning 5 --used 3", customer, lot).exit_code == 0
    }

    // Cedar's release notice is never confirmed, and is then canceled.
    Peers.stuck["notice Cedar"] = FakeResponse { status: 422 }
    expect run_update("--clear CATH-3", from_tube_1).exit_code == 3
    finish("--suspect CATH-3", from_tube_1 + ["CATH-3"])

    expect saved_counts("Acme", "CATH-3") == "0 returning, 0 destroyed, 3 used"
    expect saved_counts("Cedar", "CATH-3") == "5 returning, 0 destroyed, 3 used"
    expect saved_counts("Acme", "CATH-1") == "5 returning, 0 destroyed, 3 used"
  })
}

test "a release notice that it's too late to cancel ends the returning count" {
  with_recall(() => {
    finish("--suspect CATH-3", ["CATH-3"])
    expect run_reply("--returning 50 --used 30").exit_code == 0
    set_peer("notices", :late(5s))
    expect run_update("--clear CATH-3", []).exit_code == 3
    wait(1m)

    set_peer("notices", :ok)
    finish("--suspect CATH-3", ["CATH-3"])
    expect saved_counts() == "0 returning, 0 destroyed, 30 used"
  })
}

test "whatever fails, the returning count ends just if the release notice landed" {
  with_recall(() => {
    finish("--suspect CATH-3", ["CATH-3"])
    expect run_reply("--returning 50 --used 30").exit_code == 0
    _ = simulate(() => run_update("--clear CATH-3", []))
    finish("--suspect CATH-3", ["CATH-3"])

    returning = if Peers.take_log().has("release Acme S1 CATH-3 80") { 0 } else { 50 }
    expect saved_counts() == "{returning} returning, 0 destroyed, 30 used"
  })
}
