// Opening a recall, and reading one that is damaged, lost or from an earlier version.
import system
import server/scenarios {
  CommandResult, Peers, checkpoint, read_file, remove_file, run_command, write_file,
}
import ../main { with_recall, with_records }
import ./fakes { World }
import ./helpers { from_tube_1, lose_and_reopen, recall_without_nonce, refusal, run_update }

with scenarios
with Peers = World()

test "open starts a recall, and never replaces one" {
  with_records(() => {
    expect run_command("open r --id R-1 --reason Cracks")
      == CommandResult { stdout: "Opened recall R-1. No lot is suspect yet.\n" }
    saved = read_file("r/recall.json")
    expect run_command("open r --id R-2 --reason Leaks")
      == refusal("this folder already has a recall")
    expect saved is not none and read_file("r/recall.json") == saved
  })
}

test "open refuses a reason that isn't UTF-8, and accepts one that is" {
  with_records(() => {
    latin_1 = system.decode_file_name(['d', 0xe9, 'f', 'a', 'u', 't'])
    expect run_command("open r --id R-1 --reason {latin_1}").exit_code == 2
    expect run_command("open r --id R-1 --reason 'défaut\n欠陥'").exit_code == 0
  })
}

test "an update that's refused changes nothing" {
  with_recall(() => {
    expect run_update("--suspect TUBE-1", from_tube_1).exit_code == 0
    saved = read_file("r/recall.json")
    since = checkpoint()
    expect run_command("update r --clear TUBE-1 --suspect TUBE-9")
      == refusal("suspect lot TUBE-9 isn't in lots.csv")
    expect run_command("update r --clear CATH-1")
      == refusal("lot CATH-1 can't be cleared, since it was never a suspect lot")
    expect read_file("r/recall.json") == saved

    write_file("r/recall.json", "\{")
    expect run_command("update r").stderr.starts_with("recall: recall.json is damaged")
    expect read_file("r/recall.json") == "\{"

    remove_file("r/recall.json")
    expect run_command("update r")
      == refusal("this folder has no recall.json. Start a recall with `recall open`")
    expect since.outgoing_calls("PUT").is_empty()
  })
}

test "a recall.json whose counts don't add up is refused" {
  with_recall(() => {
    expect run_update("--suspect CATH-3", ["CATH-3"]).exit_code == 0
    Peers.shelves["CATH-3"].shipments[0].quantity = 95
    expect run_update("", ["CATH-3"]).exit_code == 0

    most = Int.max_value()
    (intact, damaged) = each(
      (`"units_before":80`, "\"units_before\":79"),
      (`"units_before":80`, "\"units_before\":81"),
      (`"units_before":80`, "\"units_before\":{most}"),
      (`"quantity":15`, "\"quantity\":{most}"),
      (`"settled_count":1`, "\"settled_count\":{most}"),
    )
    saved = read_file("r/recall.json") else panic("the recall was saved")
    write_file("r/recall.json", saved.replace(intact, damaged))
    expect run_command("update r") == refusal("recall.json is damaged: its counts don't add up")
  })
}

test "a recall that's opened again under its id is news to the servers" {
  with_recall(() => {
    expect run_update("--suspect CATH-3", ["CATH-3"]).exit_code == 0
    expect run_update("--clear CATH-3", []).exit_code == 0
    _ = Peers.take_log()
    lose_and_reopen()

    since = checkpoint()
    ran = run_update("--suspect CATH-3", ["CATH-3"])
    expect Peers.take_log() == ["hold CATH-3", "recall Acme S1 CATH-3 80"]
    expect ran.exit_code == 0
    expect run_update("", ["CATH-3"]).exit_code == 0

    calls = since.outgoing_calls("PUT")
    expect calls.size == 2 and calls.all(call => call.contains(`"recall":"R-1"`))
  })
}

test "a recall that an earlier version opened keeps its message ids" {
  with_records(() => {
    write_file("r/recall.json", recall_without_nonce)
    Peers.recalls["R-1"].held.add("CATH-3")
    Peers.recalls["R-1"].notices["Acme S1 CATH-3"] = [80]
    Peers.states["505f9d1df6a219a03c70b6e6de3b23b6bfdc1708eb103af306c730c283cdff0b"] = "delivered"

    ran = run_update("", ["CATH-3"])
    expect ran.exit_code == 0 and ran.stdout.starts_with("Confirmed: recall notice to Acme for 80")
    expect Peers.take_log().is_empty() and Peers.states.size == 1
  })
}
