// A recall keeps to the servers that it began with.
import server/scenarios { Peers, checkpoint, peer_address, read_file, run_command, write_file }
import ../main { with_only, with_recall, with_records }
import ./fakes { World }
import ./helpers {
  finish, from_tube_1, from_tube_2, recall_with_reply, recall_without_nonce, refusal,
}

with scenarios
with Peers = World()

fn url_setting(name: Str, peer: Str) -> Text { "{name}_URL={peer_address(peer)}" }

test "a recall that was rehearsed doesn't pass for finished at other servers" {
  with_recall(() => {
    finish("--suspect TUBE-1", from_tube_1)
    saved = read_file("r/recall.json")
    since = checkpoint()
    urls = "{url_setting("WAREHOUSE", "new-warehouse")} {url_setting("NOTICES", "new-notices")}"
    for command in ["update", "report", "customers"] {
      expect run_command("{urls} {command} r") == refusal(
        "this recall was updated with another WAREHOUSE_URL and NOTICES_URL. A rehearsal needs its "
          + "own recall. If the servers have only moved, run `recall update` with --accept-servers"
      )
    }

    expect since.outgoing_calls("").is_empty() and read_file("r/recall.json") == saved
  })
}

test "a server that has moved is refused until it's accepted, and then its old URL is" {
  with_recall(() => {
    finish("--suspect TUBE-1", from_tube_1)
    _ = Peers.take_log()
    (name, peer) = each(("NOTICES", "new-notices"), ("WAREHOUSE", "new-warehouse"))
    moved = url_setting(name, peer)
    Peers.recalls["R-1"].affected = Set.of(from_tube_1 + from_tube_2)

    saved = read_file("r/recall.json")
    since = checkpoint()
    refused = run_command("{moved} update r --suspect TUBE-2")
    expect refused.exit_code == 1 and refused.stderr.contains("another {name}_URL. ")
    expect run_command("{moved} update r --suspect TUBE-9 --accept-servers").exit_code == 1
    expect since.outgoing_calls("").is_empty() and read_file("r/recall.json") == saved

    expect run_command("{moved} update r --suspect TUBE-2 --accept-servers").exit_code == 0
    expect Peers.take_log() == ["hold CATH-3", "hold TUBE-2", "recall Acme S1 CATH-3 80"]
    expect run_command("{moved} update r").exit_code == 0
    expect since.outgoing_calls("PUT").size == 3
    expect run_command("update r") == refused
  })
}

test "a token may change, but not a URL's path or query" {
  with_recall(() => {
    finish("", [])
    for ending in ["/test", "?site=test"] {
      ran = run_command("{url_setting("NOTICES", "notices")}{ending} update r")
      expect ran.exit_code == 1 and ran.stderr.contains("another NOTICES_URL")
    }

    Peers.token = "new"
    Peers.recalls["R-1"].affected.add("CATH-3")
    tokens = "WAREHOUSE_TOKEN=warehouse-new NOTICES_TOKEN=notices-new"
    expect run_command("{tokens} update r --suspect CATH-3").exit_code == 0
  })
}

test "a recall that an earlier version began takes the URLs of its next update" {
  with_records(() => {
    write_file("r/recall.json", recall_without_nonce)
    moved = url_setting("WAREHOUSE", "new-warehouse")
    expect run_command("{moved} report r").exit_code == 3
    finish("", ["CATH-3"])
    expect run_command("{moved} report r").exit_code == 1
  })
}

test "only update accepts servers, and it needs their settings" {
  with_only(recall_with_reply, () => {
    updated = run_command("update r --accept-servers")
    expect updated.exit_code == 1 and updated.stderr.contains("WAREHOUSE_URL")
    reported = run_command("report r --accept-servers")
    expect reported.exit_code == 2 and reported.stderr.contains("accept-servers")
    expect updated.stdout == "" and reported.stdout == ""
  })
}
