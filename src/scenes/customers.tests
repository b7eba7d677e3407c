// The table that `customers` prints, and its exit code.
import server/scenarios { CommandResult, Peers, run_command, set_peer, write_file }
import ../main { with_recall, with_records }
import ./fakes { Sale, World }
import ./helpers {
  expect_only_row, finish, from_tube_1, from_tube_2, recall_without_nonce, run_customers, run_reply,
  run_update, table_of,
}

with scenarios
with Peers = World()

const work_left = "recall: there is work left, so run `recall update` to finish it\n"

fn take_back(lot: Str, units: Int) {
  Peers.shelves[lot].shipments[0].returned += units
  Peers.shelves[lot].on_hand += units
}

test "customers shows what has become of each customer's units" {
  with_recall(() => {
    finish("--suspect TUBE-1 --suspect TUBE-2", from_tube_1 + from_tube_2)
    expect run_reply("--returning 70 --destroyed 10 --used 30", lot: "CATH-1").exit_code == 0
    expect run_reply("--destroyed 60", "Borealis", "PACK-1").exit_code == 0
    take_back("CATH-1", 50)

    reported = run_command("report r")
    expect reported.exit_code == 0
      and table_of(reported).last() == "Total 2650 1050 0 1600 1355 210 25 10"
    stdout = """
      Recall R-1. Suspect lots: TUBE-1, TUBE-2
      Customer  Lot     Told  Sent  Returned  Destroyed  Used  Due  Unanswered  Status
      Acme      CATH-1   120   120        50         10    30   20          10  chase
      Acme      CATH-3    80    80         0          0     0    0          80  chase
      Borealis  PACK-1    60    60         0         60     0    0           0  done
      Total              260   260        50         70    30   20          90
      Customers done: 1 of 2

      """
    expect run_customers() == CommandResult { exit_code: 4, stdout }
  })
}

test "a reply that conflicts with the warehouse stays saved, but doesn't count" {
  with_recall(() => {
    finish("--suspect CATH-3", ["CATH-3"])
    expect run_reply("--returning 50 --used 30").exit_code == 0
    expect_only_row("80 80 0 0 30 50 0 waiting", 4)
    take_back("CATH-3", 60)
    expect_only_row("80 80 60 0 0 0 20 conflict", 4)
    expect run_reply("--used 20").exit_code == 0
    expect_only_row("80 80 60 0 20 0 0 done", 0)
  })
}

test "used units count again when their lot is recalled again, and due ones if it wasn't released" {
  with_recall(() => {
    finish("--suspect CATH-3", ["CATH-3"])
    expect run_reply("--returning 50 --used 30").exit_code == 0
    is_released = each(true, false)
    exit_code: u8 = if is_released { 0 } else { 3 }
    if not is_released { set_peer("notices", :down) }
    expect run_update("--clear CATH-3", []).exit_code == exit_code

    refused = run_reply("--used 31")
    expect refused.exit_code == 1 and refused.stderr.contains("of 0 told")
    expect run_customers() == CommandResult {
      exit_code,
      stdout: "Recall R-1 has no suspect lots.\n",
      stderr: if is_released { "" } else { work_left },
    }

    set_peer("notices", :ok)
    _ = Peers.take_log()
    finish("--suspect CATH-3", ["CATH-3"])
    if is_released {
      expect Peers.take_log() == ["hold CATH-3", "recall Acme S1 CATH-3 80"]
      expect_only_row("80 80 0 0 30 0 50 chase", 4)
    } else {
      expect Peers.take_log() == ["hold CATH-3"]
      expect_only_row("80 80 0 0 30 50 0 waiting", 4)
    }
  })
}

test "a raised shipment, an entry that's set aside and an outage each keep a row from being done" {
  with_recall(() => {
    finish("--suspect CATH-3", ["CATH-3"])
    expect run_reply("--destroyed 80").exit_code == 0
    Peers.shelves["CATH-3"].shipments[0].quantity = 90
    Peers.shelves["CATH-3"].on_hand = 110
    expect_only_row("80 90 0 80 0 0 10 untold", 3)

    _ = Peers.take_log()
    finish("", ["CATH-3"])
    expect Peers.take_log() == ["recall Acme S1 CATH-3 10"]
    expect_only_row("90 90 0 80 0 0 10 chase", 4)

    expect run_reply("--used 10").exit_code == 0
    null = Sale { id: "", customer: "", quantity: 0, garbled: copy "null".bytes }
    Peers.shelves["CATH-3"].shipments.push(null)
    expect_only_row("90 90 0 80 10 0 0 unsure", 3)

    set_peer("warehouse", :down)
    expect_only_row("90 0 0 0 0 0 0 unread", 3)
  })
}

test "a row is untold by its units, and not by its totals" {
  with_recall(() => {
    finish("--suspect CATH-3", ["CATH-3"])
    Peers.shelves["CATH-3"].shipments[0].id = "S7"
    expect_only_row("80 80 0 0 0 0 80 untold", 3)

    // The unconfirmed notice is for units that turn out not to have shipped.
    Peers.shelves["CATH-3"].shipments[0] = Sale { id: "S1", customer: "Acme", quantity: 90 }
    set_peer("notices", :down)
    expect run_update("", ["CATH-3"]).exit_code == 3
    Peers.shelves["CATH-3"].shipments[0].quantity = 80
    expect_only_row("80 80 0 0 0 0 80 chase", 3)
  })
}

test "a customer who returned everything, or whose shipment was withdrawn, needs no reply" {
  with_recall(() => {
    finish("--suspect CATH-3", ["CATH-3"])
    take_back("CATH-3", 80)
    expect_only_row("80 80 80 0 0 0 0 done", 0)
    Peers.shelves["CATH-3"].shipments.clear()
    expect_only_row("80 0 0 0 0 0 0 done", 0)
  })
}

test "a table with no rows has a total" {
  with_recall(() => {
    Peers.shelves["CATH-3"].shipments.clear()
    finish("--suspect CATH-3", ["CATH-3"])
    ran = run_customers()
    expect ran.exit_code == 0 and table_of(ran) == ["Total 0 0 0 0 0 0 0", "Customers done: 0 of 0"]
  })
}

test "the largest shipments and replies add up" {
  with_recall(() => {
    most = Int.max_value()
    Peers.shelves["CATH-3"].shipments =
      ["S1", "S2"].map(id => Sale { id, customer: "Acme", quantity: most })
    finish("--suspect CATH-3", ["CATH-3"])
    both = i128(most) * 2
    expect run_reply("--destroyed {most} --used {most}").stdout.ends_with("of {both} told\n")
    expect_only_row("{both} {both} 0 {most} {most} 0 0 done", 0)
  })
}

test "a recall that an earlier version opened is followed up, with its unconfirmed notices" {
  with_records(() => {
    write_file("r/recall.json", recall_without_nonce)
    expect_only_row("0 80 0 0 0 0 80 untold", 3)
    set_peer("warehouse", :down)
    expect_only_row("0 0 0 0 0 0 0 unread", 3)
  })
}
