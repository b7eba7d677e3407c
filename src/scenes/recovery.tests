// An update can be cut short or run beside others, and the next one still finishes its work.
import server/scenarios { Peers, run_command, wait }
import ../main { with_recall, with_records }
import ./fakes { Sale, World }
import ./helpers {
  Health, copy_folder, expect_recalled, finish, from_tube_1, from_tube_2, lose_and_reopen,
  run_at_once, run_update, set_health, to_tube_1, to_tube_2,
}

with scenarios
with Peers = World()

// ## Kills, power cuts and lost calls

test "whatever fails, running the update again finishes it, and nothing is done twice" {
  with_recall(() => {
    finish("--suspect TUBE-1", from_tube_1)
    Peers.last_moment_sales["CATH-3"] = Sale { id: "S9", customer: "Cedar", quantity: 5 }
    _ = Peers.take_log()

    ran = simulate(() => run_update(to_tube_2, from_tube_2))
    if ran.exit_code == 0 { expect_recalled(from_tube_2) }

    finish(to_tube_2, from_tube_2)
    expect Peers.take_log().size == 7  // Two holds, two releases and three notices.
  })
}

test "whatever fails while the recall narrows, it can be widened again" {
  with_recall(() => {
    finish("--suspect CATH-3", ["CATH-3"])
    _ = simulate(() => run_update("--clear CATH-3", []))
    finish("--suspect CATH-3", ["CATH-3"])
  })
}

test "whatever fails while the recall widens, it can be narrowed again" {
  with_recall(() => {
    finish("--suspect TUBE-2", from_tube_2)
    finish(to_tube_1, from_tube_1)
    _ = simulate(() => run_update("--suspect TUBE-2", from_tube_1 + from_tube_2))
    finish("--clear TUBE-2", from_tube_1)
  })
}

// ## Runs at the same time

test "two recalls can run at once, and each releases only its own holds and notices" {
  with_records(() => {
    copy_folder("r", "r2")
    expect run_command("open r --id R-1 --reason Cracks").exit_code == 0
    expect run_command("open r2 --id R-2 --reason Leaks").exit_code == 0
    Peers.recalls["R-1"].affected = Set.of(from_tube_1)
    Peers.recalls["R-2"].affected = Set.of(from_tube_2)
    run_at_once(["update r --suspect TUBE-1", "update r2 --suspect TUBE-2"])
    expect_recalled(from_tube_1)

    finish("--clear TUBE-1", [])
    expect_recalled(from_tube_2, "R-2")
  })
}

test "three investigators can update at once" {
  with_recall(() => {
    Peers.recalls["R-1"].affected = Set.of(from_tube_1 + from_tube_2)
    run_at_once([
      "update r --suspect TUBE-1",
      "update r --suspect TUBE-2",
      "update r --suspect TUBE-1",
    ])
    expect_recalled(from_tube_1 + from_tube_2)
    finish("", from_tube_1 + from_tube_2)
    expect Peers.take_log().size == 9  // Six holds and three notices.
  })
}

// ## Drawn investigations

table Suspect | lot: Str | leads_to: Str {
  tube_1      | "TUBE-1" | "TUBE-1 CATH-1 CATH-2 PACK-1"
  tube_2      | "TUBE-2" | "TUBE-2 CATH-2 CATH-3 PACK-1"
  cath_1      | "CATH-1" | "CATH-1 PACK-1"
}

// A lot becomes suspect or is cleared, while the servers are in this health.
data Finding { toggled: Suspect, warehouse: Health, notices: Health }
type Findings = List<Finding> where it.size <= 8

// Takes a newly opened recall through these findings, and returns the lots that are then affected.
fn investigate(findings: [Finding]) -> List<Text> {
  var suspects = Set<Suspect>(), lots = List<Text>(), confirmed_count = 0, landed_count = 0
  for finding in findings {
    option = if suspects.has(finding.toggled) { "--clear" } else { "--suspect" }
    if suspects.has(finding.toggled) {
      _ = suspects.swap_remove(finding.toggled)
    } else {
      suspects.add(finding.toggled)
    }

    lots.clear()
    for suspect in suspects {
      for lot in suspect.leads_to.words() { lots.push(lot) }
    }

    set_health(finding.warehouse, finding.notices)
    ran = run_update("{option} {finding.toggled.lot}", lots)
    if ran.exit_code == 0 { expect_recalled(lots) }

    // The fakes judge a release by when it arrives, so it has to arrive before the next update.
    wait(1m)

    confirmed_count += ran.stdout.count("Confirmed:")
    landed_count += Peers.take_log().size
    expect confirmed_count <= landed_count
  }

  set_health(:well, :well)
  lots
}

test "any investigation, with any outages, ends with just its affected lots recalled" (
  findings: Findings,
) {
  with_recall(() => finish("", investigate(findings)))
}

type LostRecalls = List<Findings> where 1 <= it.size <= 2

test "whatever lost recalls did under its id, the servers act on all that a recall confirms" (
  lost_recalls: LostRecalls,
  findings: Findings,
) {
  set_time_limit(120s)
  with_recall(() => {
    for lost_findings in lost_recalls {
      _ = investigate(lost_findings)
      lose_and_reopen()
    }

    finish("", investigate(findings))
  })
}
