// Reading the records, tracing lots through them, and rows that are added or lost.
import server/scenarios {
  CommandResult, Peers, checkpoint, read_file, remove_file, run_command, write_file,
}
import ../main { assembly_csv, repacking_csv, with_recall, with_records }
import ./fakes { World }
import ./helpers {
  expect_recalled, from_tube_1, from_tube_2, refusal, run_update, to_tube_2, transfer_header,
  write_short_records,
}

with scenarios
with Peers = World()

// ## Tracing

test "trace lists each affected lot once, with its cause" {
  with_records(() => {
    stdout = """
      Lot     Product          Made  Affected because
      TUBE-1  Tubing           1000  it is suspect
      CATH-1  Catheter          400  TUBE-1 went into it
      CATH-2  Catheter          300  TUBE-1 went into it
      PACK-1  Export catheter   150  CATH-2 went into it

      """
    expect run_command("trace r TUBE-1 TUBE-1") == CommandResult { stdout }
  })
}

test "trace follows each suspect lot to its own products" {
  with_recall(() => {
    stdout = """
      Lot     Product          Made  Affected because
      TUBE-2  Tubing            600  it is suspect
      CATH-2  Catheter          300  TUBE-2 went into it
      CATH-3  Catheter          200  TUBE-2 went into it
      PACK-1  Export catheter   150  CATH-2 went into it

      """
    expect run_command("trace r TUBE-2") == CommandResult { stdout }
  })
}

test "a circle is refused, even among lots that aren't affected" {
  with_records(() => {
    write_file("r/assembly.csv", "{assembly_csv.utf8_lossy()}PACK-1,CATH-1,1\n")
    ran = run_command("trace r CATH-3")
    expect ran.exit_code == 1 and ran.stdout == "" and ran.stderr.contains("in a circle")
  })
}

test "an unknown lot, a bad row and a missing file are refused" {
  with_records(() => {
    expect run_command("trace r tube-1") == refusal("suspect lot tube-1 isn't in lots.csv")
    expect run_command("trace r").exit_code == 2

    write_file("r/repacking.csv", "from_lot,to_lot,quantity\nCATH-1,PACK-1,many\n")
    expect run_command("trace r TUBE-1")
      == refusal("repacking.csv: quantity: must be a whole number, on line 2")

    remove_file("r/repacking.csv")
    expect run_command("trace r TUBE-1") == refusal(`"r/repacking.csv": no such file or folder`)
  })
}

// ## Cells with line breaks

fn line_break_refusal(file: Str, line: Int) -> CommandResult {
  refusal("{file}: a cell has a line break or an unclosed quote, on line {line}")
}

test "ditto marks that swallow a row refuse every command, which sends and saves nothing" {
  with_recall(() => {
    saved = read_file("r/recall.json")
    write_file(
      "r/assembly.csv",
      "{transfer_header},notes\nTUBE-2,CATH-2,200,\"\nTUBE-2,CATH-3,200,\"\n",
    )

    since = checkpoint()
    refused = line_break_refusal("assembly.csv", 2)
    expect run_update("--suspect TUBE-2", from_tube_2) == refused
    for command in ["trace r TUBE-2", "report r", "customers r", "open r --id R-2 --reason Leaks"] {
      expect run_command(command) == refused
    }

    expect since.outgoing_calls("").is_empty() and read_file("r/recall.json") == saved
  })
}

test "a line break is refused in each file, and in a header" {
  with_records(() => {
    write_short_records()
    (file, text, line) = each(
      ("assembly.csv", "{transfer_header},notes\nT,C,10,night shift\nT,A,10,\"\nT,B,10,\"\n", 3),
      ("repacking.csv", "{transfer_header},\"notes\r\nA,B,10,cut to 12\"\r\n", 1),
      (
        "lots.csv",
        "lot,product,quantity,notes\nT,Tubing,100,\"came damp\ndried on arrival\"\nA,Catheter,10,\n",
        2,
      ),
    )
    write_file("r/{file}", text)
    expect run_command("trace r T") == line_break_refusal(file, line)
    expect run_command("open r --id R-1 --reason Cracks") == line_break_refusal(file, line)
    expect read_file("r/recall.json") is none
  })
}

test "quoted cells on one line are accepted, with CRLF line ends" {
  with_records(() => {
    write_short_records()
    rows = [`T,A,10,"rush, night shift"`, `T,B,10,"cut to 12"""`, `T,C,10,""""`]
    write_file("r/assembly.csv", "{transfer_header},notes\r\n{rows.join("\r\n")}\r\n")
    stdout = """
      Lot  Product   Made  Affected because
      T    Tubing     100  it is suspect
      A    Catheter    10  T went into it
      B    Catheter    10  T went into it
      C    Catheter    10  T went into it

      """
    expect run_command("trace r T") == CommandResult { stdout }
  })
}

// ## Rows that are added or lost

test "a row that's added to the records widens the recall" {
  with_recall(() => {
    expect run_update("--suspect TUBE-1", from_tube_1).exit_code == 0
    _ = Peers.take_log()
    write_file("r/assembly.csv", "{assembly_csv.utf8_lossy()}TUBE-1,CATH-3,1\n")
    expect run_update("", from_tube_1 + ["CATH-3"]).exit_code == 0
    expect Peers.take_log() == ["hold CATH-3", "recall Acme S1 CATH-3 80"]

    // The new step is remembered like the others.
    write_file("r/assembly.csv", assembly_csv)
    expect run_command("update r").stderr.contains("no longer say that lot TUBE-1 went into CATH-3")
  })
}

test "rows that vanish from the records release nothing until that's accepted" {
  with_recall(() => {
    expect run_update("--suspect TUBE-1", from_tube_1).exit_code == 0
    _ = Peers.take_log()
    write_file("r/repacking.csv", "from_lot,to_lot,quantity\n")
    for command in ["update r", "report r", "customers r"] {
      ran = run_command(command)
      expect ran.exit_code == 1
        and ran.stderr.contains("no longer say that lot CATH-1 went into PACK-1")
      expect ran.stderr.contains("no longer say that lot CATH-2 went into PACK-1")
    }

    expect Peers.take_log().is_empty()
    expect run_update("--accept-corrections", ["TUBE-1", "CATH-1", "CATH-2"]).exit_code == 0
    expect Peers.take_log() == ["release PACK-1", "release Borealis S2 PACK-1 60"]
    expect run_command("update r").exit_code == 0
  })
}

test "a row that vanishes before its lot is suspect doesn't free what that lot went into" {
  with_recall(() => {
    expect run_update("--suspect TUBE-1", from_tube_1).exit_code == 0
    write_file("r/assembly.csv", assembly_csv.replace("TUBE-2,CATH-2,200\n", ""))
    if each(false, true) { expect run_update("", from_tube_1).exit_code == 0 }

    stderr = """
      recall: the records no longer say that lot TUBE-2 went into CATH-2
      recall: restore the records, or add --accept-corrections to your update to accept every loss above

      """
    expect run_update(to_tube_2, from_tube_2) == CommandResult { exit_code: 1, stderr }
    expect_recalled(from_tube_1)
  })
}

test "an export that's cut short at any byte releases nothing" (at: Size, is_assembly: Bool) {
  with_recall(() => {
    expect run_update("--suspect TUBE-1 --suspect TUBE-2", from_tube_1 + from_tube_2).exit_code == 0
    _ = Peers.take_log()
    (name, whole) = if is_assembly {
      ("assembly", assembly_csv)
    } else {
      ("repacking", repacking_csv)
    }

    write_file("r/{name}.csv", whole[..at % whole.size])
    _ = run_update("", from_tube_1 + from_tube_2)
    expect Peers.take_log().is_empty()
  })
}
