// These tests run the real main on a simulated machine, with the demo's records in the folder r.
import server/scenarios { CommandResult, read_file, remove_file, run_command, write_file }

const lots_csv: [u8] = embed "../demo/records/lots.csv"
const assembly_csv: [u8] = embed "../demo/records/assembly.csv"
const repacking_csv: [u8] = embed "../demo/records/repacking.csv"

with scenarios

fn with_records(scene: fn()) {
  files: [(Str, [u8])] = [
    ("r/lots.csv", lots_csv),
    ("r/assembly.csv", assembly_csv),
    ("r/repacking.csv", repacking_csv),
  ]
  scenarios.run(main, autostart: false, files: files, scene)
}

fn refusal(message: Str) -> CommandResult {
  CommandResult { exit_code: 1, stderr: "recall: {message}\n" }
}

test "trace lists each affected lot once, with its cause" {
  with_records(() => {
    stdout = """
      Lot     Product          Made  Affected because
      TUBE-1  Tubing           1000  it is suspect
      CATH-1  Catheter          400  TUBE-1 went into it
      CATH-2  Catheter          300  TUBE-1 went into it
      PACK-1  Export catheter   150  CATH-2 went into it

      """
    expect run_command("trace r TUBE-1 TUBE-1") == CommandResult { stdout }
  })
}

test "an unknown lot, a bad row and a missing file are refused" {
  with_records(() => {
    expect run_command("trace r tube-1") == refusal("suspect lot tube-1 isn't in lots.csv")
    expect run_command("trace r").exit_code == 2

    write_file("r/repacking.csv", "from_lot,to_lot,quantity\nCATH-1,PACK-1,many\n")
    expect run_command("trace r TUBE-1")
      == refusal("repacking.csv: quantity: must be a whole number, on line 2")

    remove_file("r/repacking.csv")
    expect run_command("trace r TUBE-1") == refusal(`"r/repacking.csv": no such file or folder`)
  })
}

test "open starts a recall, and never replaces one" {
  with_records(() => {
    expect run_command("open r --id R-1 --reason Cracks")
      == CommandResult { stdout: "Opened recall R-1. No lot is suspect yet.\n" }
    saved = read_file("r/recall.json")
    expect run_command("open r --id R-2 --reason Leaks")
      == refusal("this folder already has a recall")
    expect saved is not none and read_file("r/recall.json") == saved
  })
}
