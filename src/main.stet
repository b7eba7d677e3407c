// The command line. README.md describes each command.
import cli
import error
import io
import ./folder
import ./recall { Reason, Recall }
import ./records { Name, Records }
import ./report
import ./tracing { Affected }

// Traces suspect lots into finished devices, holds the stock and notifies the customers.
type Command =
  | trace(folder: cli.File, lots: Lots)  // list what these lots went into, and call no server
  | open(folder: cli.File, Opening)      // start a recall in the folder that has the records

type Lots = List<Name> where it.size > 0

data Opening {
  id: Name,        // what the servers know this recall by, which no other recall may have
  reason: Reason,  // what customers are told is wrong
}

Command is cli.Cli
Opening is cli.Cli

const exit_failed: u8 = 1

fn find_affected(records: Records, suspects: Set<Name>) -> Affected {
  for lot in suspects {
    if not records.lots.has(lot) { fail error.other("suspect lot {lot} isn't in lots.csv") }
  }

  tracing.affected_lots(records, suspects)
}

fn print_trace(path: Path, lots: [Name]) -> u8 {
  records = folder.read_records(path)
  io.write_stdout(report.affected_table(records, find_affected(records, Set.of(lots))))
  0
}

fn open_recall(path: Path, opening: Opening) -> u8 {
  _ = folder.read_records(path)  // This catches a wrong folder before anything is written there.
  folder.create_recall(path, Recall(opening.id, opening.reason))
  io.write_stdout("Opened recall {opening.id}. No lot is suspect yet.\n")
  0
}

fn run(command: Command) -> u8 {
  match command {
    :trace(named, lots) => print_trace(named.path(), lots)
    :open(named, opening) => open_recall(named.path(), opening)
  }
}

fn main() -> u8 {
  command = cli.read<Command>("recall") catch e { return cli.report(e) }
  run(command) catch e { io.report(exit_failed, "recall: {e}") }
}
