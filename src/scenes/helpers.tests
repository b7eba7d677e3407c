// What the scenes of several subjects share. Unless it says otherwise, each helper is about the
// recall R-1, in the folder r.
import tasks
import server/scenarios {
  CommandResult, Peers, checkpoint, read_file, remove_file, run_command, set_peer, wait, write_file,
}
import ../models/factory { Factory }
import ./fakes { World }

with scenarios
with Peers = World()

// ## Updates

// What each lot of tubing went into, worked out by hand.
pub const from_tube_1: List<Text> = ["CATH-1", "CATH-2", "PACK-1", "TUBE-1"]
pub const from_tube_2: List<Text> = ["CATH-2", "CATH-3", "PACK-1", "TUBE-2"]

pub const to_tube_1 = "--suspect TUBE-1 --clear TUBE-2"
pub const to_tube_2 = "--suspect TUBE-2 --clear TUBE-1"

// Runs an update, and tells the fakes which lots mustn't be released from now on.
pub fn run_update(options: Str, affected: [Text]) -> CommandResult {
  Peers.recalls["R-1"].affected = Set.of(affected)
  run_command("update r {options}")
}

// Does what a user would do after a failure, and lets any late call arrive.
pub fn finish(options: Str, lots: [Text]) {
  expect run_update(options, lots).exit_code == 0
  wait(1m)
  expect_recalled(lots)
}

// The warehouse holds just these lots, and just their buyers believe that they have recalled units.
pub fn expect_recalled(lots: [Text], recall_id: Str = "R-1") {
  var units = Map<Text, Int>()
  for lot in lots {
    for sale in Peers.shelves[lot].shipments { units[sale.label(lot)] = sale.quantity }
  }

  expect Peers.recalls[recall_id].held == Set.of(lots)
  expect Peers.recalls[recall_id].recalled_units() == units
}

// Stet tries the commands' tasks in many orders, and each command has to exit with 0.
pub fn run_at_once(commands: [Str]) {
  runs = simulate(only: [], () => tasks.map(commands, command => run_command(command)))
  expect runs.all(ran => ran.exit_code == 0)
}

// ## Replies and renames

pub fn run_reply(counts: Str, customer: Str = "Acme", lot: Str = "CATH-3") -> CommandResult {
  run_command("reply r --customer '{customer}' --lot {lot} {counts}")
}

// Reads a saved reply back, by one that changes nothing if its destroyed count is 0.
pub fn saved_counts(customer: Str = "Acme", lot: Str = "CATH-3") -> Text {
  ran = run_reply("--destroyed 0", customer, lot)
  expect ran.exit_code == 0
  ran.stdout.trim_prefix("{customer}, lot {lot}: ").cut_text(", of ").0
}

// Also checks that it changes nothing, and that it agrees with `report`.
pub fn run_customers() -> CommandResult {
  saved = read_file("r/recall.json")
  since = checkpoint()
  ran = run_command("customers r")
  expect since.outgoing_calls("").size == since.outgoing_calls("GET").size
  expect read_file("r/recall.json") == saved

  reported = run_command("report r")
  expect ran.stderr == reported.stderr and ran.stdout.lines()[0] == reported.stdout.lines()[0]
  expect reported.exit_code == if ran.exit_code == 4 { 0 } else { ran.exit_code }
  ran
}

pub fn expect_only_row(row: Str, exit_code: Int) {
  ran = run_customers()
  expect table_of(ran).size == 3 and table_of(ran)[0] == "Acme CATH-3 {row}"
  expect ran.exit_code == exit_code
}

pub fn run_rename(from: Str, to: Str) -> CommandResult {
  run_command("rename r --customer '{from}' --to '{to}'")
}

pub fn expect_renamed(from: Str, to: Str, told: i128) {
  expect run_rename(from, to) == CommandResult { stdout: "{from} is now {to}, with {told} told\n" }
}

// Also tells the fakes that the two names are one customer's.
pub fn rename_in_recall(from: Str, to: Str, told: i128) {
  since = checkpoint()
  expect_renamed(from, to, told)
  expect since.outgoing_calls("").is_empty()
  Peers.move_notices(from, to)
}

// ## What the commands print

pub fn refusal(message: Str) -> CommandResult {
  CommandResult { exit_code: 1, stderr: "recall: {message}\n" }
}

pub fn unknown_refusal(name: Str) -> CommandResult {
  refusal("this recall has no notice for {name}")
}

pub fn taken_refusal(name: Str) -> CommandResult {
  refusal("this recall already has a notice for {name}, and two customers can't be merged")
}

pub fn former_name_line(name: Str, customer: Str) -> Text {
  "recall: the warehouse's {name} is taken for {customer}, who had that name"
}

pub const tube_1_summary = """
  Recall R-1. Suspect lots: TUBE-1
  Product          Lot     Made  Passed on  Surplus  Affected  Held  Shipped  Scrapped  Unaccounted
  Catheter         CATH-1   400        100        0       300   165      120         5           10
  Catheter         CATH-2   300         50        0       250   250        0         0            0
  Catheter         (all)    700        150        0       550   415      120         5           10
  Export catheter  PACK-1   150          0        0       150    90       60         0            0
  Tubing           TUBE-1  1000        500        0       500   480        0        20            0
  Total                    1850        650        0      1200   985      180        25           10

  """

// The lines of standard output, with one space between their words.
pub fn lines_of(ran: CommandResult) -> List<Text> {
  ran.stdout.lines().map(line => line.words().list().join(" "))
}

// The lines below the table's header.
pub fn table_of(ran: CommandResult) -> List<Text> { copy lines_of(ran)[2..] }

// ## The files

const short_lots =
  "lot,product,quantity\nT,Tubing,100\nA,Catheter,10\nB,Catheter,10\nC,Catheter,10\n"

pub const transfer_header = "from_lot,to_lot,quantity"

pub fn write_short_records() {
  write_file("r/lots.csv", short_lots)
  write_file("r/assembly.csv", "{transfer_header}\nT,A,10\n")
  write_file("r/repacking.csv", "{transfer_header}\n")
}

pub fn write_records(folder: Str, maker: Factory) {
  for (name, text) in maker.files() { write_file("{folder}/{name}", text) }
}

pub fn copy_folder(from: Str, to: Str) {
  for name in ["lots.csv", "assembly.csv", "repacking.csv", "recall.json"] {
    if read_file("{from}/{name}") is some(text) { write_file("{to}/{name}", text) }
  }
}

pub fn lose_and_reopen() {
  remove_file("r/recall.json")
  Peers.lose_recall("R-1")
  expect run_command("open r --id R-1 --reason Cracks").exit_code == 0
}

// An earlier version saved this when it had held CATH-3, and Acme's notice was unconfirmed.
pub const recall_without_nonce: [u8] = embed "../../test/recall_without_nonce.json"

// An earlier version saved this. Acme is told of 120 of CATH-1 and 80 of CATH-3, and has replied
// for CATH-1 with 70 returning and 30 used. Borealis is told of 60 of PACK-1.
pub const recall_with_reply: [u8] = embed "../../test/recall_with_reply.json"

// ## The servers

pub fn list_cath_3_under(customer: Str) { Peers.shelves["CATH-3"].shipments[0].customer = customer }

pub fn rename_at_warehouse(from: Str, to: Str) {
  for lot in Peers.shelves.keys() {
    for at in 0..Peers.shelves[lot].shipments.size {
      if Peers.shelves[lot].shipments[at].customer == from {
        Peers.shelves[lot].shipments[at].customer = to
      }
    }
  }
}

pub type Health = well | flaky | late | down

table response_of(health: Health) -> scenarios.PeerResponse {
  :well  => :ok
  :flaky => :flaky(60)
  :late  => :late(10s)
  :down  => :down
}

pub fn set_health(warehouse: Health, notices: Health) {
  set_peer("warehouse", response_of(warehouse), optional: true)
  set_peer("notices", response_of(notices), optional: true)
}

// ## Drawn numbers

// A pick chooses among whatever there is, by its remainder.
pub type Pick = Int where 0 <= it < 20
pub type Units = Int where 1 <= it <= 40
pub type LotCount = Int where 2 <= it <= 20  // More than 16 take two batches of calls.
