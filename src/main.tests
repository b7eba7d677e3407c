// These tests run the real main on a simulated machine, with the demo's records in the folder r.
import tasks
import server/scenarios {
  Behavior, CommandResult, FakeResponse, Peers, checkpoint, peer_address, read_file, run_command,
  set_peer, set_peer_behavior, wait, write_file,
}
import ./models/factory { Factory, name_of }
import ./scenes/fakes { Sale, World }
import ./scenes/helpers {
  Health, LotCount, Pick, Units, expect_only_row, expect_recalled, expect_renamed, finish,
  former_name_line, from_tube_1, from_tube_2, list_cath_3_under, recall_with_reply,
  recall_without_nonce, refusal, rename_at_warehouse, rename_in_recall, response_of, run_customers,
  run_rename, run_reply, run_update, saved_counts, table_of, taken_refusal, to_tube_1, to_tube_2,
  tube_1_summary, unknown_refusal,
}
import ./scenes/opening { lose_and_reopen }

pub const lots_csv: [u8] = embed "../demo/records/lots.csv"
pub const assembly_csv: [u8] = embed "../demo/records/assembly.csv"
pub const repacking_csv: [u8] = embed "../demo/records/repacking.csv"

with scenarios
with Peers = World()

pub fn with_records(scene: fn()) {
  files: [(Str, [u8])] = [
    ("r/lots.csv", lots_csv),
    ("r/assembly.csv", assembly_csv),
    ("r/repacking.csv", repacking_csv),
  ]
  settings: [Str] = [
    "WAREHOUSE_URL={peer_address("warehouse")}",
    "WAREHOUSE_TOKEN=warehouse-token",
    "NOTICES_URL={peer_address("notices")}",
    "NOTICES_TOKEN=notices-token",
  ]
  scenarios.run(main, autostart: false, settings: settings, files: files, scene)
}

pub fn with_recall(scene: fn()) {
  with_records(() => {
    expect run_command("open r --id R-1 --reason Cracks").exit_code == 0
    scene()
  })
}

// ## Notices

test "one lot's invalid stock leaves work, but doesn't keep back other lots' notices" {
  with_recall(() => {
    Peers.shelves["CATH-1"].scrapped = -1
    ran = run_update("--suspect TUBE-1", from_tube_1)
    expect ran.exit_code == 3 and ran.stderr.contains("can't read the stock of lot CATH-1")
    expect Peers.recalls["R-1"].recalled_units() == Map.of_pairs([("Borealis S2 PACK-1", 60)])
  })
}

test "a shipment that's listed twice leaves work, and gets no notice" {
  with_recall(() => {
    Peers.ship("CATH-1", Sale { id: "S1", customer: "Acme", quantity: 120 })
    ran = run_update("--suspect TUBE-1", from_tube_1)
    expect ran.exit_code == 3 and named_entries(ran, "CATH-1") == [1, 2]
    expect Peers.recalls["R-1"].recalled_units() == Map.of_pairs([("Borealis S2 PACK-1", 60)])
  })
}

// ## Malformed shipments

// The places that standard error names in this lot's list of shipments.
fn named_entries(ran: CommandResult, lot: Str) -> List<Int> {
  ran.stderr.lines().filter_map(line => {
    (place, rest) = (try line.strip_prefix("recall: entry ")).cut(' ')
    if rest?.starts_with("in the shipments of lot {lot} ") == true { place.to_int() } else { none }
  })
}

fn row_of(ran: CommandResult, lot: Str) -> Text? {
  row = try ran.stdout.lines().first_where(line => line.words().get(1) == lot)
  row.words().list()[2..].join(" ")
}

test "a malformed shipment is set aside until it's corrected, and the lot's other buyer is told" {
  with_recall(() => {
    Peers.ship("CATH-3", Sale { id: "S9", customer: "Cedar ", quantity: 10 })
    updated = run_update("--suspect CATH-3", ["CATH-3"])
    expect Peers.take_log() == ["hold CATH-3", "recall Acme S1 CATH-3 80"]
    stderr = """
      recall: entry 2 in the shipments of lot CATH-3 is set aside: "customer": can't be blank, have a space at either end or have a control character
      recall: there is work left, so run `recall update` to finish it

      """
    for ran in [updated, run_command("report r")] {
      expect ran.exit_code == 3 and ran.stderr == stderr
      expect row_of(ran, "CATH-3") == "200 0 0 200 110 80 0 10"
    }

    Peers.shelves["CATH-3"].shipments[1].customer = "Cedar"
    corrected = run_update("", ["CATH-3"])
    expect Peers.take_log() == ["recall Cedar S9 CATH-3 10"]
    expect corrected.exit_code == 0 and row_of(corrected, "CATH-3") == "200 0 0 200 110 90 0 0"
  })
}

test "a notice stands when its shipment is set aside, and is released with its lot" {
  with_recall(() => {
    expect run_update("--suspect CATH-3", ["CATH-3"]).exit_code == 0
    expect Peers.take_log() == ["hold CATH-3", "recall Acme S1 CATH-3 80"]
    Peers.shelves["CATH-3"] = fakes.Shelf {
      on_hand: 90,
      shipments: [
        Sale { id: "S1", customer: "Acme", quantity: 80 },
        Sale { id: "S1", customer: "Acme", quantity: 80 },
        Sale { id: "", customer: "", quantity: 0, garbled: copy "null".bytes },
        Sale { id: "S7", customer: "Dune", quantity: 0 },
        Sale { id: "S8", customer: "Elm", quantity: 30 },
      ],
    }

    ran = run_update("", ["CATH-3"])
    expect Peers.take_log() == ["recall Elm S8 CATH-3 30"]
    expect ran.exit_code == 3 and named_entries(ran, "CATH-3") == [1, 2, 3, 4]
    expect row_of(ran, "CATH-3") == "200 0 0 200 90 30 0 80"

    expect run_update("--clear CATH-3", []).exit_code == 0
    expect Peers.take_log()
      == ["release CATH-3", "release Acme S1 CATH-3 80", "release Elm S8 CATH-3 30"]
  })
}

// ## The reconciliation

test "update prints what it sent and the reconciliation, and report prints that again" {
  with_recall(() => {
    sent = """
      Confirmed: hold on lot TUBE-1
      Confirmed: hold on lot CATH-1
      Confirmed: hold on lot CATH-2
      Confirmed: hold on lot PACK-1
      Confirmed: recall notice to Acme for 120 of lot CATH-1 in shipment S1
      Confirmed: recall notice to Borealis for 60 of lot PACK-1 in shipment S2
      """
    expect run_command("report r") == CommandResult { stdout: "Recall R-1 has no suspect lots.\n" }
    expect run_update("--suspect TUBE-1", from_tube_1)
      == CommandResult { stdout: "{sent}\n\n{tube_1_summary}" }
    expect run_command("report r") == CommandResult { stdout: tube_1_summary }
  })
}

test "report shows a surplus, and that a newly found shipment has had no notice" {
  with_recall(() => {
    expect run_update("--suspect TUBE-1", from_tube_1).exit_code == 0
    Peers.shelves["CATH-2"].shipments.push(Sale { id: "S9", customer: "Cedar", quantity: 5 })
    since = checkpoint()
    ran = run_command("report r")
    expect ran.exit_code == 3 and ran.stdout.contains("Check each lot with a surplus")
    expect since.outgoing_calls("PUT").is_empty()
  })
}

test "with the warehouse down, every unit is unaccounted for" {
  with_recall(() => {
    set_peer("warehouse", each(:down, :stall, :status(401), :status(404)))
    ran = run_update("--suspect TUBE-1", from_tube_1)
    expect ran.exit_code == 3
    expect ran.stdout.words().list().join(" ").ends_with("Total 1850 650 0 1200 0 0 0 1200")
  })
}

// ## The order of the messages

test "releases wait for the next run if their server is out, but not if it refuses one message" {
  with_recall(() => {
    expect run_update("--suspect PACK-1", ["PACK-1"]).exit_code == 0
    (peer, path) = each(("warehouse", "/orders"), ("notices", "/notices"))
    (status, releases_sent) = each((401, 0), (422, 1))
    set_peer_behavior(peer, Behavior { path, response: :status(status) })

    since = checkpoint()
    expect run_update("--suspect CATH-3 --clear PACK-1", ["CATH-3"]).exit_code == 3
    calls = since.outgoing_calls("PUT {path}")
    expect calls.size == 1 + releases_sent and calls[0].contains("CATH-3")
  })
}

// ## Failures and races

test "whatever fails, running the update again finishes it, and nothing is done twice" {
  with_recall(() => {
    finish("--suspect TUBE-1", from_tube_1)
    Peers.last_moment_sales["CATH-3"] = Sale { id: "S9", customer: "Cedar", quantity: 5 }
    _ = Peers.take_log()

    ran = simulate(() => run_update(to_tube_2, from_tube_2))
    if ran.exit_code == 0 { expect_recalled(from_tube_2) }

    finish(to_tube_2, from_tube_2)
    expect Peers.take_log().size == 7  // Two holds, two releases and three notices.
  })
}

test "whatever fails while the recall narrows, it can be widened again" {
  with_recall(() => {
    finish("--suspect CATH-3", ["CATH-3"])
    _ = simulate(() => run_update("--clear CATH-3", []))
    finish("--suspect CATH-3", ["CATH-3"])
  })
}

test "whatever fails while the recall widens, it can be narrowed again" {
  with_recall(() => {
    finish("--suspect TUBE-2", from_tube_2)
    finish(to_tube_1, from_tube_1)
    _ = simulate(() => run_update("--suspect TUBE-2", from_tube_1 + from_tube_2))
    finish("--clear TUBE-2", from_tube_1)
  })
}

test "two recalls can run at once, and each releases only its own holds and notices" {
  with_recall(() => {
    for name in ["lots", "assembly", "repacking"] {
      write_file("r2/{name}.csv", read_file("r/{name}.csv") else panic("the records are there"))
    }

    expect run_command("open r2 --id R-2 --reason Leaks").exit_code == 0
    Peers.recalls["R-1"].affected = Set.of(from_tube_1)
    Peers.recalls["R-2"].affected = Set.of(from_tube_2)
    commands = ["update r --suspect TUBE-1", "update r2 --suspect TUBE-2"]
    runs = simulate(only: [], () => tasks.map(commands, command => run_command(command)))
    expect runs.all(ran => ran.exit_code == 0)
    expect_recalled(from_tube_1)

    finish("--clear TUBE-1", [])
    expect_recalled(from_tube_2, "R-2")
  })
}

test "three investigators can update at once" {
  with_recall(() => {
    lots = ["TUBE-1", "TUBE-2", "TUBE-1"]
    Peers.recalls["R-1"].affected = Set.of(from_tube_1 + from_tube_2)
    runs = simulate(only: [], () => tasks.map(lots, lot => run_command("update r --suspect {lot}")))
    expect runs.all(ran => ran.exit_code == 0)
    expect_recalled(from_tube_1 + from_tube_2)
    finish("", from_tube_1 + from_tube_2)
    expect Peers.take_log().size == 9  // Six holds and three notices.
  })
}

table Suspect | lot: Str | leads_to: Str {
  tube_1      | "TUBE-1" | "TUBE-1 CATH-1 CATH-2 PACK-1"
  tube_2      | "TUBE-2" | "TUBE-2 CATH-2 CATH-3 PACK-1"
  cath_1      | "CATH-1" | "CATH-1 PACK-1"
}

data Step { toggled: Suspect, warehouse: Health, notices: Health }
type Steps = List<Step> where it.size <= 8

// Takes a newly opened recall through these steps, and returns the lots that are then affected.
fn investigate(steps: [Step]) -> List<Text> {
  var suspects = Set<Suspect>(), lots = List<Text>(), confirmed_count = 0, landed_count = 0
  for step in steps {
    option = if suspects.has(step.toggled) { "--clear" } else { "--suspect" }
    if suspects.has(step.toggled) {
      _ = suspects.swap_remove(step.toggled)
    } else {
      suspects.add(step.toggled)
    }

    lots.clear()
    for suspect in suspects {
      for lot in suspect.leads_to.words() { lots.push(lot) }
    }

    set_peer("warehouse", response_of(step.warehouse), optional: true)
    set_peer("notices", response_of(step.notices), optional: true)
    ran = run_update("{option} {step.toggled.lot}", lots)
    if ran.exit_code == 0 { expect_recalled(lots) }

    // The fakes judge a release by when it arrives, so it has to arrive before the next step.
    wait(1m)

    confirmed_count += ran.stdout.count("Confirmed:")
    landed_count += Peers.take_log().size
    expect confirmed_count <= landed_count
  }

  for peer in ["warehouse", "notices"] { set_peer(peer, :ok, optional: true) }
  lots
}

test "any investigation, with any outages, ends with just its affected lots recalled" (
  steps: Steps,
) {
  with_recall(() => finish("", investigate(steps)))
}

type LostRecalls = List<Steps> where 1 <= it.size <= 2

test "whatever lost recalls did under its id, the servers act on all that a recall confirms" (
  lost_recalls: LostRecalls,
  steps: Steps,
) {
  set_time_limit(120s)
  with_recall(() => {
    for lost_steps in lost_recalls {
      _ = investigate(lost_steps)
      lose_and_reopen()
    }

    finish("", investigate(steps))
  })
}

test "a large recall stops calling a server that is out, and finishes later" {
  with_recall(() => {
    for number in 0..40 {
      Peers.ship("CATH-3", Sale { id: "T{number}", customer: "Cedar", quantity: 1 })
    }

    set_peer("notices", :status(401))
    since = checkpoint()
    expect run_update("--suspect CATH-3", ["CATH-3"]).exit_code == 3
    expect since.outgoing_calls("PUT /notices").size == 16

    set_peer("notices", :ok)
    finish("", ["CATH-3"])
  })
}

test "a warehouse that hangs is given up on after one batch of each kind of call" {
  with_records(() => {
    for (name, text) in Factory { lot_count: 17 }.files() { write_file("r/{name}", text) }
    lots = List.filled_by(17, lot => name_of(lot))
    expect run_command("open r --id R-1 --reason Cracks").exit_code == 0

    set_peer("warehouse", :stall)
    since = checkpoint()
    expect run_update("--suspect {lots.join(" --suspect ")}", lots).exit_code == 3
    for kind in ["PUT /orders", "GET /stock"] {
      expect since.outgoing_calls(kind).any(call => call.contains("L15"))
      expect not since.outgoing_calls(kind).any(call => call.contains("L16"))
    }
  })
}

test "a customer who can't be reached doesn't keep back another's notice" {
  with_recall(() => {
    for number in 0..15 {
      Peers.ship("CATH-1", Sale { id: "T{number}", customer: "Acme", quantity: 1 })
    }

    Peers.stuck["notice Acme"] = FakeResponse { status: 502 }
    expect run_update("--suspect TUBE-1", from_tube_1).exit_code == 3
    expect Peers.recalls["R-1"].recalled_units() == Map.of_pairs([("Borealis S2 PACK-1", 60)])
  })
}

// ## Calls that always fail

type Topic = order | stock | notice

table Fault   | status: Int | delay_ms: Int {
  refused     | 422         | 0
  throttled   | 429         | 0
  broken      | 500         | 0
  unreachable | 502         | 0
  dropped     | 0           | 0
  hung        | 504         | 20_000
}

// The calls about a run of neighboring lots fail, or those about their buyers.
data Jam { topic: Topic, first: Pick, count: Units, fault: Fault }
type Jams = List<Jam> where it.size <= 3

test "calls that always fail keep back only their own work" (
  cleared_count: LotCount,
  suspect_count: LotCount,
  jams: Jams,
) {
  set_time_limit(120s)
  with_records(() => {
    maker = Factory { lot_count: cleared_count + suspect_count }
    for (name, text) in maker.files() { write_file("r/{name}", text) }

    // Each lot has one buyer, who is named after it.
    lots = List.filled_by(maker.lot_count, lot => name_of(lot))
    for at, lot in lots {
      Peers.shelves[lot] = fakes.Shelf { on_hand: 990 }
      Peers.ship(lot, Sale { id: "S1", customer: lot, quantity: at + 1 })
    }

    (suspects, cleared) = (lots[..suspect_count], lots[suspect_count..])
    expect run_command("open r --id R-1 --reason Cracks").exit_code == 0
    finish("--suspect {cleared.join(" --suspect ")}", cleared)

    for jam in jams {
      for lot in lots[jam.first % lots.size..].first_items(jam.count) {
        Peers.stuck["{jam.topic.name} {lot}"] = FakeResponse {
          status: jam.fault.status,
          delay_ms: jam.fault.delay_ms,
        }
      }
    }

    options = "--suspect {suspects.join(" --suspect ")} --clear {cleared.join(" --clear ")}"
    ran = run_update(options, suspects)
    standing = copy Peers.recalls["R-1"]
    recalled = standing.recalled_units()
    var is_finished = true
    for lot in lots {
      is_suspect = suspects.has(lot)
      can_order = not Peers.stuck.has("order {lot}")
      is_buyer_known = not (is_suspect and Peers.stuck.has("stock {lot}"))
      can_notify = is_buyer_known and not Peers.stuck.has("notice {lot}")
      expect (standing.held.has(lot) == is_suspect) == can_order
      expect (recalled.has("{lot} S1 {lot}") == is_suspect) == can_notify

      // Each failure is put down to its own lot.
      expect ran.stderr.contains("lot {lot} isn't confirmed") == (not can_order)
      expect ran.stderr.contains("the stock of lot {lot}:") == (not is_buyer_known)
      expect ran.stderr.contains("notice to {lot} ") == (is_buyer_known and not can_notify)
      if not (can_order and can_notify) { is_finished = false }
    }

    expect ran.exit_code == if is_finished { 0 } else { 3 }

    Peers.stuck.clear()
    finish("", suspects)
  })
}

// ## Lists of shipments with anything in them

// The ways to spoil an entry. ID stands for its id, and % for a byte that isn't UTF-8.
table Flaw       | entry: Str {
  spaced_name    | `{"id":"ID","customer":"Cedar ","quantity":5}`
  latin_1_name   | `{"customer":"C%dar","id":"ID","quantity":5}`
  latin_1_note   | `{"id":"ID","customer":"Cedar","quantity":5,"note":"%"}`
  raw_tab        | "\{\"id\":\"ID\",\"customer\":\"Ce\tdar\",\"quantity\":5\}"
  bad_escape     | `{"id":"ID","customer":"C\edar, \"]}\\","quantity":5}`
  no_customer    | `{"id":"ID","quantity":5}`
  no_units       | `{"id":"ID","customer":"Cedar","quantity":0}`
  too_many_units | `{"id":"ID","customer":"Cedar","quantity":99999999999999999999}`
  quoted_units   | `{"id":"ID","customer":"Cedar","quantity":"5"}`
  not_a_number   | `{ "quantity" : NaN , "id" : "ID" , "customer" : "Cedar" }`
  over_returned  | `{"id":"ID","customer":"Cedar","quantity":5,"returned":6}`
  two_ids        | `{"id":"other","id":"ID","customer":"Cedar","quantity":5}`
  spaced_id      | `{"id":"S0 ","customer":"Cedar","quantity":5}`
  nested_id      | `{"replaces":{"id":"S0"},"customer":"Cedar","quantity":5}`
  a_list         | `[{"id":"S0","customer":"Cedar","quantity":5},[]]`
  a_text         | `"S0, Cedar, 5"`
  null           | "null"
}

type ShipmentNumber = Int where 0 <= it < 5
data Listed { number: ShipmentNumber, is_acme: Bool, quantity: Units, flaw: Flaw? }
type Listing = List<Listed> where it.size <= 5

// The warehouse lists CATH-3's shipments afresh, and PACK-1 becomes suspect or is cleared.
data Round { listing: Listing, lifts_hold: Bool }
type Rounds = List<Round> where it.size <= 4

fn Listed.sale(self) -> Sale {
  id = "S{@number}"
  garbled = @flaw.map(flaw => flaw.entry.replace("ID", id).bytes.replace("%", [u8(0xe9)]))
  Sale { id, customer: if @is_acme { "Acme" } else { "Elm" }, quantity: @quantity, garbled }
}

fn Listed.is_sound_in(self, listing: [Listed]) -> Bool {
  @flaw is none
    and listing.count(other => {
      other.number == @number and other.flaw?.entry.contains("ID") != false
    }) == 1
}

test "whatever else is listed, each sound shipment gets one notice and each other one is named" (
  rounds: Rounds,
) {
  with_recall(() => {
    finish("--suspect CATH-3", ["CATH-3"])
    var told: Map<Text, Int> = Map.of_pairs([("Acme S1 CATH-3", 80)])
    for turn, round in rounds {
      Peers.shelves["CATH-3"] = fakes.Shelf {
        on_hand: 0,
        shipments: round.listing.map(listed => listed.sale()),
      }

      if round.lifts_hold { Peers.lift_hold("R-1", "CATH-3") }

      var set_aside = List<Int>(), shipped = 0
      for at, listed in round.listing {
        if listed.is_sound_in(round.listing) {
          edit units = told.get_or_insert(listed.sale().label("CATH-3"), 0)
          units = max(units, listed.quantity)
          shipped += listed.quantity
        } else {
          set_aside.push(at + 1)
        }
      }

      var lots: List<Text> = ["CATH-3"], expected = copy told
      if turn % 2 == 0 {
        lots.push("PACK-1")
        expected["Borealis S2 PACK-1"] = 60
      }

      updated = run_update(if turn % 2 == 0 { "--suspect PACK-1" } else { "--clear PACK-1" }, lots)
      expect Peers.recalls["R-1"].held == Set.of(lots)
      expect Peers.recalls["R-1"].recalled_units() == expected
      for ran in [updated, run_command("report r")] {
        expect named_entries(ran, "CATH-3") == set_aside
        expect ran.exit_code == if set_aside.is_empty() { 0 } else { 3 }
        expect row_of(ran, "CATH-3") == "200 0 0 200 0 {shipped} 0 {200 - shipped}"
      }
    }

    finish("--clear CATH-3{if rounds.size % 2 == 1 { " --clear PACK-1" } else { "" }}", [])
  })
}

// ## Replies

// An earlier version saved both of these. In the second, Acme has confirmed notices for 80, 10 and
// 5 of CATH-3 and an unconfirmed one for 20, and Cedar has a confirmed one for 3.
const recall_of_tube_1: [u8] = embed "../test/recall_of_tube_1.json"
const recall_partly_told: [u8] = embed "../test/recall_partly_told.json"

// There are no records, servers or settings.
pub fn with_only(saved: [u8], scene: fn()) {
  scenarios.run(main, autostart: false, files: [("r/recall.json", saved)], scene)
}

test "a count that's given replaces the saved one, and the counts can't exceed the told units" {
  with_only(recall_of_tube_1, () => {
    expect run_reply("--returning 70 --used 30", lot: "CATH-1") == CommandResult {
      stdout: "Acme, lot CATH-1: 70 returning, 0 destroyed, 30 used, of 120 told\n",
    }

    saved = read_file("r/recall.json")
    expect run_reply("--destroyed 21", lot: "CATH-1")
      == refusal("Acme, lot CATH-1: can't record 70 returning, 21 destroyed, 30 used, of 120 told")
    expect read_file("r/recall.json") == saved

    expect run_reply("--returning 90", lot: "CATH-1") == CommandResult {
      stdout: "Acme, lot CATH-1: 90 returning, 0 destroyed, 30 used, of 120 told\n",
    }

    expect run_reply("--used 0", lot: "CATH-1").stdout.contains("90 returning, 0 destroyed, 0 used")
  })
}

test "the told units are those in all of that customer's confirmed notices for that lot" {
  with_only(recall_partly_told, () => {
    expect run_reply("--used 95") == CommandResult {
      stdout: "Acme, lot CATH-3: 0 returning, 0 destroyed, 95 used, of 95 told\n",
    }

    expect run_reply("--used 96").exit_code == 1
    expect run_reply("--destroyed 3", "Cedar").stdout.ends_with("3 destroyed, 0 used, of 3 told\n")
    for (customer, lot) in [("Acme Ltd", "CATH-3"), ("acme", "CATH-3"), ("Acme", "CATH-1")] {
      expect run_reply("--used 0", customer, lot) == refusal(
        "{customer}, lot {lot}: can't record 0 returning, 0 destroyed, 0 used, of 0 told"
      )
    }
  })
}

test "a reply with no count, a wrong one or a huge one saves nothing" {
  with_only(recall_partly_told, () => {
    for counts in ["", "--used -1", "--used=-1", "--destroyed 1.5", "--returning all"] {
      expect run_reply(counts).exit_code == 2
    }

    most = Int.max_value()
    expect run_reply("--returning {most} --destroyed {most} --used 2").exit_code == 1
    expect read_file("r/recall.json") == recall_partly_told.utf8_lossy()
  })
}

test "a reply is saved whole or not at all, and lasts once it's acknowledged" {
  with_only(recall_partly_told, () => {
    scenarios.check_all_or_nothing("reply r --customer Acme --lot CATH-3 --returning 5 --used 7")
  })
}

test "two replies at once can't both take the last told units" {
  with_only(recall_partly_told, () => {
    reply = "reply r --customer Acme --lot CATH-3"
    scenarios.check_concurrent("{reply} --returning 50", "{reply} --used 50")
  })
}

test "replies and an update can run at once, and none loses another's work" {
  with_recall(() => {
    finish("--suspect CATH-3", ["CATH-3"])
    Peers.recalls["R-1"].affected.add("PACK-1")
    commands = [
      "update r --suspect PACK-1",
      "reply r --customer Acme --lot CATH-3 --returning 50",
      "reply r --customer Acme --lot CATH-3 --used 30",
    ]
    runs = simulate(only: [], () => tasks.map(commands, command => run_command(command)))
    expect runs.all(ran => ran.exit_code == 0)
    expect run_reply("--destroyed 0").stdout.contains("50 returning, 0 destroyed, 30 used")

    since = checkpoint()
    finish("", ["CATH-3", "PACK-1"])
    expect since.outgoing_calls("PUT").is_empty()
  })
}

test "a confirmed release notice ends the returning count of just its customer and lot" {
  with_recall(() => {
    Peers.ship("CATH-3", Sale { id: "S9", customer: "Cedar", quantity: 9 })
    finish("--suspect CATH-3 --suspect TUBE-1", from_tube_1 + ["CATH-3"])
    for (customer, lot) in [("Acme", "CATH-3"), ("Cedar", "CATH-3"), ("Acme", "CATH-1")] {
      expect run_reply("--returning 5 --used 3", customer, lot).exit_code == 0
    }

    // Cedar's release notice is never confirmed, and is then canceled.
    Peers.stuck["notice Cedar"] = FakeResponse { status: 422 }
    expect run_update("--clear CATH-3", from_tube_1).exit_code == 3
    finish("--suspect CATH-3", from_tube_1 + ["CATH-3"])

    expect saved_counts("Acme", "CATH-3") == "0 returning, 0 destroyed, 3 used"
    expect saved_counts("Cedar", "CATH-3") == "5 returning, 0 destroyed, 3 used"
    expect saved_counts("Acme", "CATH-1") == "5 returning, 0 destroyed, 3 used"
  })
}

test "a release notice that it's too late to cancel ends the returning count" {
  with_recall(() => {
    finish("--suspect CATH-3", ["CATH-3"])
    expect run_reply("--returning 50 --used 30").exit_code == 0
    set_peer("notices", :late(5s))
    expect run_update("--clear CATH-3", []).exit_code == 3
    wait(1m)

    set_peer("notices", :ok)
    finish("--suspect CATH-3", ["CATH-3"])
    expect saved_counts() == "0 returning, 0 destroyed, 30 used"
  })
}

test "whatever fails, the returning count ends just if the release notice landed" {
  with_recall(() => {
    finish("--suspect CATH-3", ["CATH-3"])
    expect run_reply("--returning 50 --used 30").exit_code == 0
    _ = simulate(() => run_update("--clear CATH-3", []))
    finish("--suspect CATH-3", ["CATH-3"])

    returning = if Peers.take_log().has("release Acme S1 CATH-3 80") { 0 } else { 50 }
    expect saved_counts() == "{returning} returning, 0 destroyed, 30 used"
  })
}

// ## The follow-up

fn take_back(lot: Str, units: Int) {
  Peers.shelves[lot].shipments[0].returned += units
  Peers.shelves[lot].on_hand += units
}

test "customers shows what has become of each customer's units" {
  with_recall(() => {
    finish("--suspect TUBE-1 --suspect TUBE-2", from_tube_1 + from_tube_2)
    expect run_reply("--returning 70 --destroyed 10 --used 30", lot: "CATH-1").exit_code == 0
    expect run_reply("--destroyed 60", "Borealis", "PACK-1").exit_code == 0
    take_back("CATH-1", 50)

    reported = run_command("report r")
    expect reported.exit_code == 0
      and table_of(reported).last() == "Total 2650 1050 0 1600 1355 210 25 10"
    stdout = """
      Recall R-1. Suspect lots: TUBE-1, TUBE-2
      Customer  Lot     Told  Sent  Returned  Destroyed  Used  Due  Unanswered  Status
      Acme      CATH-1   120   120        50         10    30   20          10  chase
      Acme      CATH-3    80    80         0          0     0    0          80  chase
      Borealis  PACK-1    60    60         0         60     0    0           0  done
      Total              260   260        50         70    30   20          90
      Customers done: 1 of 2

      """
    expect run_customers() == CommandResult { exit_code: 4, stdout }
  })
}

test "a reply that conflicts with the warehouse stays saved, but doesn't count" {
  with_recall(() => {
    finish("--suspect CATH-3", ["CATH-3"])
    expect run_reply("--returning 50 --used 30").exit_code == 0
    expect_only_row("80 80 0 0 30 50 0 waiting", 4)
    take_back("CATH-3", 60)
    expect_only_row("80 80 60 0 0 0 20 conflict", 4)
    expect run_reply("--used 20").exit_code == 0
    expect_only_row("80 80 60 0 20 0 0 done", 0)
  })
}

test "used units count again when their lot is recalled again, and due ones if it wasn't released" {
  with_recall(() => {
    finish("--suspect CATH-3", ["CATH-3"])
    expect run_reply("--returning 50 --used 30").exit_code == 0
    is_released = each(true, false)
    exit_code: u8 = if is_released { 0 } else { 3 }
    if not is_released { set_peer("notices", :down) }
    expect run_update("--clear CATH-3", []).exit_code == exit_code

    refused = run_reply("--used 31")
    expect refused.exit_code == 1 and refused.stderr.contains("of 0 told")
    expect run_customers() == CommandResult {
      exit_code,
      stdout: "Recall R-1 has no suspect lots.\n",
      stderr: if is_released { "" } else { work_left },
    }

    set_peer("notices", :ok)
    _ = Peers.take_log()
    finish("--suspect CATH-3", ["CATH-3"])
    if is_released {
      expect Peers.take_log() == ["hold CATH-3", "recall Acme S1 CATH-3 80"]
      expect_only_row("80 80 0 0 30 0 50 chase", 4)
    } else {
      expect Peers.take_log() == ["hold CATH-3"]
      expect_only_row("80 80 0 0 30 50 0 waiting", 4)
    }
  })
}

const work_left = "recall: there is work left, so run `recall update` to finish it\n"

test "a raised shipment, an entry that's set aside and an outage each keep a row from being done" {
  with_recall(() => {
    finish("--suspect CATH-3", ["CATH-3"])
    expect run_reply("--destroyed 80").exit_code == 0
    Peers.shelves["CATH-3"].shipments[0].quantity = 90
    Peers.shelves["CATH-3"].on_hand = 110
    expect_only_row("80 90 0 80 0 0 10 untold", 3)

    _ = Peers.take_log()
    finish("", ["CATH-3"])
    expect Peers.take_log() == ["recall Acme S1 CATH-3 10"]
    expect_only_row("90 90 0 80 0 0 10 chase", 4)

    expect run_reply("--used 10").exit_code == 0
    null = Sale { id: "", customer: "", quantity: 0, garbled: copy "null".bytes }
    Peers.shelves["CATH-3"].shipments.push(null)
    expect_only_row("90 90 0 80 10 0 0 unsure", 3)

    set_peer("warehouse", :down)
    expect_only_row("90 0 0 0 0 0 0 unread", 3)
  })
}

test "a row is untold by its units, and not by its totals" {
  with_recall(() => {
    finish("--suspect CATH-3", ["CATH-3"])
    Peers.shelves["CATH-3"].shipments[0].id = "S7"
    expect_only_row("80 80 0 0 0 0 80 untold", 3)

    // The unconfirmed notice is for units that turn out not to have shipped.
    Peers.shelves["CATH-3"].shipments[0] = Sale { id: "S1", customer: "Acme", quantity: 90 }
    set_peer("notices", :down)
    expect run_update("", ["CATH-3"]).exit_code == 3
    Peers.shelves["CATH-3"].shipments[0].quantity = 80
    expect_only_row("80 80 0 0 0 0 80 chase", 3)
  })
}

test "a customer who returned everything, or whose shipment was withdrawn, needs no reply" {
  with_recall(() => {
    finish("--suspect CATH-3", ["CATH-3"])
    take_back("CATH-3", 80)
    expect_only_row("80 80 80 0 0 0 0 done", 0)
    Peers.shelves["CATH-3"].shipments.clear()
    expect_only_row("80 0 0 0 0 0 0 done", 0)
  })
}

test "a table with no rows has a total" {
  with_recall(() => {
    Peers.shelves["CATH-3"].shipments.clear()
    finish("--suspect CATH-3", ["CATH-3"])
    ran = run_customers()
    expect ran.exit_code == 0 and table_of(ran) == ["Total 0 0 0 0 0 0 0", "Customers done: 0 of 0"]
  })
}

test "the largest shipments and replies add up" {
  with_recall(() => {
    most = Int.max_value()
    Peers.shelves["CATH-3"].shipments =
      ["S1", "S2"].map(id => Sale { id, customer: "Acme", quantity: most })
    finish("--suspect CATH-3", ["CATH-3"])
    both = i128(most) * 2
    expect run_reply("--destroyed {most} --used {most}").stdout.ends_with("of {both} told\n")
    expect_only_row("{both} {both} 0 {most} {most} 0 0 done", 0)
  })
}

test "a recall that an earlier version opened is followed up, with its unconfirmed notices" {
  with_records(() => {
    write_file("r/recall.json", recall_without_nonce)
    expect_only_row("0 80 0 0 0 0 80 untold", 3)
    set_peer("warehouse", :down)
    expect_only_row("0 0 0 0 0 0 0 unread", 3)
  })
}

// ## Renames

test "a customer's notices and replies go by their new name, and they can be renamed again" {
  with_only(recall_with_reply, () => {
    expect_renamed("Acme", "Acme Medical", 200)
    expect run_reply("--destroyed 10", "Acme Medical", "CATH-1") == CommandResult {
      stdout: "Acme Medical, lot CATH-1: 70 returning, 10 destroyed, 30 used, of 120 told\n",
    }

    expect run_reply("--used 1", "Acme", "CATH-3")
      == refusal("Acme, lot CATH-3: can't record 0 returning, 0 destroyed, 1 used, of 0 told")
    expect run_rename("Borealis", "Acme Medical") == taken_refusal("Acme Medical")
    expect run_rename("Cedar", "Dunmore") == unknown_refusal("Cedar")
    expect_renamed("Acme Medical", "Acme", 200)
  })
}

test "a rename that's refused, or has a missing or wrong name, saves nothing" {
  with_only(recall_with_reply, () => {
    expect run_rename("Acme", "Borealis") == taken_refusal("Borealis")
    expect run_rename("Acme", "Acme") == taken_refusal("Acme")
    expect run_rename("acme", "Borealis") == unknown_refusal("acme")
    expect run_rename("CATH-1", "Zenith") == unknown_refusal("CATH-1")

    for options in ["", "--customer Acme", "--to Zenith", "--customer Acme --to"] {
      expect run_command("rename r {options}").exit_code == 2
    }

    wrong_names: List<Text> = ["", "Zenith ", "Zen\nith", system.decode_file_name(['Z', 0xe9])]
    for name in wrong_names {
      expect run_rename("Acme", name).exit_code == 2 and run_rename(name, "Zenith").exit_code == 2
    }

    expect read_file("r/recall.json") == recall_with_reply.utf8_lossy()
  })
}

test "a renamed customer has one row with their reply, and gets their later notices" {
  with_recall(() => {
    finish("--suspect TUBE-2", from_tube_2)
    expect run_reply("--returning 50 --used 30").exit_code == 0
    rename_at_warehouse("Acme", "Zenith")
    rename_in_recall("Acme", "Zenith", 80)
    stdout = """
      Recall R-1. Suspect lots: TUBE-2
      Customer  Lot     Told  Sent  Returned  Destroyed  Used  Due  Unanswered  Status
      Borealis  PACK-1    60    60         0          0     0    0          60  chase
      Zenith    CATH-3    80    80         0          0    30   50           0  waiting
      Total              140   140         0          0    30   50          60
      Customers done: 0 of 2

      """
    expect run_customers() == CommandResult { exit_code: 4, stdout }

    _ = Peers.take_log()
    finish(to_tube_1, from_tube_1)
    expect Peers.take_log() == [
      "hold CATH-1",
      "hold TUBE-1",
      "release CATH-3",
      "release TUBE-2",
      "recall Zenith S1 CATH-1 120",
      "release Zenith S1 CATH-3 80",
    ]
  })
}

test "a customer whose lots are all cleared is renamed with 0 told, and keeps their reply" {
  with_recall(() => {
    finish("--suspect CATH-3", ["CATH-3"])
    expect run_reply("--returning 50 --used 30").exit_code == 0
    finish("--clear CATH-3", [])
    rename_at_warehouse("Acme", "Zenith")
    rename_in_recall("Acme", "Zenith", 0)
    finish("--suspect CATH-3", ["CATH-3"])
    expect saved_counts("Zenith") == "0 returning, 0 destroyed, 30 used"
  })
}

test "a notice that's unconfirmed at a rename lands just once, or is canceled" {
  with_recall(() => {
    (has_landed, is_cleared) = (each(true, false), each(true, false))
    set_peer("notices", if has_landed { :late(5s) } else { :down })
    expect run_update("--suspect CATH-3", ["CATH-3"]).exit_code == 3
    wait(1m)
    expect Peers.take_log().has("recall Acme S1 CATH-3 80") == has_landed

    rename_at_warehouse("Acme", "Zenith")
    rename_in_recall("Acme", "Zenit", 0)
    rename_in_recall("Zenit", "Zenith", 0)
    set_peer("notices", :ok)
    if is_cleared { finish("--clear CATH-3", []) } else { finish("", ["CATH-3"]) }

    expected: List<Text> = match (has_landed, is_cleared) {
      (true, true) => ["release CATH-3", "release Zenith S1 CATH-3 80"]
      (true, false) => []
      (false, true) => ["release CATH-3"]
      (false, false) => ["recall Zenith S1 CATH-3 80"]
    }

    expect Peers.take_log() == expected
  })
}

test "whatever failed before a rename, the customer hears of each change once" {
  with_recall(() => {
    finish("--suspect TUBE-2", from_tube_2)
    _ = Peers.take_log()
    _ = simulate(() => run_update(to_tube_1, from_tube_1))
    wait(1m)

    rename_at_warehouse("Acme", "Zenith")
    expect run_rename("Acme", "Zenith").exit_code == 0
    Peers.move_notices("Acme", "Zenith")
    finish(to_tube_1, from_tube_1)
    expect Peers.take_log().size == 6  // Two holds, two releases and two notices.
  })
}

test "a shipment that's still listed under the old name gets no second notice" {
  with_recall(() => {
    finish("--suspect CATH-3", ["CATH-3"])
    expect run_reply("--returning 50 --used 30").exit_code == 0
    _ = Peers.take_log()
    rename_in_recall("Acme", "Apex", 80)
    rename_in_recall("Apex", "Zenith", 80)

    for listed in ["Acme", "Apex", "Zenith", "Acme"] {
      Peers.shelves["CATH-3"].shipments[0].customer = listed
      expect run_update("", ["CATH-3"]).exit_code == 0 and Peers.take_log().is_empty()
      expect table_of(run_customers()) == [
        "Zenith CATH-3 80 80 0 0 30 50 0 waiting",
        "Total 80 80 0 0 30 50 0",
        "Customers done: 0 of 1",
      ]
    }

    // Another lot's shipment is listed as Acme's too.
    Peers.most_reported["Zenith S1 CATH-1"] = 120
    expect run_update("--suspect CATH-1 --clear CATH-3", ["CATH-1", "PACK-1"]).exit_code == 0
    expect Peers.recalls["R-1"].recalled_units()
      == Map.of_pairs([("Zenith S1 CATH-1", 120), ("Borealis S2 PACK-1", 60)])
  })
}

test "another buyer with a mistyped name gets their own notice, if that rename was undone" {
  with_recall(() => {
    finish("--suspect CATH-3", ["CATH-3"])
    rename_at_warehouse("Acme", "Zenith")
    rename_in_recall("Acme", "Cedar", 80)
    rename_in_recall("Cedar", "Acme", 80)
    rename_in_recall("Acme", "Zenith", 80)
    Peers.ship("PACK-1", Sale { id: "S9", customer: "Cedar", quantity: 5 })
    finish("--suspect PACK-1", ["CATH-3", "PACK-1"])
  })
}

test "another buyer with a former name is taken for the renamed customer, with a warning" {
  with_recall(() => {
    finish("--suspect CATH-3", ["CATH-3"])
    rename_at_warehouse("Acme", "Zenith")
    rename_in_recall("Acme", "Cedar", 80)
    rename_in_recall("Cedar", "Zenith", 80)
    customer = each("Acme", "Cedar")
    Peers.ship("PACK-1", Sale { id: "S9", customer, quantity: 5 })
    Peers.most_reported["Zenith S9 PACK-1"] = 5
    ran = run_update("--suspect PACK-1", ["CATH-3", "PACK-1"])
    expect ran.exit_code == 0 and ran.stderr == "{former_name_line(customer, "Zenith")}\n"
    expect Peers.take_log().last() == "recall Zenith S9 PACK-1 5"
  })
}

// An earlier version saved this. Acme was told of 80 of CATH-3, replied and was renamed Cedar.
const recall_with_rename: [u8] = embed "../test/recall_with_rename.json"

test "a rename that an earlier version saved can be undone" {
  with_only(recall_with_rename, () => {
    expect_renamed("Cedar", "Acme", 80)
    expect run_reply("--destroyed 10") == CommandResult {
      stdout: "Acme, lot CATH-3: 0 returning, 10 destroyed, 30 used, of 80 told\n",
    }
  })
}

test "a rename that's undone doesn't keep the buyer of that name from being told" {
  with_recall(() => {
    finish("--suspect CATH-3", ["CATH-3"])
    _ = Peers.take_log()
    Peers.shelves["CATH-3"].shipments[0].customer = "Cedar"
    expect_renamed("Acme", "Cedar", 80)
    expect_renamed("Cedar", "Acme", 80)
    ran = run_update("", ["CATH-3"])
    expect Peers.take_log() == ["recall Cedar S1 CATH-3 80"]
    expect ran.exit_code == 0 and ran.stderr == ""
  })
}

test "a shipment's id means nothing outside its lot" {
  with_recall(() => {
    Peers.shelves["PACK-1"].shipments[0].id = "S1"
    finish("--suspect CATH-3", ["CATH-3"])
    _ = Peers.take_log()
    expect_renamed("Acme", "Borealis", 80)
    expect_renamed("Borealis", "Acme", 80)
    finish("--suspect TUBE-2", from_tube_2)
    expect Peers.take_log()
      == ["hold CATH-2", "hold PACK-1", "hold TUBE-2", "recall Borealis S1 PACK-1 60"]
  })
}

test "a shipment that's first seen under a former name gets one notice, to the new name" {
  with_recall(() => {
    Peers.shelves["CATH-1"].shipments[0].id = "S3"
    finish("--suspect CATH-3", ["CATH-3"])
    _ = Peers.take_log()
    rename_in_recall("Acme", "Zenith", 80)

    lots: List<Text> = ["CATH-1", "CATH-3", "PACK-1"]
    warning = "{former_name_line("Acme", "Zenith")}\n"
    Peers.most_reported["Zenith S3 CATH-1"] = 120
    widened = run_update("--suspect CATH-1", lots)
    expect Peers.take_log()[2..] == ["recall Borealis S2 PACK-1 60", "recall Zenith S3 CATH-1 120"]
    expect widened.exit_code == 0 and widened.stderr == warning

    stdout = """
      Recall R-1. Suspect lots: CATH-1, CATH-3
      Customer  Lot     Told  Sent  Returned  Destroyed  Used  Due  Unanswered  Status
      Borealis  PACK-1    60    60         0          0     0    0          60  chase
      Zenith    CATH-1   120   120         0          0     0    0         120  chase
      Zenith    CATH-3    80    80         0          0     0    0          80  chase
      Total              260   260         0          0     0    0         260
      Customers done: 0 of 2

      """
    for stderr in [warning, ""] {
      ran = run_update("", lots)
      expect ran.exit_code == 0 and ran.stderr == stderr and Peers.take_log().is_empty()
      expect run_customers() == CommandResult { exit_code: 4, stdout, stderr }
      rename_at_warehouse("Acme", "Zenith")
    }
  })
}

test "two customers who have notices for the same shipment can trade names" {
  with_recall(() => {
    finish("--suspect CATH-3", ["CATH-3"])
    Peers.shelves["CATH-3"].shipments[0] = Sale { id: "S1", customer: "Cedar", quantity: 70 }
    expect run_update("", ["CATH-3"]).exit_code == 0
    _ = Peers.take_log()

    rename_in_recall("Acme", "Zenith", 80)
    rename_in_recall("Cedar", "Acme", 70)
    rename_in_recall("Zenith", "Cedar", 80)
    rename_at_warehouse("Cedar", "Acme")
    expect table_of(run_customers())[..2]
      == ["Acme CATH-3 70 70 0 0 0 0 70 chase", "Cedar CATH-3 80 0 0 0 0 0 0 done"]

    finish("--clear CATH-3", [])
    expect Peers.take_log()
      == ["release CATH-3", "release Acme S1 CATH-3 70", "release Cedar S1 CATH-3 80"]
  })
}

test "a rename and an update can run at once, and neither loses the other's work" {
  with_recall(() => {
    finish("--suspect CATH-3", ["CATH-3"])
    _ = Peers.take_log()
    Peers.recalls["R-1"].affected.add("PACK-1")
    commands = ["update r --suspect PACK-1", "rename r --customer Acme --to Zenith"]
    runs = simulate(only: [], () => tasks.map(commands, command => run_command(command)))
    expect runs.all(ran => ran.exit_code == 0)
    expect Peers.take_log() == ["hold PACK-1", "recall Borealis S2 PACK-1 60"]
    expect table_of(run_customers())[..2]
      == ["Borealis PACK-1 60 60 0 0 0 0 60 chase", "Zenith CATH-3 80 80 0 0 0 0 80 chase"]
  })
}

test "a rename is saved whole or not at all, and lasts once it's acknowledged" {
  with_only(recall_with_reply, () => {
    scenarios.check_all_or_nothing("rename r --customer Acme --to Zenith")
  })
}

test "a rename takes turns with a reply, and with another rename to the same name" {
  other = each(
    "reply r --customer Acme --lot CATH-3 --used 5",
    "rename r --customer Borealis --to Zenith",
  )
  with_only(recall_with_reply, () => {
    scenarios.check_concurrent("rename r --customer Acme --to Zenith", other)
  })
}

// ## A buyer who is corrected

// The notice server refuses each PUT for Acem.
fn suspect_with_mistyped_buyer(lot: Str, affected: [Text]) {
  list_cath_3_under("Acem")
  Peers.stuck["notice Acem"] = FakeResponse { status: 422 }
  expect run_update("--suspect {lot}", affected).exit_code == 3
  _ = Peers.take_log()
}

test "a mistyped buyer's notice is canceled once it's corrected, and the recall can finish" {
  with_recall(() => {
    Peers.shelves["HUB-1"] = fakes.Shelf {}
    from_hub: List<Text> = ["CATH-1", "CATH-2", "CATH-3", "HUB-1", "PACK-1"]
    suspect_with_mistyped_buyer("HUB-1", from_hub)

    list_cath_3_under("Acme")
    since = checkpoint()
    finish("", from_hub)
    expect Peers.take_log() == ["recall Acme S1 CATH-3 80"]
    expect since.outgoing_calls("DELETE").size == 1

    expect run_reply("--used 120", "Acme", "CATH-1").exit_code == 0
    expect run_reply("--used 80", "Acme", "CATH-3").exit_code == 0
    expect run_reply("--used 60", "Borealis", "PACK-1").exit_code == 0
    ran = run_customers()
    expect ran.exit_code == 0 and table_of(ran).last() == "Customers done: 2 of 2"
    expect not ran.stdout.contains("Acem")

    finish("--clear HUB-1", [])
    finish("--suspect HUB-1", from_hub)
    expect since.outgoing_calls("DELETE").size == 1
    expect not since.outgoing_calls("PUT").any(call => call.contains("Acem"))
  })
}

test "a notice that was canceled with its lot isn't made again for a buyer who was corrected" {
  with_recall(() => {
    suspect_with_mistyped_buyer("CATH-3", ["CATH-3"])
    finish("--clear CATH-3", [])
    list_cath_3_under("Acme")
    finish("--suspect CATH-3", ["CATH-3"])
    expect_only_row("80 80 0 0 0 0 80 chase", 4)
  })
}

test "a canceled notice is made again only if the shipment comes back" {
  with_recall(() => {
    suspect_with_mistyped_buyer("CATH-3", ["CATH-3"])
    Peers.stuck.clear()
    list_cath_3_under("Acme")

    // The calls land in either case, but they may be unconfirmed when the shipment is withdrawn.
    is_confirmed = each(true, false)
    if not is_confirmed { set_peer("notices", :late(5s)) }
    expect run_update("", ["CATH-3"]).exit_code == if is_confirmed { 0 } else { 3 }
    expect run_customers().stdout.contains("Acem") != is_confirmed
    wait(1m)
    set_peer("notices", :ok)

    sale = Peers.shelves["CATH-3"].shipments.remove(0)
    expect run_update("", ["CATH-3"]).exit_code == 0
    expect Peers.take_log() == ["recall Acme S1 CATH-3 80"]

    Peers.shelves["CATH-3"].shipments.push(Sale { ..sale, customer: "Acem" })
    expect table_of(run_customers())[0] == "Acem CATH-3 0 80 0 0 0 0 80 untold"
    expect run_update("", ["CATH-3"]).exit_code == 0
    expect Peers.take_log() == ["recall Acem S1 CATH-3 80"]
  })
}

test "an earlier buyer's notice that had landed stands, and follows its lot" {
  with_recall(() => {
    set_peer("notices", :late(5s))
    expect run_update("--suspect CATH-3", ["CATH-3"]).exit_code == 3
    wait(1m)
    set_peer("notices", :ok)
    list_cath_3_under("Cedar")
    expect run_update("", ["CATH-3"]).exit_code == 0
    expect table_of(run_customers())[0] == "Acme CATH-3 80 0 0 0 0 0 0 done"

    recalled: List<Text> = ["hold CATH-3", "recall Acme S1 CATH-3 80", "recall Cedar S1 CATH-3 80"]
    expect Peers.take_log() == recalled
    finish("--clear CATH-3", [])
    _ = Peers.take_log()
    expect run_update("--suspect CATH-3", ["CATH-3"]).exit_code == 0
    expect Peers.take_log() == recalled
  })
}

test "whatever fails while a notice is canceled, its buyer is told once if the shipment comes back" {
  with_recall(() => {
    suspect_with_mistyped_buyer("CATH-3", ["CATH-3"])
    list_cath_3_under("Acme")
    _ = simulate(() => run_update("", ["CATH-3"]))
    wait(1m)
    expect not Peers.take_log().has("recall Acem S1 CATH-3 80")

    Peers.stuck.clear()
    list_cath_3_under("Acem")
    expect run_update("", ["CATH-3"]).exit_code == 0
    expect Peers.take_log() == ["recall Acem S1 CATH-3 80"]
  })
}
