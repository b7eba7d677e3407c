// What the warehouse says about its stock: the reconciliation, and entries that are set aside.
import server/scenarios { CommandResult, Peers, checkpoint, run_command, set_peer }
import ../main { with_recall }
import ./fakes { Sale, World }
import ./helpers { Units, finish, from_tube_1, lines_of, run_update, tube_1_summary }

with scenarios
with Peers = World()

// The places that standard error names in this lot's list of shipments.
fn named_entries(ran: CommandResult, lot: Str) -> List<Int> {
  ran.stderr.lines().filter_map(line => {
    (place, rest) = (try line.strip_prefix("recall: entry ")).cut(' ')
    if rest?.starts_with("in the shipments of lot {lot} ") == true { place.to_int() } else { none }
  })
}

// The counts in this lot's row of the reconciliation.
fn row_of(ran: CommandResult, lot: Str) -> Text? {
  lines = lines_of(ran)
  row = try lines.first_where(line => line.words().get(1) == lot)
  copy try row.cut_text(" {lot} ").1
}

// ## The reconciliation

test "update prints what it sent and the reconciliation, and report prints that again" {
  with_recall(() => {
    sent = """
      Confirmed: hold on lot TUBE-1
      Confirmed: hold on lot CATH-1
      Confirmed: hold on lot CATH-2
      Confirmed: hold on lot PACK-1
      Confirmed: recall notice to Acme for 120 of lot CATH-1 in shipment S1
      Confirmed: recall notice to Borealis for 60 of lot PACK-1 in shipment S2
      """
    expect run_command("report r") == CommandResult { stdout: "Recall R-1 has no suspect lots.\n" }
    expect run_update("--suspect TUBE-1", from_tube_1)
      == CommandResult { stdout: "{sent}\n\n{tube_1_summary}" }
    expect run_command("report r") == CommandResult { stdout: tube_1_summary }
  })
}

test "report shows a surplus, and that a newly found shipment has had no notice" {
  with_recall(() => {
    expect run_update("--suspect TUBE-1", from_tube_1).exit_code == 0
    Peers.shelves["CATH-2"].shipments.push(Sale { id: "S9", customer: "Cedar", quantity: 5 })
    since = checkpoint()
    ran = run_command("report r")
    expect ran.exit_code == 3 and ran.stdout.contains("Check each lot with a surplus")
    expect since.outgoing_calls("PUT").is_empty()
  })
}

test "with the warehouse down, every unit is unaccounted for" {
  with_recall(() => {
    set_peer("warehouse", each(:down, :stall, :status(401), :status(404)))
    ran = run_update("--suspect TUBE-1", from_tube_1)
    expect ran.exit_code == 3
    expect lines_of(ran).last() == "Total 1850 650 0 1200 0 0 0 1200"
  })
}

// ## Malformed answers

test "one lot's invalid stock leaves work, but doesn't keep back other lots' notices" {
  with_recall(() => {
    Peers.shelves["CATH-1"].scrapped = -1
    ran = run_update("--suspect TUBE-1", from_tube_1)
    expect ran.exit_code == 3 and ran.stderr.contains("can't read the stock of lot CATH-1")
    expect Peers.recalls["R-1"].recalled_units() == Map.of_pairs([("Borealis S2 PACK-1", 60)])
  })
}

test "a shipment that's listed twice leaves work, and gets no notice" {
  with_recall(() => {
    Peers.ship("CATH-1", Sale { id: "S1", customer: "Acme", quantity: 120 })
    ran = run_update("--suspect TUBE-1", from_tube_1)
    expect ran.exit_code == 3 and named_entries(ran, "CATH-1") == [1, 2]
    expect Peers.recalls["R-1"].recalled_units() == Map.of_pairs([("Borealis S2 PACK-1", 60)])
  })
}

test "a malformed shipment is set aside until it's corrected, and the lot's other buyer is told" {
  with_recall(() => {
    Peers.ship("CATH-3", Sale { id: "S9", customer: "Cedar ", quantity: 10 })
    updated = run_update("--suspect CATH-3", ["CATH-3"])
    expect Peers.take_log() == ["hold CATH-3", "recall Acme S1 CATH-3 80"]
    stderr = """
      recall: entry 2 in the shipments of lot CATH-3 is set aside: "customer": can't be blank, have a space at either end or have a control character
      recall: there is work left, so run `recall update` to finish it

      """
    for ran in [updated, run_command("report r")] {
      expect ran.exit_code == 3 and ran.stderr == stderr
      expect row_of(ran, "CATH-3") == "200 0 0 200 110 80 0 10"
    }

    Peers.shelves["CATH-3"].shipments[1].customer = "Cedar"
    corrected = run_update("", ["CATH-3"])
    expect Peers.take_log() == ["recall Cedar S9 CATH-3 10"]
    expect corrected.exit_code == 0 and row_of(corrected, "CATH-3") == "200 0 0 200 110 90 0 0"
  })
}

test "a notice stands when its shipment is set aside, and is released with its lot" {
  with_recall(() => {
    expect run_update("--suspect CATH-3", ["CATH-3"]).exit_code == 0
    expect Peers.take_log() == ["hold CATH-3", "recall Acme S1 CATH-3 80"]
    Peers.shelves["CATH-3"] = fakes.Shelf {
      on_hand: 90,
      shipments: [
        Sale { id: "S1", customer: "Acme", quantity: 80 },
        Sale { id: "S1", customer: "Acme", quantity: 80 },
        Sale { id: "", customer: "", quantity: 0, garbled: copy "null".bytes },
        Sale { id: "S7", customer: "Dune", quantity: 0 },
        Sale { id: "S8", customer: "Elm", quantity: 30 },
      ],
    }

    ran = run_update("", ["CATH-3"])
    expect Peers.take_log() == ["recall Elm S8 CATH-3 30"]
    expect ran.exit_code == 3 and named_entries(ran, "CATH-3") == [1, 2, 3, 4]
    expect row_of(ran, "CATH-3") == "200 0 0 200 90 30 0 80"

    expect run_update("--clear CATH-3", []).exit_code == 0
    expect Peers.take_log()
      == ["release CATH-3", "release Acme S1 CATH-3 80", "release Elm S8 CATH-3 30"]
  })
}

// ## Lists of shipments with anything in them

// The ways to spoil an entry. ID stands for its id, and % for a byte that isn't UTF-8.
table Flaw       | entry: Str {
  spaced_name    | `{"id":"ID","customer":"Cedar ","quantity":5}`
  latin_1_name   | `{"customer":"C%dar","id":"ID","quantity":5}`
  latin_1_note   | `{"id":"ID","customer":"Cedar","quantity":5,"note":"%"}`
  raw_tab        | "\{\"id\":\"ID\",\"customer\":\"Ce\tdar\",\"quantity\":5\}"
  bad_escape     | `{"id":"ID","customer":"C\edar, \"]}\\","quantity":5}`
  no_customer    | `{"id":"ID","quantity":5}`
  no_units       | `{"id":"ID","customer":"Cedar","quantity":0}`
  too_many_units | `{"id":"ID","customer":"Cedar","quantity":99999999999999999999}`
  quoted_units   | `{"id":"ID","customer":"Cedar","quantity":"5"}`
  not_a_number   | `{ "quantity" : NaN , "id" : "ID" , "customer" : "Cedar" }`
  over_returned  | `{"id":"ID","customer":"Cedar","quantity":5,"returned":6}`
  two_ids        | `{"id":"other","id":"ID","customer":"Cedar","quantity":5}`
  spaced_id      | `{"id":"S0 ","customer":"Cedar","quantity":5}`
  nested_id      | `{"replaces":{"id":"S0"},"customer":"Cedar","quantity":5}`
  a_list         | `[{"id":"S0","customer":"Cedar","quantity":5},[]]`
  a_text         | `"S0, Cedar, 5"`
  null           | "null"
}

type ShipmentNumber = Int where 0 <= it < 5
data Listed { number: ShipmentNumber, is_acme: Bool, quantity: Units, flaw: Flaw? }
type Listing = List<Listed> where it.size <= 5

// The warehouse lists CATH-3's shipments afresh, and PACK-1 becomes suspect or is cleared.
data Round { listing: Listing, lifts_hold: Bool }
type Rounds = List<Round> where it.size <= 4

fn Listed.sale(self) -> Sale {
  id = "S{@number}"
  garbled = @flaw.map(flaw => flaw.entry.replace("ID", id).bytes.replace("%", [u8(0xe9)]))
  Sale { id, customer: if @is_acme { "Acme" } else { "Elm" }, quantity: @quantity, garbled }
}

fn Listed.is_sound_in(self, listing: [Listed]) -> Bool {
  @flaw is none
    and listing.count(other => {
      other.number == @number and other.flaw?.entry.contains("ID") != false
    }) == 1
}

test "whatever else is listed, each sound shipment gets one notice and each other one is named" (
  rounds: Rounds,
) {
  with_recall(() => {
    finish("--suspect CATH-3", ["CATH-3"])
    var told: Map<Text, Int> = Map.of_pairs([("Acme S1 CATH-3", 80)])
    for turn, round in rounds {
      Peers.shelves["CATH-3"] = fakes.Shelf {
        on_hand: 0,
        shipments: round.listing.map(listed => listed.sale()),
      }

      if round.lifts_hold { Peers.lift_hold("R-1", "CATH-3") }

      var set_aside = List<Int>(), shipped = 0
      for at, listed in round.listing {
        if listed.is_sound_in(round.listing) {
          edit units = told.get_or_insert(listed.sale().label("CATH-3"), 0)
          units = max(units, listed.quantity)
          shipped += listed.quantity
        } else {
          set_aside.push(at + 1)
        }
      }

      var lots: List<Text> = ["CATH-3"], expected = copy told
      if turn % 2 == 0 {
        lots.push("PACK-1")
        expected["Borealis S2 PACK-1"] = 60
      }

      updated = run_update(if turn % 2 == 0 { "--suspect PACK-1" } else { "--clear PACK-1" }, lots)
      expect Peers.recalls["R-1"].held == Set.of(lots)
      expect Peers.recalls["R-1"].recalled_units() == expected
      for ran in [updated, run_command("report r")] {
        expect named_entries(ran, "CATH-3") == set_aside
        expect ran.exit_code == if set_aside.is_empty() { 0 } else { 3 }
        expect row_of(ran, "CATH-3") == "200 0 0 200 0 {shipped} 0 {200 - shipped}"
      }
    }

    finish("--clear CATH-3{if rounds.size % 2 == 1 { " --clear PACK-1" } else { "" }}", [])
  })
}
