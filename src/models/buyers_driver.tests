// Takes the program and the model in buyers.tests through the same drawn replies, renames and
// corrections, and compares them.
import server/scenarios { CommandResult, FakeResponse, Peers }
import ../main { with_recall }
import ../scenes/fakes { Sale, World }
import ../scenes/helpers {
  finish, former_name_line, rename_at_warehouse, rename_in_recall, run_customers, run_rename,
  run_reply, run_update, table_of, taken_refusal, unknown_refusal,
}
import ./buyers { Buyers }

with scenarios
with Peers = World()

// Each of these lots starts with a shipment to each buyer, and neither went into another lot.
const followed_lots: List<Text> = ["CATH-3", "PACK-1"]

// The two buyers start with the first two of these.
const followed_names: List<Text> = ["Acme", "Acme East", "Cedar", "Zenith"]

type Either = Int where 0 <= it <= 1
type NamePick = Int where 0 <= it <= 3
type Few = Int where 0 <= it <= 3

type Happening =
  | answer(buyer: Either, returning: Few?, destroyed: Few?, used: Few?)
  | promise(buyer: Either, returning: Few)
  | relist(place: Few, buyer: Either, kept: Few, returned: Few)
  | list_under(place: Few, NamePick)
  | toggle_garbled(place: Either)
  | toggle_stock
  | toggle_buyer(Either)
  | update(toggles_lot: Bool)
  | rename(from: NamePick, to: NamePick, is_relisted: Bool)

type Happenings = List<(Either, Happening)> where it.size <= 24

fn toggle_stuck(topic: Str) {
  if Peers.stuck.swap_remove(topic) is none { Peers.stuck[topic] = FakeResponse { status: 422 } }
}

fn readable_shelves(affected: [Text]) -> Map<Text, fakes.Shelf> {
  readable = affected.filter(lot => not Peers.stuck.has("stock {lot}"))
  Map.of(readable, lot => (lot, copy Peers.shelves[lot]))
}

fn check_reply(edit model: Buyers, customer: Text, lot: Text, given: [Int?]) {
  var options = ""
  for at, name in ["returning", "destroyed", "used"] {
    if given[at] is some(count) { options += " --{name} {count}" }
  }

  ran = run_reply(options, customer, lot)
  told = "of {model.told(customer, lot)} told\n"
  if options.is_empty() {
    expect ran.exit_code == 2
  } else if model.reply(customer, lot, given) is some(counts) {
    saved = "{counts[0]} returning, {counts[1]} destroyed, {counts[2]} used"
    expect ran == CommandResult { stdout: "{customer}, lot {lot}: {saved}, {told}" }
  } else {
    expect ran.exit_code == 1 and ran.stdout == "" and ran.stderr.ends_with(told)
  }
}

// Returns whether it's accepted.
fn check_rename(edit model: Buyers, from: Text, to: Text) -> Bool {
  if not model.knows(from) {
    expect run_rename(from, to) == unknown_refusal(from)
  } else if model.knows(to) {
    expect run_rename(from, to) == taken_refusal(to)
  } else {
    rename_in_recall(from, to, model.rename(from, to))
    return true
  }

  false
}

// Each sound sale that's listed under a former name, with its lot and its buyer's present name.
fn misnamed_sales(model: Buyers, affected: [Text]) -> List<(Text, Sale, Text)> {
  var found = List<(Text, Sale, Text)>()
  for lot, shelf in readable_shelves(affected) {
    for sale in shelf.shipments {
      buyer = model.buyer_of(sale, lot)
      if sale.garbled is none and buyer != sale.customer { found.push((lot, sale, buyer)) }
    }
  }

  found
}

fn let_happen(
  happening: Happening,
  lot: Text,
  edit followed_buyers: List<Text>,
  edit affected: List<Text>,
  edit model: Buyers,
) {
  match happening {
    :answer(buyer, returning, destroyed, used) =>
      check_reply(edit model, followed_buyers[buyer], lot, [returning, destroyed, used])
    :promise(buyer, returning) =>
      check_reply(edit model, followed_buyers[buyer], lot, [returning, none, none])
    :relist(place, buyer, kept, returned) => {
      id = "S{place}"
      Peers.shelves[lot].shipments.retain(sale => sale.id != id)
      sale = Sale { id, customer: followed_buyers[buyer], quantity: kept + returned, returned }
      if sale.quantity > 0 { Peers.shelves[lot].shipments.push(sale) }
    }
    :list_under(place, name) => {
      sale = Sale { id: "S{place}", customer: followed_names[name], quantity: 3 }
      Peers.shelves[lot].shipments.retain(other => other.id != sale.id)
      Peers.shelves[lot].shipments.insert(0, sale)
    }
    :toggle_garbled(place) => if place < Peers.shelves[lot].shipments.size {
      is_sound = Peers.shelves[lot].shipments[place].garbled is none
      Peers.shelves[lot].shipments[place].garbled = if is_sound { copy "null".bytes } else { none }
    }
    :toggle_stock => toggle_stuck("stock {lot}")
    :toggle_buyer(buyer) => toggle_stuck("notice {followed_buyers[buyer]}")
    :update(toggles_lot) => {
      if toggles_lot {
        affected = followed_lots.filter(other => affected.has(other) != (other == lot))
      }

      for (sold_lot, sale, buyer) in misnamed_sales(model, affected) {
        Peers.allow_new_name(sold_lot, sale.id, buyer)
      }

      ran = run_update("{if affected.has(lot) { "--suspect" } else { "--clear" }} {lot}", affected)
      unreachable = followed_names.filter(buyer => Peers.stuck.has("notice {buyer}"))
      model.update(affected, readable_shelves(affected), unreachable)
      is_all_read = affected.size == readable_shelves(affected)
        .count((_, shelf) => { shelf.shipments.all(sale => sale.garbled is none) })
      expect ran.exit_code == if is_all_read and model.is_all_confirmed() { 0 } else { 3 }
    }
    :rename(from_at, to_at, is_relisted) => {
      (from, to) = (followed_names[from_at], followed_names[to_at])
      if not check_rename(edit model, from, to) { return }
      if followed_buyers.find(from) is some(buyer) { followed_buyers[buyer] = to }
      if is_relisted { rename_at_warehouse(from, to) }
    }
  }
}

fn expect_former_names(ran: CommandResult, model: Buyers, affected: [Text]) {
  var lines = Set<Text>()
  for (_, sale, buyer) in misnamed_sales(model, affected) {
    lines.add(former_name_line(sale.customer, buyer))
  }

  expect ran.stderr.count("is taken for") == lines.size
  for line in lines { expect ran.stderr.lines().has(line) }
}

fn check_follow_up(happenings: [(Either, Happening)]) {
  with_recall(() => {
    var followed_buyers = copy followed_names[..2]
    for lot in followed_lots {
      Peers.shelves[lot].shipments =
        [1, 0].map(at => Sale { id: "S{at}", customer: followed_buyers[at], quantity: 3 })
    }

    var affected = copy followed_lots, model = Buyers()
    finish("--suspect PACK-1 --suspect CATH-3", affected)
    model.update(affected, readable_shelves(affected), [])
    for (at, happening) in happenings {
      let_happen(happening, followed_lots[at], edit followed_buyers, edit affected, edit model)
      expect Peers.recalls["R-1"].recalled_units() == model.recalled_units()
      ran = run_customers()
      expect_former_names(ran, model, affected)
      if affected.is_empty() {
        expect ran.stdout.lines().size == 1 and ran.exit_code != 4
        continue
      }

      lines = model.table(followed_names, affected, readable_shelves(affected))
      expect table_of(ran) == lines
      is_done = lines[..lines.size - 2].all(line => line.ends_with(" done"))
      expect ran.exit_code != if is_done { 4 } else { 0 }
    }
  })
}

test "any follow-up agrees with a plain model" (happenings: Happenings) {
  set_time_limit(120s)
  check_follow_up(happenings)
}

test "of those who have had a name, one with a notice comes first, and then the last to have it" {
  // Acme becomes Zenith. Acme East takes the name Acme, and may give it up again.
  var happenings: List<(Either, Happening)> = [(0, :rename(0, 3, false)), (0, :rename(1, 0, false))]
  if each(false, true) { happenings.push((0, :rename(0, 2, false))) }
  check_follow_up(happenings + [(0, :list_under(2, 0)), (0, :update(false))])
}

type Renames = List<(NamePick, NamePick)> where it.size <= 6

// Some renames, and then an update that finds a shipment under any name.
data Mixup { renames: Renames, lot: Either, place: Few, listed: NamePick }
type Mixups = List<Mixup> where it.size <= 4

test "however names are traded, each shipment's notice goes to its buyer" (mixups: Mixups) {
  set_time_limit(120s)
  var happenings = List<(Either, Happening)>()
  for mixup in mixups {
    for (from, to) in mixup.renames { happenings.push((0, :rename(from, to, false))) }
    happenings.push((mixup.lot, :list_under(mixup.place, mixup.listed)))
    happenings.push((mixup.lot, :update(false)))
  }

  check_follow_up(happenings)
}

type Snag = buyer(Either) | entry | stock | withdrawal

// One shipment of CATH-3 is listed under either buyer. Something may then break or mend.
data Correction { buyer: Either, snag: Snag?, toggles_lot: Bool }
type Corrections = List<Correction> where it.size <= 8

test "however a shipment changes hands, just the notices that are still due are work" (
  corrections: Corrections,
) {
  set_time_limit(120s)
  var happenings: List<Happening> = [:toggle_buyer(0)]
  for correction in corrections {
    happenings.push(:list_under(2, correction.buyer))
    if correction.snag is some(snag) {
      happenings.push(match snag {
        :buyer(buyer) => :toggle_buyer(buyer)
        :entry => :toggle_garbled(0)
        :stock => :toggle_stock
        :withdrawal => :relist(2, 0, 0, 0)
      })
    }

    happenings.push(:update(correction.toggles_lot))
  }

  check_follow_up(happenings.map(happening => (Either(0), happening)))
}
