// The command line. README.md describes each command.
import cli
import client
import codec
import error
import io
import system
import ./folder
import ./follow_up
import ./messages { Purchase }
import ./products
import ./recall { Reason, Recall }
import ./reconciliation
import ./records { Name, Quantity, Records }
import ./renames
import ./replies { Amendment }
import ./report
import ./servers
import ./steps
import ./suspects
import ./tracing { Affected }
import ./update { Progress }
import ./urls

// Traces suspect lots into finished devices, holds the stock and notifies the customers.
type Command =
  | trace(folder: cli.File, lots: Lots)  // list what these lots went into, and call no server
  | open(folder: cli.File, Opening)      // start a recall in the folder that has the records
  | update(folder: cli.File, Change)     // change the suspect lots, and send whatever is due
  | report(folder: cli.File)             // print the reconciliation, and change nothing
  | reply(folder: cli.File, Answer)      // record a customer's answer, and call no server
  | customers(folder: cli.File)          // print whom to chase, and change nothing
  | rename(folder: cli.File, NewName)    // change a customer's name, and call no server

type Lots = List<Name> where it.size > 0

data Opening {
  id: Name,        // what the servers know this recall by, which no other live recall may have
  reason: Reason,  // what customers are told is wrong
} where system.raw_name_bytes(reason).utf8() is not none, "--reason isn't UTF-8"

data Change {
  suspect: List<Name>,       // a lot that is now suspect
  clear: List<Name>,         // a lot that is no longer suspect
  accept_corrections: Bool,  // go on even if the records have lost a step that they had before
  accept_servers: Bool,      // adopt new URLs, for servers that have only moved
}

data Answer {
  customer: Name,        // who has answered
  lot: Name,             // the lot that it's about, over all their shipments
  returning: Quantity?,  // all that they have ever sent back or will send
  destroyed: Quantity?,  // how many they have destroyed so far
  used: Quantity?,       // how many they have used so far
} where (returning else destroyed else used) is not none, "give --returning, --destroyed or --used"

data NewName {
  customer: Name,  // the name that the recall has for them now
  to: Name,        // their new name, as the warehouse spells it
}

Command is cli.Cli
Opening is cli.Cli
Change is cli.Cli { suspect as "--suspect LOT", clear as "--clear LOT" }
Answer is cli.Cli { customer as "--customer NAME", lot as "--lot LOT" }
NewName is cli.Cli { customer as "--customer OLD", to as "--to NEW" }

const exit_failed: u8 = 1
const exit_unfinished: u8 = 3
const exit_customers_left: u8 = 4

// A release is only sent for a lot that the remaining suspect lots don't lead to, and a hold or a
// recall notice only for one that they do.
claim before servers.Servers.send(_, recall, message) {
  last tracing.affected_lots returned affected
    and was_traced_from(recall.suspects)
    and (message.news == :recalled) == affected.has(message.subject.lot())
}

// A notice that's to be canceled, since its shipment is another customer's, is never sent.
claim before servers.Servers.send(_, recall, message) { not recall.ledger.is_void(message.subject) }

// No message is sent until it has been saved as open.
claim before servers.Servers.send(_, _, message) {
  last folder.save_recall(_, saved) returned _ and saved.ledger.is_open(message)
}

// In any recall.json that's written, each unit has one thread, and no thread has been lost.
claim before folder.create_recall(_, created) { created.ledger.counts_units_once() }

claim before folder.save_recall(_, saved) {
  last folder.load_recall(_) returned loaded
    and (saved.ledger.continues(loaded.ledger)
      or (last renames.record(_, from, to) returned _
        and renames.has_renamed(saved, loaded, from, to)))
    and saved.ledger.counts_units_once()
}

// Each recall is opened with a new nonce, and keeps it in all that's saved, sent or canceled.
claim before folder.create_recall(_, created) {
  last Random.bytes(16) returned drawn
    and created.nonce is some(nonce)
    and nonce == codec.hex(drawn)
}

claim before folder.save_recall(_, saved) { is_the_loaded_recall(saved) }
claim before servers.Servers.send(_, recall, _) { is_the_loaded_recall(recall) }
claim before servers.Servers.cancel(_, recall, _) { is_the_loaded_recall(recall) }

spec fn is_the_loaded_recall(recall: Recall) -> Bool {
  last folder.load_recall(_) returned loaded and recall.is_same_recall(loaded)
}

// No message goes to a server until the recall has saved that server as its own.
claim before servers.Servers.send(apis, _, _) { are_saved(apis) }
claim before servers.Servers.cancel(apis, _, _) { are_saved(apis) }

spec fn are_saved(apis: servers.Servers) -> Bool {
  last folder.save_recall(_, saved) returned _ and saved.urls == apis.urls
}

spec fn suit_the_loaded_recall(apis: servers.Servers) -> Bool {
  last folder.load_recall(_) returned loaded and (loaded.urls is none or loaded.urls == apis.urls)
}

claim never uses files except [files.read, folder.create_recall, folder.save_recall, folder.lock]

claim never uses network except [
  servers.Servers.send,
  servers.Servers.cancel,
  servers.Servers.stock_of,
  servers.Servers.is_out_for_messages,
]

fn find_affected(records: Records, suspects: Set<Name>) -> Affected {
  for lot in suspects {
    if not records.lots.has(lot) { fail error.other("suspect lot {lot} isn't in lots.csv") }
  }

  tracing.affected_lots(records, suspects)
}

// The latest trace followed these lots through the records that this run read.
spec fn was_traced_from(suspects: Set<Name>) -> Bool {
  last tracing.affected_lots(followed, traced) returned _
    and last folder.read_records returned supplied
    and identical(followed, supplied)
    and identical(traced, suspects)
}

fn print_trace(path: Path, lots: [Name]) -> u8 {
  records = folder.read_records(folder.open(path))
  io.write_stdout(report.affected_table(records, find_affected(records, Set.of(lots))))
  0
}

fn open_recall(path: Path, opening: Opening) -> u8 {
  locked = folder.lock(path)
  _ = folder.read_records(locked.folder)  // This catches a wrong folder before it's written to.
  nonce = codec.hex(Random.bytes(16))
  folder.create_recall(locked, Recall(opening.id, nonce, opening.reason))
  io.write_stdout("Opened recall {opening.id}. No lot is suspect yet.\n")
  0
}

fn update_recall(path: Path, change: Change) -> u8 {
  // The suspect lots are the saved ones, changed only as the command line says.
  claim before update.update(_, _, changed, _, _) {
    last folder.load_recall(_) returned loaded and every lot: Name {
      changed.suspects.has(lot)
        == (change.suspect.has(lot) or (loaded.suspects.has(lot) and not change.clear.has(lot)))
    }
  }

  // Unless corrections are accepted, nothing is sent or saved from records that have lost a step.
  claim before update.update(_, _, _, records, affected) {
    last folder.load_recall(_) returned loaded
      and (change.accept_corrections or steps.none_is_lost(loaded.known_steps, records, affected))
  }

  // Unless other servers are accepted, none is called and nothing is saved.
  claim before update.update(_, apis, to_save, _, _) {
    (change.accept_servers or suit_the_loaded_recall(apis)) and to_save.urls == apis.urls
  }

  // The update is given every known step to save, for later runs to check.
  claim before update.update(_, _, to_save, records, affected) {
    last folder.load_recall(_) returned loaded
      and steps.are_remembered(to_save.known_steps, loaded.known_steps, records, affected)
  }

  // Only a confirmed release notice alters a reply, and the two are saved together.
  claim before folder.save_recall(_, saved) {
    last folder.load_recall(_) returned loaded and replies.are_kept(saved, loaded)
  }

  // Exit code 0 means that no work is left, and that this has been saved.
  claim if succeeds and result == 0 {
    last update.update returned progress
      and last folder.save_recall(_, saved) returned _
      and last tracing.affected_lots returned affected
      and was_traced_from(saved.suspects)
      and progress.leaves_no_work(saved, affected)
  }

  apis = servers.from_settings()
  locked = folder.lock(path)
  records = folder.read_records(locked.folder)
  var recall = folder.load_recall(locked)
  if not change.accept_servers { urls.check_unchanged(recall.urls, apis.urls) }
  recall.urls = apis.urls
  suspects.change(edit recall, change.suspect, change.clear)
  affected = find_affected(records, recall.suspects)
  if not change.accept_corrections {
    steps.check_none_is_lost(recall.known_steps, records, affected)
  }

  steps.remember(edit recall.known_steps, records, affected)
  products.correct(edit recall.corrected_products, recall.ledger, records)

  progress = update.update(locked, apis, edit recall, records, affected)
  print_result(recall, records, affected, progress)
}

// What `report` and `customers` print. They're alike in all else.
type View = reconciliation | customers

fn report_recall(path: Path, view: View) -> u8 {
  claim before update.survey(_, surveyed, _, _) {
    last folder.load_recall(_) returned loaded and identical(surveyed, loaded)
  }

  claim before update.survey(apis, _, _, _) { suit_the_loaded_recall(apis) }
  claim never uses files except [files.read, folder.lock]
  claim never uses network except [servers.Servers.stock_of]

  // Exit code 0 means the same here. From `customers`, it also means that no unit is still out.
  claim if succeeds and result == 0 {
    last tracing.affected_lots returned affected
      and any update.survey(_, surveyed, _, _) returned progress {
        was_traced_from(surveyed.suspects)
          and progress.leaves_no_work(surveyed, affected)
          and (view != :customers
            or follow_up.is_all_accounted_for(surveyed, affected, progress.stocks))
      }
  }

  apis = servers.from_settings()
  locked = folder.lock(path)
  records = folder.read_records(locked.folder)
  var recall = folder.load_recall(locked)
  urls.check_unchanged(recall.urls, apis.urls)
  affected = find_affected(records, recall.suspects)
  steps.check_none_is_lost(recall.known_steps, records, affected)

  progress = update.survey(apis, edit recall, records, affected)
  match view {
    :reconciliation => print_result(recall, records, affected, progress)
    :customers => print_customers(recall, affected, progress)
  }
}

fn print_result(recall: Recall, records: Records, affected: Affected, progress: Progress) -> u8 {
  claim if succeeds {
    result == if progress.is_finished(recall, affected) { 0 } else { 3 }
  }

  tallies = reconciliation.reconcile(recall.id, records, affected, progress.stocks)
  io.write_stdout(report.deliveries(progress.delivered) + report.summary(recall, records, tallies))
  report_work_left(recall, affected, progress)
}

fn print_customers(recall: Recall, affected: Affected, progress: Progress) -> u8 {
  claim if succeeds and result == 0 {
    progress.is_finished(recall, affected)
      and follow_up.is_all_accounted_for(recall, affected, progress.stocks)
  }

  rows = follow_up.rows_of(recall, affected, progress.stocks)
  io.write_stdout(report.customers(recall, rows))
  code = report_work_left(recall, affected, progress)
  if code == 0 and rows.any((_, row) => row.status != :done) { exit_customers_left } else { code }
}

fn report_work_left(recall: Recall, affected: Affected, progress: Progress) -> u8 {
  claim result == if progress.is_finished(recall, affected) { 0 } else { 3 }

  lines = report.former_names(progress.former_names)
    + progress.problems
    + report.set_aside_entries(progress.stocks)
  for line in lines { Log.line("recall: {system.unquoted_line(line)}") }

  if progress.is_finished(recall, affected) { return 0 }
  io.report(exit_unfinished, "recall: there is work left, so run `recall update` to finish it")
}

fn record_reply(path: Path, answer: Answer) -> u8 {
  claim never uses network

  // It saves the command line's counts, if enough units are told, and changes nothing else.
  claim before folder.save_recall(_, saved) {
    named = Purchase { customer: answer.customer, lot: answer.lot }
    given = Amendment {
      returning: answer.returning,
      destroyed: answer.destroyed,
      used: answer.used,
    }

    last folder.load_recall(_) returned loaded
      and replies.has_room_for(loaded, named, given)
      and replies.has_amended(saved, loaded, named, given)
  }

  claim before io.write_stdout(_) { folder.save_recall returned _ }

  Answer { customer, lot, returning, destroyed, used } = answer
  purchase = Purchase { customer, lot }

  locked = folder.lock(path)
  var recall = folder.load_recall(locked)
  told = replies.record(edit recall, purchase, Amendment { returning, destroyed, used })
  folder.save_recall(locked, recall)
  counts = recall.reply_about(purchase).describe()
  io.write_stdout("{customer}, lot {lot}: {counts}, of {told} told\n")
  0
}

fn rename_customer(path: Path, given: NewName) -> u8 {
  claim never uses network

  // It saves just the command line's rename, and never merges two customers.
  claim before folder.save_recall(_, saved) {
    last folder.load_recall(_) returned loaded
      and loaded.ledger.has_any_notice_for(given.customer)
      and not loaded.ledger.has_any_notice_for(given.to)
      and renames.has_renamed(saved, loaded, given.customer, given.to)
  }

  claim before io.write_stdout(_) { folder.save_recall returned _ }

  locked = folder.lock(path)
  var recall = folder.load_recall(locked)
  told = renames.record(edit recall, given.customer, given.to)
  folder.save_recall(locked, recall)
  io.write_stdout("{given.customer} is now {given.to}, with {told} told\n")
  0
}

fn run(command: Command) -> u8 {
  match command {
    :trace(named, lots) => print_trace(named.path(), lots)
    :open(named, opening) => open_recall(named.path(), opening)
    :update(named, change) => update_recall(named.path(), change)
    :report(named) => report_recall(named.path(), :reconciliation)
    :reply(named, answer) => record_reply(named.path(), answer)
    :customers(named) => report_recall(named.path(), :customers)
    :rename(named, given) => rename_customer(named.path(), given)
  }
}

fn main() -> u8 {
  // Neither a failure nor unfinished work turns into exit code 0 on its way out.
  claim if result == 0 {
    update_recall never failed
      and report_recall never failed
      and every update_recall returned code { code == 0 }
      and every report_recall returned code { code == 0 }
  }

  command = cli.read<Command>("recall") catch e { return cli.report(e) }

  // The commands report failed calls themselves.
  with Http = client.new_pool(quiet: true) {
    run(command) catch e {
      if e is steps.Lost(lost) {
        for loss in lost.losses() { Log.line("recall: {loss}") }
      }

      io.report(exit_failed, "recall: {e}")
    }
  }
}
