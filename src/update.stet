// Brings the servers into line with the affected lots. A call that fails doesn't stop the others,
// and its message stays open for the next run.
import tasks
import ./customer_names { CustomerNames, FormerName }
import ./folder { Locked }
import ./ledger { Ledger }
import ./messages { Audience, Consignment, Message, Outcome, Stage, Subject }
import ./recall { Recall, continuing_is_transitive }
import ./records { Name, Records }
import ./replies
import ./servers { Servers, Trouble }
import ./stock { Stock }
import ./tracing { Affected }

const calls_at_once = 16

const holds = Stage { audience: :warehouse, news: :recalled }
const releases = Stage { audience: :warehouse, news: :released }
const recall_notices = Stage { audience: :customers, news: :recalled }
const release_notices = Stage { audience: :customers, news: :released }

// What one run got done, what it learned and what went wrong.
pub data Progress {
  delivered: List<Message> = [],
  stocks: Map<Name, Stock> = Map(),
  former_names: Set<FormerName> = Set(),  // Those that the warehouse still uses.
  problems: List<Text> = [],
  outages: Set<Audience> = Set(),  // Those whose server was found to be out.
}

// What the stages of one update share.
type Run {
  locked: read Locked,
  servers: read Servers,
  affected: read Affected,
  progress: Progress = Progress {},
}

pub fn update(
  locked: Locked,
  servers: Servers,
  edit recall: Recall,
  records: Records,
  affected: Affected,
) -> Progress {
  proved require recall.urls == servers.urls

  // No hold is sent after a release, and no recall notice after a release notice.
  claim before Run.exchange(_, stage) {
    (stage != holds or Run.exchange(stage: releases) never called)
      and (stage != recall_notices or Run.exchange(stage: release_notices) never called)
  }

  claim never uses Servers.send except [Run.exchange]

  // Only the ledger and the replies change. So each save has all else as the caller left it, such
  // as the suspect lots, the known steps, the URLs and the corrected products.
  claim before folder.save_recall(_, saved) { saved.continues(old recall) }
  claim recall.continues(old recall)

  claim if succeeds {
    last folder.save_recall(_, saved) returned _ and identical(saved, recall)
  }

  claim if succeeds and (old recall.ledger).counts_units_once() {
    result.is_watched_by(recall.ledger, affected)
  }

  // Each stage continues the recall that it's given, so together they continue the first.
  proof continuing_is_transitive(recall)

  var run = Run { locked, servers, affected }
  recall.ledger.watch_lots(affected)
  run.tell(holds, edit recall)

  // This has to come after the holds, or it could miss a shipment that left just before one.
  run.progress.read_stocks(servers, recall, affected.keys())
  run.renew_lifted_holds(edit recall)
  run.tell(releases, edit recall)

  draw_up_notices(edit recall, records, run.progress.stocks)
  run.tell(recall_notices, edit recall)
  run.tell(release_notices, edit recall)

  folder.save_recall(locked, recall)
  take run.progress
}

// Finds out where things stand, and neither sends nor saves anything.
pub fn survey(
  servers: Servers,
  edit recall: Recall,
  records: Records,
  affected: Affected,
) -> Progress {
  claim never uses network except [Servers.stock_of]
  claim never uses files
  claim identical(recall, Recall { ..old recall, ledger: recall.ledger })
  claim if (old recall.ledger).counts_units_once() { result.is_watched_by(recall.ledger, affected) }

  var progress = Progress {}
  recall.ledger.watch_lots(affected)
  progress.read_stocks(servers, recall, affected.keys())
  draw_up_notices(edit recall, records, progress.stocks)
  progress
}

// Brings the ledger's notices into line with the shipments that were read, and sends nothing.
fn draw_up_notices(edit recall: Recall, records: Records, stocks: Map<Name, Stock>) {
  claim recall.continues(old recall) and recall.ledger.voids_no_buyer(stocks)
  claim if (old recall.ledger).counts_units_once() { recall.ledger.covers_shipments(stocks) }

  recall.ledger.watch_shipments(records, stocks)
  recall.ledger.follow_buyers(stocks)
}

fn Progress.read_stocks(edit self, servers: Servers, recall: Recall, lots: [Name]) {
  if lots.is_empty() { return }
  names = CustomerNames(recall.renames, recall.ledger)
  calls = call_each(lots, lot => servers.stock_of(lot), () => servers.is_out_for_stock())
  for at, result in calls.results {
    match result {
      :answered(stock) => @stocks[lots[at]] = names.with_buyers(lots[at], stock, edit @former_names)
      :failed(trouble) => @problems.push("can't read the stock of lot {lots[at]}: {trouble.reason}")
    }
  }
}

// The ledger has a thread for each affected lot, and for each unit that's known to have shipped.
pub spec fn Progress.is_watched_by(self, ledger: Ledger, affected: Affected) -> Bool {
  every lot, _ in affected { ledger.watches(:stock(lot)) }
    and ledger.covers_shipments(@stocks)
    and ledger.voids_no_buyer(@stocks)
}

// What exit code 0 means. Each affected lot's hold is confirmed, its stock was read under that
// hold with no entry set aside, and each unit that had shipped by then has a confirmed recall
// notice. All else is released.
pub spec fn Progress.leaves_no_work(self, recall: Recall, affected: Affected) -> Bool {
  every lot, _ in affected {
    recall.ledger.is_settled(:stock(lot), :recalled)
      and @stocks.get(lot) is some(stock)
      and stock.held_by.has(recall.id)
      and stock.set_aside.is_empty()
      and every shipment in stock.shipments {
        every unit in 0..shipment.quantity {
          recall.ledger.is_told(
            Consignment { lot, shipment: shipment.id, customer: shipment.customer },
            unit,
          )
        }
      }
  }
    and every subject: Subject {
      if recall.ledger.watches(subject) and not affected.has(subject.lot()) {
        recall.ledger.is_settled(subject, :released)
      }
    }
}

// A lot whose stock wasn't read in full under its hold may have shipments that nobody knows of.
pub fn Progress.is_finished(self, recall: Recall, affected: Affected) -> Bool {
  claim if result and @is_watched_by(recall.ledger, affected) { @leaves_no_work(recall, affected) }

  prove every consignment: Consignment {
    every unit: Int {
      if recall.ledger.is_all_settled(affected)
          and affected.has(consignment.lot)
          and recall.ledger.voids_no_buyer(@stocks)
          and ledger.is_listed(consignment, @stocks)
          and recall.ledger.covers(consignment, unit) {
        recall.ledger.is_told(consignment, unit)
      }
    }
  }

  recall.ledger.unconfirmed(affected).is_empty() and affected.all((lot, _) => {
    @stocks.get(lot) is some(stock) and stock.held_by.has(recall.id) and stock.set_aside.is_empty()
  })
}

// Places again each hold that somebody lifted, and reads its stock again, since the lot may have
// shipped meanwhile.
fn Run.renew_lifted_holds(edit self, edit recall: Recall) {
  proved require recall.urls == @servers.urls
  claim recall.continues(old recall)
  claim before folder.save_recall(_, saved) { saved.continues(old recall) }

  proof continuing_is_transitive(recall)
  note_lifted_holds(edit recall, @progress.stocks)
  renewals = recall.ledger.open_changes(holds, @affected)
  @exchange(holds, renewals, edit recall)
  @progress.read_stocks(@servers, recall, renewals.map(message => message.subject.lot()))
}

fn note_lifted_holds(edit recall: Recall, stocks: Map<Name, Stock>) {
  claim recall.continues(old recall)

  for lot, stock in stocks {
    invariant recall.ledger.continues(old recall.ledger)

    if not stock.held_by.has(recall.id) { recall.ledger.note_no_hold(lot) }
  }
}

// Sends all of a stage's messages, unless an earlier stage found that their server is out.
fn Run.tell(edit self, stage: Stage, edit recall: Recall) {
  proved require recall.urls == @servers.urls
  claim identical(@progress.stocks, old @progress.stocks) and recall.continues(old recall)
  claim before folder.save_recall(_, saved) { saved.continues(old recall) }
  claim recall.ledger.voids_no_more(old recall.ledger)

  proof continuing_is_transitive(recall)
  if @progress.outages.has(stage.audience) { return }
  _ = recall.ledger.open_changes(stage, @affected)
  @exchange(stage, recall.ledger.open_messages(stage, @affected), edit recall)

  // Messages from an earlier run kept these changes back until they were settled.
  kept_back = recall.ledger.open_changes(stage, @affected)
  @exchange(stage, kept_back, edit recall)
}

fn Run.exchange(edit self, stage: Stage, messages: [Message], edit recall: Recall) {
  proved require every message in messages { recall.ledger.is_open(message) }
  proved require every message in messages { message.subject.stage(@affected) == stage }
  proved require recall.urls == @servers.urls
  claim identical(@progress.stocks, old @progress.stocks) and recall.continues(old recall)
  claim recall.ledger.voids_no_more(old recall.ledger)
  claim before folder.save_recall(_, saved) { saved.continues(old recall) }
  claim before Servers.send(_, _, message) {
    message.subject.audience() == stage.audience and message.news == stage.news
  }

  claim before Servers.send(apis, sender, message) {
    identical(sender, old recall)
      and message.news == message.subject.true_news(old @affected)
      and not sender.ledger.is_void(message.subject)
      and last folder.save_recall(_, saved) returned _
      and saved.ledger.is_open(message)
      and saved.urls == apis.urls
  }

  if messages.is_empty() { return }

  // If this run is killed, the next one has to know what may have been sent.
  folder.save_recall(@locked, recall)

  calls = call_each(
    messages,
    message => send_or_cancel(@servers, recall, @affected, message),
    () => @servers.is_out_for_messages(stage.audience),
  )
  if calls.met_outage { @progress.outages.add(stage.audience) }
  for at, result in calls.results {
    invariant replies.are_kept(recall, old recall)

    message = messages[at]
    match result {
      :answered(outcome) => {
        recall.settle(message, outcome)
        if outcome == :delivered { @progress.delivered.push(message) }
      }
      :failed(trouble) =>
        @progress.problems.push("{message.describe()} isn't confirmed: {trouble.reason}")
    }
  }
}

// A message from an earlier run may no longer be true, and then it's canceled.
fn send_or_cancel(
  servers: Servers,
  recall: Recall,
  affected: Affected,
  message: Message,
) -> Outcome {
  if message.news == message.subject.true_news(affected)
      and not recall.ledger.is_void(message.subject) {
    servers.send(recall, message)
  } else {
    servers.cancel(recall, message)
  }
}

type CallResult<T> = answered(T) | failed(Trouble)
data Calls<T> { results: List<CallResult<T>>, met_outage: Bool }

// Returns the results in order. It leaves the remaining items untried if the server is out, since
// waiting for each of thousands to time out would take hours. A batch that fails isn't enough to
// show that: the same items may fail in every run, and would keep back the rest for good.
fn call_each<Item, T: Owned>(
  items: [Item],
  call: concurrent fn(Item) -> T fails Trouble,
  is_server_out: fn() -> Bool,
) -> Calls<T> {
  var results = List<CallResult<T>>()
  while results.size < items.size {
    batch = items[results.size..].first_items(calls_at_once)
    latest = tasks.map(batch, item => CallResult<T>.answered(call(item)) catch trouble {
      :failed(trouble)
    })

    may_be_outage = latest.all(result => result is :failed(trouble) and trouble.may_be_outage)
    results.append(latest)
    if may_be_outage and is_server_out() { return Calls { results, met_outage: true } }
  }

  Calls { results, met_outage: false }
}
