// Brings the servers into line with the affected lots. A call that fails doesn't stop the others,
// and its message stays open for the next run.
import tasks
import ./customer_names { CustomerNames, FormerName }
import ./folder { Locked }
import ./ledger { Ledger }
import ./messages { Audience, Consignment, Message, Outcome, Stage, Subject }
import ./recall { Recall, continuing_is_transitive }
import ./records { Name, Records }
import ./replies
import ./servers { Servers, Trouble }
import ./stock { Stock }
import ./tracing { Affected }

const calls_at_once = 16

const holds = Stage { audience: :warehouse, news: :recalled }
const releases = Stage { audience: :warehouse, news: :released }
const recall_notices = Stage { audience: :customers, news: :recalled }
const release_notices = Stage { audience: :customers, news: :released }

// What one run got done, what it learned and what went wrong.
pub data Progress {
  delivered: List<Message> = [],
  stocks: Map<Name, Stock> = Map(),
  former_names: Set<FormerName> = Set(),  // Those that the warehouse still uses.
  problems: List<Text> = [],
  outages: Set<Audience> = Set(),  // Those whose server was found to be out.
}

pub fn update(
  locked: Locked,
  servers: Servers,
  edit recall: Recall,
  records: Records,
  affected: Affected,
) -> Progress {
  proved require recall.urls == servers.urls

  // No hold is sent after a release, and no recall notice after a release notice.
  claim before Progress.exchange(_, stage) {
    (stage != holds or Progress.exchange(stage: releases) never called)
      and (stage != recall_notices or Progress.exchange(stage: release_notices) never called)
  }

  claim never uses Servers.send except [Progress.exchange]

  // Only the ledger and the replies change, so each save has the suspect lots and the traced steps.
  claim before folder.save_recall(_, saved) { saved.continues(old recall) }
  claim recall.continues(old recall)

  claim if succeeds {
    last folder.save_recall(_, saved) returned _ and identical(saved, recall)
  }

  claim if succeeds and (old recall.ledger).counts_units_once() {
    result.is_watched_by(recall.ledger, affected)
  }

  proof continuing_is_transitive(recall)
  var progress = Progress {}
  recall.ledger.watch_lots(affected)
  prove recall.continues(old recall)
  progress.tell(holds, locked, servers, edit recall, affected)

  // This has to come after the holds, or it could miss a shipment that left just before one.
  progress.read_stocks(servers, recall, affected.keys())

  // A hold that somebody lifted is placed again, and its lot may have shipped meanwhile.
  spec before_lifts = recall.ledger
  for lot, stock in progress.stocks {
    invariant recall.ledger.continues(before_lifts)

    if not stock.held_by.has(recall.id) { recall.ledger.note_no_hold(lot) }
  }

  renewals = recall.ledger.open_changes(holds, affected)
  prove recall.continues(old recall)
  progress.exchange(holds, renewals, locked, servers, edit recall, affected)
  progress.read_stocks(servers, recall, renewals.map(message => message.subject.lot()))
  prove recall.continues(old recall)
  if not progress.outages.has(:warehouse) {
    progress.tell(releases, locked, servers, edit recall, affected)
  }

  prove recall.continues(old recall)
  recall.ledger.watch_shipments(records, progress.stocks)
  recall.ledger.follow_buyers(progress.stocks)
  prove recall.continues(old recall)
  progress.tell(recall_notices, locked, servers, edit recall, affected)
  prove recall.continues(old recall)
  if not progress.outages.has(:customers) {
    progress.tell(release_notices, locked, servers, edit recall, affected)
  }

  folder.save_recall(locked, recall)
  progress
}

// Finds out where things stand, and neither sends nor saves anything.
pub fn survey(
  servers: Servers,
  edit recall: Recall,
  records: Records,
  affected: Affected,
) -> Progress {
  claim Servers.send never called and Servers.cancel never called
  claim never uses network except [Servers.stock_of]
  claim never uses files
  claim identical(recall, Recall { ..old recall, ledger: recall.ledger })
  claim if (old recall.ledger).counts_units_once() { result.is_watched_by(recall.ledger, affected) }

  var progress = Progress {}
  recall.ledger.watch_lots(affected)
  progress.read_stocks(servers, recall, affected.keys())
  recall.ledger.watch_shipments(records, progress.stocks)
  recall.ledger.follow_buyers(progress.stocks)
  progress
}

fn Progress.read_stocks(edit self, servers: Servers, recall: Recall, lots: [Name]) {
  if lots.is_empty() { return }
  names = CustomerNames(recall.renames, recall.ledger)
  calls = call_each(lots, lot => servers.stock_of(lot), () => servers.is_out_for_stock())
  for at, result in calls.results {
    match result {
      :answered(stock) => @stocks[lots[at]] = names.with_buyers(lots[at], stock, edit @former_names)
      :failed(trouble) => @problems.push("can't read the stock of lot {lots[at]}: {trouble.reason}")
    }
  }
}

// The ledger has a thread for each affected lot, and for each unit that's known to have shipped.
pub spec fn Progress.is_watched_by(self, ledger: Ledger, affected: Affected) -> Bool {
  every lot, _ in affected { ledger.watches(:stock(lot)) }
    and ledger.covers_shipments(@stocks)
    and ledger.voids_no_buyer(@stocks)
}

// What exit code 0 means. Each affected lot's hold is confirmed, its stock was read under that
// hold with no entry set aside, and each unit that had shipped by then has a confirmed recall
// notice. All else is released.
pub spec fn Progress.leaves_no_work(self, recall: Recall, affected: Affected) -> Bool {
  every lot, _ in affected {
    recall.ledger.is_settled(:stock(lot), :recalled)
      and @stocks.get(lot) is some(stock)
      and stock.held_by.has(recall.id)
      and stock.set_aside.is_empty()
      and every shipment in stock.shipments {
        every unit in 0..shipment.quantity {
          recall.ledger.is_told(
            Consignment { lot, shipment: shipment.id, customer: shipment.customer },
            unit,
          )
        }
      }
  }
    and every subject: Subject {
      if recall.ledger.watches(subject) and not affected.has(subject.lot()) {
        recall.ledger.is_settled(subject, :released)
      }
    }
}

// A lot whose stock wasn't read in full under its hold may have shipments that nobody knows of.
pub fn Progress.is_finished(self, recall: Recall, affected: Affected) -> Bool {
  claim if result and @is_watched_by(recall.ledger, affected) { @leaves_no_work(recall, affected) }

  prove every consignment: Consignment {
    every unit: Int {
      if recall.ledger.is_all_settled(affected)
          and affected.has(consignment.lot)
          and recall.ledger.voids_no_buyer(@stocks)
          and ledger.is_listed(consignment, @stocks)
          and recall.ledger.covers(consignment, unit) {
        recall.ledger.is_told(consignment, unit)
      }
    }
  }

  recall.ledger.unconfirmed(affected).is_empty() and affected.all((lot, _) => {
    @stocks.get(lot) is some(stock) and stock.held_by.has(recall.id) and stock.set_aside.is_empty()
  })
}

fn Progress.tell(
  edit self,
  stage: Stage,
  locked: Locked,
  servers: Servers,
  edit recall: Recall,
  affected: Affected,
) {
  proved require recall.urls == servers.urls
  claim identical(@stocks, old @stocks) and recall.continues(old recall)
  claim before folder.save_recall(_, saved) { saved.continues(old recall) }
  claim recall.ledger.voids_no_more(old recall.ledger)

  proof continuing_is_transitive(recall)
  _ = recall.ledger.open_changes(stage, affected)
  @exchange(
    stage,
    recall.ledger.open_messages(stage, affected),
    locked,
    servers,
    edit recall,
    affected,
  )

  // Messages from an earlier run kept these changes back until they were settled.
  kept_back = recall.ledger.open_changes(stage, affected)
  @exchange(stage, kept_back, locked, servers, edit recall, affected)
}

fn Progress.exchange(
  edit self,
  stage: Stage,
  messages: [Message],
  locked: Locked,
  servers: Servers,
  edit recall: Recall,
  affected: Affected,
) {
  proved require every message in messages { recall.ledger.is_open(message) }
  proved require every message in messages { message.subject.stage(affected) == stage }
  proved require recall.urls == servers.urls
  claim identical(@stocks, old @stocks) and recall.continues(old recall)
  claim recall.ledger.voids_no_more(old recall.ledger)
  claim before folder.save_recall(_, saved) { saved.continues(old recall) }
  claim before Servers.send(_, _, message) {
    message.subject.audience() == stage.audience and message.news == stage.news
  }

  claim before Servers.send(apis, sender, message) {
    identical(sender, old recall)
      and message.news == message.subject.true_news(affected)
      and not sender.ledger.is_void(message.subject)
      and last folder.save_recall(_, saved) returned _
      and saved.ledger.is_open(message)
      and saved.urls == apis.urls
  }

  if messages.is_empty() { return }

  // If this run is killed, the next one has to know what may have been sent.
  folder.save_recall(locked, recall)

  calls = call_each(
    messages,
    message => send_or_cancel(servers, recall, affected, message),
    () => servers.is_out_for_messages(stage.audience),
  )
  if calls.met_outage { @outages.add(stage.audience) }
  for at, result in calls.results {
    invariant replies.are_kept(recall, old recall)

    message = messages[at]
    match result {
      :answered(outcome) => {
        recall.settle(message, outcome)
        if outcome == :delivered { @delivered.push(message) }
      }
      :failed(trouble) => @problems.push("{message.describe()} isn't confirmed: {trouble.reason}")
    }
  }
}

// A message from an earlier run may no longer be true, and then it's canceled.
fn send_or_cancel(
  servers: Servers,
  recall: Recall,
  affected: Affected,
  message: Message,
) -> Outcome {
  if message.news == message.subject.true_news(affected)
      and not recall.ledger.is_void(message.subject) {
    servers.send(recall, message)
  } else {
    servers.cancel(recall, message)
  }
}

type CallResult<T> = answered(T) | failed(Trouble)
data Calls<T> { results: List<CallResult<T>>, met_outage: Bool }

// Returns the results in order. It leaves the remaining items untried if the server is out, since
// waiting for each of thousands to time out would take hours. A batch that fails isn't enough to
// show that: the same items may fail in every run, and would keep back the rest for good.
fn call_each<Item, T: Owned>(
  items: [Item],
  call: concurrent fn(Item) -> T fails Trouble,
  is_server_out: fn() -> Bool,
) -> Calls<T> {
  var results = List<CallResult<T>>()
  while results.size < items.size {
    batch = items[results.size..].first_items(calls_at_once)
    latest = tasks.map(batch, item => CallResult<T>.answered(call(item)) catch trouble {
      :failed(trouble)
    })

    may_be_outage = latest.all(result => result is :failed(trouble) and trouble.may_be_outage)
    results.append(latest)
    if may_be_outage and is_server_out() { return Calls { results, met_outage: true } }
  }

  Calls { results, met_outage: false }
}
