// What the warehouse and each customer have been told, and what they still have to be told.
//
// A message is opened, and saved, before it's sent. It stays open until its server says that it
// was delivered or canceled, and only then can another be opened about the same subject. So a lost
// reply can't lead to a second notice, and a late release can't overtake a newer hold.
import json { Json }
import ./records { Name, PositiveQuantity, Quantity, Records }
import ./stock { Stock }
import ./tracing { Affected }

// Units of one shipment. `units_before` is how many of its units earlier notices cover, which is 0
// unless the warehouse has corrected its quantity upward.
pub data Delivery {
  product: Name,
  lot: Name,
  shipment: Name,
  customer: Name,
  units_before: Quantity,
  quantity: PositiveQuantity,
}

pub type Subject = stock(Name) | delivery(Delivery)
pub type Audience = warehouse | customers

pub fn Subject.lot(self) -> Name {
  match self {
    :stock(lot) => lot
    :delivery(delivery) => delivery.lot
  }
}

pub fn Subject.audience(self) -> Audience {
  match self {
    :stock(_) => :warehouse
    :delivery(_) => :customers
  }
}

pub type News = recalled | released

pub fn Subject.true_news(self, affected: Affected) -> News {
  claim (result == :recalled) == affected.has(@lot())

  if affected.has(@lot()) { :recalled } else { :released }
}

// A part of an update. It has the subjects of one audience whose true news is `news`.
pub data Stage { audience: Audience, news: News }

pub fn Subject.stage(self, affected: Affected) -> Stage {
  Stage { audience: @audience(), news: @true_news(affected) }
}

// `number` counts the earlier messages about the subject, so no two messages are equal.
pub data Message { subject: Subject, number: Int, news: News }

pub fn Message.describe(self) -> Text {
  match @subject {
    :stock(lot) => if @news == :recalled { "hold on lot {lot}" } else { "release of lot {lot}" }
    :delivery(units) => {
      kind = if @news == :recalled { "recall" } else { "release" }
      "{kind} notice to {units.customer} for {units.quantity} of lot {units.lot} in shipment {units.shipment}"
    }
  }
}

pub type Outcome = delivered | canceled

// The messages about one subject.
pub type Thread { heard: List<News> = [], settled_count: Int = 0, open: News? = none }
  // Nobody hears the same news twice running, or of a release before a recall.
  claim every i in 1..@heard.size { @heard[i] != @heard[i - 1] }
  claim @heard.first() != :released
  claim @open != (@heard.last() else :released)

fn Thread.last_heard(self) -> News { @heard.last() else :released }

fn Thread.open_message(self, subject: Subject) -> Message? {
  Message { subject, number: @settled_count, news: try @open }
}

fn Thread.settle(edit self, news: News, outcome: Outcome) {
  require @open == news

  // What has been heard is just what was delivered, and a message's number is never used again.
  claim @heard == if outcome == :delivered { old @heard + [news] } else { old @heard }
  claim @open is none and @settled_count > old @settled_count

  if outcome == :delivered { @heard.push(news) }
  @settled_count += 1
  @open = none
}

pub type Ledger { threads: Map<Subject, Thread> = Map() }

pub Thread is Json
pub Ledger is Json

pub fn Ledger.new() -> Ledger { Ledger {} }

// From now on, the subject gets a message whenever its news changes.
pub fn Ledger.watch(edit self, subject: Subject) {
  if not @threads.has(subject) { @threads[subject] = Thread {} }
}

// Watches the shipped units that no delivery covers yet.
pub fn Ledger.watch_shipments(edit self, records: Records, stocks: Map<Name, Stock>) {
  var covered = Map<(Name, Name, Name), Quantity>()
  for subject, _ in @threads {
    if subject is :delivery(units) {
      covered.get_or_insert((units.lot, units.shipment, units.customer), 0) += units.quantity
    }
  }

  for lot, stock in stocks {
    for shipment in stock.shipments {
      units_before = covered.get((lot, shipment.id, shipment.customer)) else 0
      if shipment.quantity <= units_before { continue }
      @watch(:delivery(Delivery {
        product: records.lots[lot].product,
        lot,
        shipment: shipment.id,
        customer: shipment.customer,
        units_before,
        quantity: shipment.quantity - units_before,
      }))
    }
  }
}

pub fn Ledger.is_open(self, message: Message) -> Bool {
  @threads.get(message.subject) is some(thread) and thread.open_message(message.subject) == message
}

pub fn Ledger.open_messages(self, stage: Stage, affected: Affected) -> List<Message> {
  claim every message in result {
    @is_open(message) and message.subject.stage(affected) == stage
  }

  @threads.filter_map((subject, thread) => {
    if subject.stage(affected) == stage { thread.open_message(subject) } else { none }
  })
}

spec fn Ledger.is_due(self, subject: Subject, affected: Affected) -> Bool {
  @threads.get(subject) is some(thread)
    and thread.open is none
    and (thread.heard.last() == :recalled) != affected.has(subject.lot())
}

// Opens a message for each of the stage's subjects whose news has changed, and returns those.
pub fn Ledger.open_changes(edit self, stage: Stage, affected: Affected) -> List<Message> {
  // Only additions and releases are opened.
  claim every message in result { (old self).is_due(message.subject, affected) }
  claim every message in result {
    @is_open(message) and message.subject.stage(affected) == stage
  }

  // None is left out.
  claim every subject: Subject {
    if subject.stage(affected) == stage { not @is_due(subject, affected) }
  }

  var changes = List<Message>()
  for subject, edit thread in @threads {
    if thread.open is none
        and thread.last_heard() != stage.news
        and subject.stage(affected) == stage {
      thread.open = stage.news
      changes.push(Message { subject, number: thread.settled_count, news: stage.news })
    }
  }

  changes
}

pub fn Ledger.settle(edit self, message: Message, outcome: Outcome) {
  require @is_open(message)

  @threads[message.subject].settle(message.news, outcome)
}

// Notes that the warehouse has no hold on this lot. If one had been confirmed, somebody there has
// released it, and another is now due.
pub fn Ledger.note_no_hold(edit self, lot: Name) {
  edit thread = @threads[Subject.stock(lot)]
  if thread.open is none and thread.last_heard() == :recalled { thread.heard.push(:released) }
}

// Returns the subjects that aren't known to have the true news as their last word.
pub fn Ledger.unconfirmed(self, affected: Affected) -> List<Subject> {
  claim result.is_empty() == every subject, thread in @threads {
    thread.open is none and (thread.heard.last() == :recalled) == affected.has(subject.lot())
  }

  @threads.filter_map((subject, thread) => {
    is_confirmed = thread.open is none and thread.last_heard() == subject.true_news(affected)
    if is_confirmed { none } else { subject }
  })
}
