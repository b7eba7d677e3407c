// What the warehouse and each customer have been told, and what they still have to be told.
//
// A message is opened, and saved, before it's sent. It stays open until its server says that it
// was delivered or canceled, and only then can another be opened about the same subject. So a lost
// reply can't lead to a second notice, and a late release can't overtake a newer hold.
part ledger/thread, ledger/coverage

import json { Json }
import ./messages { Consignment, Delivery, Message, News, Outcome, Purchase, Stage, Subject }
import ./records { Name, Quantity, Records }
import ./renames { Rename }
import ./stock { Shipment, Stock }
import ./tracing { Affected }

pub type Ledger { threads: Map<Subject, Thread> = Map() }
  // A hold is never void.
  claim every subject, thread in @threads { not thread.is_void or subject is :delivery(_) }

  // No thread is lost, and no unit gets a second one.
  claim every method except [rename] { @continues(old self) }

  // Nothing that was heard is forgotten, and an open message stays as it is until it's settled.
  claim every method except [rename] {
    every subject, earlier in old @threads {
      @threads.get(subject) is some(thread) and thread.follows(earlier)
    }
  }

pub Ledger is Json

pub spec fn Ledger.watches(self, subject: Subject) -> Bool { @threads.has(subject) }

// `self` has every thread that `earlier` had, and still counts each unit once if that did.
pub spec fn Ledger.continues(self, earlier: Ledger) -> Bool {
  every subject: Subject {
    if earlier.watches(subject) { @watches(subject) }
  } and (not earlier.counts_units_once() or @counts_units_once())
}

pub fn Ledger.new() -> Ledger {
  claim result.counts_units_once()

  Ledger {}
}

// From now on, each of these lots gets an order whenever its news changes.
pub fn Ledger.watch_lots(edit self, affected: Affected) {
  claim every subject: Subject {
    @watches(subject)
      == ((old self).watches(subject) or (subject is :stock(lot) and affected.has(lot)))
  }

  claim @has_same_releases(old self)

  for lot, _ in affected { _ = @threads.get_or_insert(:stock(lot), Thread {}) }
}

pub fn Ledger.is_void(self, subject: Subject) -> Bool {
  @threads.get(subject) is some(thread) and thread.is_void
}

pub spec fn Ledger.voids_no_buyer(self, stocks: Map<Name, Stock>) -> Bool {
  every units: Delivery {
    if is_listed(units.consignment(), stocks) { not @is_void(:delivery(units)) }
  }
}

pub spec fn Ledger.voids_no_more(self, earlier: Ledger) -> Bool {
  every subject: Subject {
    if @is_void(subject) { earlier.is_void(subject) }
  }
}

// Voids each unconfirmed recall notice whose shipment is now another customer's, and revives each
// whose shipment has come back.
pub fn Ledger.follow_buyers(edit self, stocks: Map<Name, Stock>) {
  claim @voids_no_buyer(stocks)

  // It changes nothing else. So it leaves alone a shipment that's withdrawn, set aside or unread.
  claim every subject: Subject { @watches(subject) == (old self).watches(subject) }
  claim every subject, earlier in old @threads {
    @threads.get(subject) is some(thread) and thread.has_followed_buyer(earlier, subject, stocks)
  }

  claim @has_same_releases(old self)

  if not @threads.any((_, thread) => thread.has_unconfirmed_recall()) { return }
  buyers = buyers_in(stocks)
  prove every units: Delivery {
    buyer = buyers.get((units.lot, units.shipment))
    (buyer == units.customer) == is_listed(units.consignment(), stocks)
      and (buyer is not none) == has_buyer(units.lot, units.shipment, stocks)
  }

  for subject, edit thread in @threads {
    invariant every other, before in old @threads {
      @threads.get(other) is some(now)
        and if _rest.has(other) {
          now == before
        } else {
          now.has_followed_buyer(before, other, stocks)
        }
    }

    spec earlier = thread
    if subject is :delivery(units)
        and thread.has_unconfirmed_recall()
        and buyers.get((units.lot, units.shipment)) is some(buyer) {
      thread.is_void = buyer != units.customer
    }

    prove thread.has_followed_buyer(earlier, subject, stocks)
  }
}

spec fn Thread.has_followed_buyer(
  self,
  earlier: Thread,
  subject: Subject,
  stocks: Map<Name, Stock>,
) -> Bool {
  is_void = match subject {
    :delivery(units) if is_listed(units.consignment(), stocks) => false
    :delivery(units) if has_buyer(units.lot, units.shipment, stocks) =>
      earlier.has_unconfirmed_recall()
    else => earlier.is_void
  }

  @is_void == is_void
    and @heard == earlier.heard
    and @settled_count == earlier.settled_count
    and @open == earlier.open
}

pub spec fn is_listed(consignment: Consignment, stocks: Map<Name, Stock>) -> Bool {
  stocks.get(consignment.lot) is some(stock) and any shipment in stock.shipments {
    shipment.id == consignment.shipment and shipment.customer == consignment.customer
  }
}

spec fn has_buyer(lot: Name, shipment: Name, stocks: Map<Name, Stock>) -> Bool {
  stocks.get(lot) is some(stock) and any listed in stock.shipments { listed.id == shipment }
}

// Each sound shipment's buyer, by its lot and its id.
fn buyers_in(stocks: Map<Name, Stock>) -> Map<(Name, Name), Name> {
  claim every sold: Consignment {
    (result.get((sold.lot, sold.shipment)) == sold.customer) == is_listed(sold, stocks)
  }

  claim every key: (Name, Name) { result.has(key) == has_buyer(key.0, key.1, stocks) }

  var buyers = Map<(Name, Name), Name>()
  for lot, stock in stocks {
    invariant every sold: Consignment {
      (buyers.get((sold.lot, sold.shipment)) == sold.customer)
        == (is_listed(sold, stocks) and not _rest.has(sold.lot))
    }

    invariant every key: (Name, Name) {
      buyers.has(key) == (has_buyer(key.0, key.1, stocks) and not _rest.has(key.0))
    }

    spec earlier = buyers
    for at, shipment in stock.shipments {
      invariant every sold: Consignment {
        if sold.lot == lot {
          (buyers.get((lot, sold.shipment)) == sold.customer) == any done in stock.shipments[..at] {
            done.id == sold.shipment and done.customer == sold.customer
          }
        } else {
          buyers.get((sold.lot, sold.shipment)) == earlier.get((sold.lot, sold.shipment))
        }
      }

      invariant every key: (Name, Name) {
        buyers.has(key)
          == (earlier.has(key)
            or (key.0 == lot and any done in stock.shipments[..at] { done.id == key.1 }))
      }

      buyers[(lot, shipment.id)] = shipment.customer
    }
  }

  buyers
}

pub fn Ledger.is_open(self, message: Message) -> Bool {
  @threads.get(message.subject) is some(thread) and thread.open_message(message.subject) == message
}

pub fn Ledger.open_messages(self, stage: Stage, affected: Affected) -> List<Message> {
  claim every message in result {
    @is_open(message) and message.subject.stage(affected) == stage
  }

  @threads.filter_map((subject, thread) => {
    if subject.stage(affected) == stage { thread.open_message(subject) } else { none }
  })
}

spec fn Ledger.is_due(self, subject: Subject, affected: Affected) -> Bool {
  @threads.get(subject) is some(thread)
    and thread.open is none
    and not thread.is_void
    and (thread.heard.last() == :recalled) != affected.has(subject.lot())
}

// Opens a message for each of the stage's subjects whose news has changed, and returns those.
pub fn Ledger.open_changes(edit self, stage: Stage, affected: Affected) -> List<Message> {
  // Only additions and releases are opened.
  claim every message in result { (old self).is_due(message.subject, affected) }
  claim every message in result {
    @is_open(message) and message.subject.stage(affected) == stage
  }

  // None is left out.
  claim every subject: Subject {
    if subject.stage(affected) == stage { not @is_due(subject, affected) }
  }

  claim @has_same_releases(old self) and @voids_no_more(old self)

  var changes = List<Message>()
  for subject, edit thread in @threads {
    if thread.open is none
        and not thread.is_void
        and thread.last_heard() != stage.news
        and subject.stage(affected) == stage {
      thread.open = stage.news
      changes.push(Message { subject, number: thread.settled_count, news: stage.news })
    }
  }

  changes
}

// A change to any other thread would count as heard something that nobody was sent.
spec fn Ledger.differs_only_in(self, changed: Subject, earlier: Ledger) -> Bool {
  every subject: Subject {
    subject == changed or @threads.get(subject) == earlier.threads.get(subject)
  }
}

pub fn Ledger.settle(edit self, message: Message, outcome: Outcome) {
  require @is_open(message)
  claim @differs_only_in(message.subject, old self) and @voids_no_more(old self)
  claim every delivery: Delivery {
    is_release = message.subject == :delivery(delivery) and message.news == :released
    added = if is_release and outcome == :delivered { 1 } else { 0 }
    @release_count(delivery) == (old self).release_count(delivery) + added
  }

  @threads[message.subject].settle(message.news, outcome)
}

// Notes that the warehouse has no hold on this lot. If one had been confirmed, somebody there has
// released it, and another is now due.
pub fn Ledger.note_no_hold(edit self, lot: Name) {
  claim @differs_only_in(:stock(lot), old self)
  claim @has_same_releases(old self)

  edit thread = @threads[Subject.stock(lot)]
  if thread.open is none and thread.last_heard() == :recalled { thread.heard.push(:released) }
}

// Each of `from`'s threads is now `to`'s, and every other thread is as it was.
pub spec fn Ledger.has_moved(self, earlier: Ledger, from: Name, to: Name) -> Bool {
  every lot: Name {
    @threads.get(:stock(lot)) == earlier.threads.get(:stock(lot))
  }
    and every delivery: Delivery {
      if delivery.customer == from {
        not @watches(:delivery(delivery))
          and @threads.get(:delivery(Delivery { ..delivery, customer: to }))
            == earlier.threads.get(:delivery(delivery))
      } else if delivery.customer == to {
        not earlier.watches(:delivery(delivery))
      } else {
        @threads.get(:delivery(delivery)) == earlier.threads.get(:delivery(delivery))
      }
    }
}

// The threads keep their order, which `is_intact` relies on.
pub fn Ledger.rename(edit self, rename: Rename) {
  claim @is_renaming_of(old self, rename)
  claim if (old self).counts_units_once() { @counts_units_once() }
  claim every purchase: Purchase {
    @told_count(purchase) == (old self).told_count(purchase.renamed(rename))
  }

  var threads = Map<Subject, Thread>()
  for subject, thread in @threads {
    invariant every other: Subject {
      threads.get(other)
        == if _rest.has(other.renamed(rename)) { none } else { @threads.get(other.renamed(rename)) }
    }

    invariant threads.keys() + _rest.keys().map(other => other.renamed(rename))
      == @threads.keys().map(other => other.renamed(rename))

    threads[subject.renamed(rename)] = thread
  }

  @threads = threads
  proof renaming_keeps_units(old self, self, rename)
  prove every purchase: Purchase {
    @told_count(purchase) == (old self).told_count(purchase.renamed(rename))
  } by {
    renaming_keeps_told(old self, self, rename, purchase, (old @threads).keys())
  }
}

spec fn Ledger.is_renaming_of(self, earlier: Ledger, rename: Rename) -> Bool {
  every subject: Subject {
    @threads.get(subject) == earlier.threads.get(subject.renamed(rename))
  }
}

proof fn renaming_keeps_units(earlier: Ledger, later: Ledger, rename: Rename) {
  require later.is_renaming_of(earlier, rename)
  claim if earlier.counts_units_once() { later.counts_units_once() }

  prove every delivery: Delivery {
    moved = Delivery { ..delivery, customer: rename.swap(delivery.customer) }
    earlier.watches(:delivery(delivery)) == later.watches(:delivery(moved))
  }

  prove every consignment: Consignment {
    every unit: Int {
      former = Consignment { ..consignment, customer: rename.swap(consignment.customer) }
      if earlier.covers(former, unit) { later.covers(consignment, unit) }
    }
  }
}

proof fn renaming_keeps_told(
  earlier: Ledger,
  later: Ledger,
  rename: Rename,
  purchase: Purchase,
  subjects: [Subject],
) {
  require later.is_renaming_of(earlier, rename)
  claim subjects
      .map(subject => subject.renamed(rename))
      .sum(subject => later.told_in(subject, purchase))
    == subjects.sum(subject => earlier.told_in(subject, purchase.renamed(rename)))

  if subjects.size > 0 {
    renaming_keeps_told(earlier, later, rename, purchase, subjects[..subjects.size - 1])
  }
}

// The subject's last word is this news, and no other message may still reach it.
pub spec fn Ledger.is_settled(self, subject: Subject, news: News) -> Bool {
  @threads.get(subject) is some(thread)
    and thread.open is none
    and (thread.heard.last() == :recalled) == (news == :recalled)
}

// How many release notices have been confirmed for these units.
pub spec fn Ledger.release_count(self, delivery: Delivery) -> Int {
  opaque
  thread = @threads.get(:delivery(delivery)) else return 0
  thread.heard.count(news => news == :released)
}

spec fn Ledger.has_same_releases(self, earlier: Ledger) -> Bool {
  every delivery: Delivery { @release_count(delivery) == earlier.release_count(delivery) }
}

pub spec fn Ledger.is_all_settled(self, affected: Affected) -> Bool {
  every subject, thread in @threads {
    @is_settled(subject, if thread.is_void { :released } else { subject.true_news(affected) })
  }
}

// Returns the subjects that aren't known to have the true news as their last word.
pub fn Ledger.unconfirmed(self, affected: Affected) -> List<Subject> {
  claim result.is_empty() == @is_all_settled(affected)

  @threads.filter_map((subject, thread) => {
    is_confirmed = thread.open is none and thread.last_heard() == subject.true_news(affected)
    if is_confirmed or thread.is_canceled() { none } else { subject }
  })
}

pub spec fn Ledger.is_told(self, consignment: Consignment, unit: Int) -> Bool {
  any delivery: Delivery {
    delivery.covers(consignment, unit) and @is_settled(:delivery(delivery), :recalled)
  }
}

pub spec fn Ledger.has_notice_for(self, purchase: Purchase) -> Bool {
  any delivery: Delivery { @has_notice(delivery) and delivery.is_of(purchase) }
}

spec fn Ledger.has_notice(self, delivery: Delivery) -> Bool {
  @threads.get(:delivery(delivery)) is some(thread) and not thread.is_canceled()
}

pub spec fn Ledger.told_count(self, purchase: Purchase) -> Int {
  @threads.keys().sum(subject => @told_in(subject, purchase))
}

spec fn Ledger.told_in(self, subject: Subject, purchase: Purchase) -> Int {
  if subject is :delivery(delivery)
      and delivery.is_of(purchase)
      and @is_settled(subject, :recalled) {
    delivery.quantity
  } else {
    0
  }
}

// How many units are told, for each purchase that has a notice that isn't void and canceled.
pub fn Ledger.told_counts(self) -> Map<Purchase, i128> {
  claim every purchase: Purchase { (result.get(purchase) else 0) == @told_count(purchase) }
  claim every purchase: Purchase { result.has(purchase) == @has_notice_for(purchase) }

  var counts = Map<Purchase, i128>()
  for subject, thread in @threads {
    invariant every purchase: Purchase {
      (counts.get(purchase) else 0) + _rest.keys().sum(other => @told_in(other, purchase))
        == @told_count(purchase)
    }

    invariant every purchase, _ in counts { @has_notice_for(purchase) }
    invariant every delivery: Delivery {
      if @has_notice(delivery) and not _rest.has(:delivery(delivery)) {
        counts.has(delivery.purchase())
      }
    }

    if subject is :delivery(delivery) and not thread.is_canceled() {
      edit told = counts.get_or_insert(delivery.purchase(), 0)
      if thread.is_told() { told += delivery.quantity }
    }
  }

  counts
}

pub spec fn Ledger.told_to(self, customer: Name) -> Int {
  @threads.keys().sum(subject => @told_in(subject, Purchase { customer, lot: subject.lot() }))
}

// How many of a customer's units are told, over all lots.
pub fn Ledger.told_total(self, customer: Name) -> i128 {
  claim result == @told_to(customer)

  var total: i128 = 0
  for subject, thread in @threads {
    if subject is :delivery(delivery) and delivery.customer == customer and thread.is_told() {
      total += delivery.quantity
    }
  }

  total
}

pub spec fn Ledger.knows(self, customer: Name) -> Bool {
  any delivery: Delivery {
    @watches(:delivery(delivery)) and delivery.customer == customer
  }
}

// Each customer who has a notice, confirmed or not.
pub fn Ledger.customers(self) -> Set<Name> {
  claim every customer: Name { result.has(customer) == @knows(customer) }

  var customers = Set<Name>()
  for subject, _ in @threads {
    invariant every customer in customers { @knows(customer) }
    invariant every delivery: Delivery {
      if @watches(:delivery(delivery)) and not _rest.has(:delivery(delivery)) {
        customers.has(delivery.customer)
      }
    }

    if subject is :delivery(delivery) { customers.add(delivery.customer) }
  }

  customers
}

// Each consignment that has a notice, confirmed or not.
pub fn Ledger.consignments(self) -> Set<Consignment> {
  var consignments = Set<Consignment>()
  for subject, _ in @threads {
    if subject is :delivery(delivery) { consignments.add(delivery.consignment()) }
  }

  consignments
}

// The lots that have a delivery whose product isn't the one in the records.
pub fn Ledger.mislabeled_lots(self, records: Records) -> Set<Name> {
  claim every delivery: Delivery {
    if @watches(:delivery(delivery)) and is_mislabeled(delivery, records) {
      result.has(delivery.lot)
    }
  }

  var lots = Set<Name>()
  for subject, _ in @threads {
    invariant every delivery: Delivery {
      if @watches(:delivery(delivery)) and not _rest.has(:delivery(delivery)) {
        not is_mislabeled(delivery, records) or lots.has(delivery.lot)
      }
    }

    if subject is :delivery(delivery) and is_mislabeled(delivery, records) {
      lots.add(delivery.lot)
    }
  }

  lots
}

fn is_mislabeled(units: Delivery, records: Records) -> Bool {
  records.lots.get(units.lot) is some(lot) and lot.product != units.product
}

// The number of each consignment's first unit that isn't told. It's 0 for any that's left out.
pub fn Ledger.first_untold_units(self) -> Map<Consignment, Quantity> {
  var firsts = @covered_units()
  for subject, thread in @threads {
    if subject is :delivery(delivery) and not thread.is_told() {
      edit first = firsts[delivery.consignment()]
      first = min(first, delivery.units_before)
    }
  }

  firsts
}
