// What the warehouse and each customer have been told, and what they still have to be told.
//
// A message is opened, and saved, before it's sent. It stays open until its server says that it
// was delivered or canceled, and only then can another be opened about the same subject. So a lost
// answer can't lead to a second notice, and a late release can't overtake a newer hold.
//
// This file opens and settles messages. Its parts use these words:
// - A message is *canceled* when its server says that it will never act on it, for whatever reason.
// - A notice is *drawn up* once its units have a thread, which is never removed.
// - A thread is *void* if its shipment went to another customer before its notice was confirmed.
// - A thread is *live* unless it's void and has no message left to cancel.
part ledger/thread, ledger/coverage, ledger/voiding, ledger/renaming, ledger/questions

import json { Json }
import ./messages { Consignment, Delivery, Message, News, Outcome, Purchase, Stage, Subject }
import ./records { Name, Quantity, Records }
import ./renames { Rename }
import ./stock { Shipment, Stock }
import ./tracing { Affected }

pub type Ledger { pub readonly threads: Map<Subject, Thread> = Map() }
  // A hold is never void.
  claim every subject, thread in @threads { not thread.is_void or subject is :delivery(_) }

  // No thread is lost, and no unit gets a second one.
  claim every method except [rename] { @continues(old self) }

  // Nothing that was heard is forgotten, and an open message stays as it is until it's settled.
  claim every method except [rename] {
    every subject, earlier in old @threads {
      @threads.get(subject) is some(thread) and thread.follows(earlier)
    }
  }

pub Ledger is Json

pub spec fn Ledger.watches(self, subject: Subject) -> Bool { @threads.has(subject) }

// `self` has every thread that `earlier` had, and still counts each unit once if that did.
pub spec fn Ledger.continues(self, earlier: Ledger) -> Bool {
  every subject: Subject {
    if earlier.watches(subject) { @watches(subject) }
  } and (not earlier.counts_units_once() or @counts_units_once())
}

pub fn Ledger.new() -> Ledger {
  claim result.counts_units_once()

  Ledger {}
}

// From now on, each of these lots gets an order whenever its news changes.
pub fn Ledger.watch_lots(edit self, affected: Affected) {
  claim every subject: Subject {
    @watches(subject)
      == ((old self).watches(subject) or (subject is :stock(lot) and affected.has(lot)))
  }

  claim @has_same_releases(old self)

  for lot, _ in affected { _ = @threads.get_or_insert(:stock(lot), Thread {}) }
}

pub fn Ledger.is_open(self, message: Message) -> Bool {
  @threads.get(message.subject) is some(thread) and thread.open_message(message.subject) == message
}

pub fn Ledger.open_messages(self, stage: Stage, affected: Affected) -> List<Message> {
  claim every message in result {
    @is_open(message) and message.subject.stage(affected) == stage
  }

  @threads.filter_map((subject, thread) => {
    if subject.stage(affected) == stage { thread.open_message(subject) } else { none }
  })
}

spec fn Ledger.is_due(self, subject: Subject, affected: Affected) -> Bool {
  @threads.get(subject) is some(thread)
    and thread.open is none
    and not thread.is_void
    and (thread.heard.last() == :recalled) != affected.has(subject.lot())
}

// Opens a message for each of the stage's subjects whose news has changed, and returns those.
pub fn Ledger.open_changes(edit self, stage: Stage, affected: Affected) -> List<Message> {
  // Only additions and releases are opened.
  claim every message in result { (old self).is_due(message.subject, affected) }
  claim every message in result {
    @is_open(message) and message.subject.stage(affected) == stage
  }

  // None is left out.
  claim every subject: Subject {
    if subject.stage(affected) == stage { not @is_due(subject, affected) }
  }

  claim @has_same_releases(old self) and @voids_no_more(old self)

  var changes = List<Message>()
  for subject, edit thread in @threads {
    if thread.open is none
        and not thread.is_void
        and thread.last_heard() != stage.news
        and subject.stage(affected) == stage {
      thread.open = stage.news
      changes.push(Message { subject, number: thread.settled_count, news: stage.news })
    }
  }

  changes
}

// A change to any other thread would count as heard something that nobody was sent.
spec fn Ledger.differs_only_in(self, changed: Subject, earlier: Ledger) -> Bool {
  every subject: Subject {
    subject == changed or @threads.get(subject) == earlier.threads.get(subject)
  }
}

pub fn Ledger.settle(edit self, message: Message, outcome: Outcome) {
  require @is_open(message)
  claim @differs_only_in(message.subject, old self) and @voids_no_more(old self)
  claim every delivery: Delivery {
    is_release = message.subject == :delivery(delivery) and message.news == :released
    added = if is_release and outcome == :delivered { 1 } else { 0 }
    @release_count(delivery) == (old self).release_count(delivery) + added
  }

  @threads[message.subject].settle(message.news, outcome)
}

// Notes that the warehouse has no hold on this lot. If one had been confirmed, somebody there has
// released it, and another is now due.
pub fn Ledger.note_no_hold(edit self, lot: Name) {
  claim @differs_only_in(:stock(lot), old self)
  claim @has_same_releases(old self)

  edit thread = @threads[Subject.stock(lot)]
  if thread.open is none and thread.last_heard() == :recalled { thread.heard.push(:released) }
}

// The subject's last word is this news, and no other message may still reach it.
pub spec fn Ledger.is_settled(self, subject: Subject, news: News) -> Bool {
  @threads.get(subject) is some(thread)
    and thread.open is none
    and (thread.heard.last() == :recalled) == (news == :recalled)
}

// How many release notices have been confirmed for these units.
pub spec fn Ledger.release_count(self, delivery: Delivery) -> Int {
  opaque
  thread = @threads.get(:delivery(delivery)) else return 0
  thread.heard.count(news => news == :released)
}

spec fn Ledger.has_same_releases(self, earlier: Ledger) -> Bool {
  every delivery: Delivery { @release_count(delivery) == earlier.release_count(delivery) }
}

pub spec fn Ledger.is_all_settled(self, affected: Affected) -> Bool {
  every subject, thread in @threads {
    @is_settled(subject, if thread.is_void { :released } else { subject.true_news(affected) })
  }
}

// Returns the subjects that aren't known to have the true news as their last word.
pub fn Ledger.unconfirmed(self, affected: Affected) -> List<Subject> {
  claim result.is_empty() == @is_all_settled(affected)

  @threads.filter_map((subject, thread) => {
    is_confirmed = thread.open is none and thread.last_heard() == subject.true_news(affected)
    if is_confirmed or not thread.is_live() { none } else { subject }
  })
}
