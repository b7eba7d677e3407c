// A recall: all that's saved from one run to the next.
import json { Json }
import system
import ./ledger { Ledger }
import ./messages { Delivery, Message, Outcome, Purchase }
import ./products
import ./records { Name }
import ./renames { Rename }
import ./replies { Amendment, Reply }
import ./steps { Step }
import ./urls { Urls }

pub type Reason = Text where not it.is_blank(), "can't be blank"

// `ever_suspected` tells a command that's run again from one with a mistyped lot. `known_steps`
// has each step that an update has read in the records, unless its loss has been accepted.
//
// `nonce` is random, and sets this recall's message ids apart from those of any earlier one with
// the same `id`. A recall that an older version opened has none, and must never be given one.
//
// `urls` has the servers that the ledger is about. It's none until an update has saved them.
pub data Recall {
  id: Name,
  nonce: Name? = none,
  reason: Reason,
  suspects: Set<Name>,
  ever_suspected: Set<Name>,
  known_steps: List<Step>,
  ledger: Ledger,
  replies: Map<Purchase, Reply> = Map(),
  renames: List<Rename> = [],  // The oldest is first.
  urls: Urls? = none,
  corrected_products: products.Corrections = Map(),
}

pub Recall is Json {
  is_saved = true
  omits_defaults = true  // So older versions can read it until it has one of those fields.
  known_steps as "traced_links"
}

pub fn Recall.new(id: Name, nonce: Name, reason: Reason) -> Recall {
  Recall {
    id,
    nonce,
    reason,
    suspects: Set(),
    ever_suspected: Set(),
    known_steps: [],
    ledger: Ledger(),
  }
}

pub spec fn Recall.is_same_recall(self, other: Recall) -> Bool {
  @id == other.id and @nonce == other.nonce
}

// It differs from `earlier` only in what sending messages may change.
pub spec fn Recall.continues(self, earlier: Recall) -> Bool {
  opaque
  identical(self, Recall { ..earlier, ledger: @ledger, replies: @replies })
    and @ledger.continues(earlier.ledger)
    and @keeps_replies(earlier)
}

pub proof fn continuing_is_transitive(first: Recall) {
  claim every second: Recall {
    every third: Recall {
      if second.continues(first) and third.continues(second) { third.continues(first) }
    }
  }
}

pub type Refusal =
  | too_few_told(Purchase, Reply, told: i128)
  | unknown_customer(Name)
  | name_taken(Name)

pub Refusal is Shown {
  fn text(self) -> LogLine {
    match self {
      :too_few_told(purchase, reply, told) => system.unquoted_line(
        "{purchase.customer}, lot {purchase.lot}: can't record {reply.describe()}, of {told} told"
      )
      :unknown_customer(name) => system.unquoted_line("this recall has no notice for {name}")
      :name_taken(name) => system.unquoted_line(
        "this recall already has a notice for {name}, and two customers can't be merged"
      )
    }
  }
}

pub spec fn Recall.has_room_for(self, purchase: Purchase, given: Amendment) -> Bool {
  saved = @reply_about(purchase)
  counted = (given.returning else saved.returning)
    + (given.destroyed else saved.destroyed)
    + (given.used else saved.used)
  @ledger.told_count(purchase) >= max(counted, 1)
}

// The given counts have replaced those that `earlier` had, and nothing else has changed.
pub spec fn Recall.has_amended(
  self,
  earlier: Recall,
  purchase: Purchase,
  given: Amendment,
) -> Bool {
  (reply, saved) = (@reply_about(purchase), earlier.reply_about(purchase))
  reply.returning == (given.returning else saved.returning)
    and reply.destroyed == (given.destroyed else saved.destroyed)
    and reply.used == (given.used else saved.used)
    and identical(self, Recall { ..earlier, replies: @replies })
    and every other: Purchase {
      other == purchase or @reply_about(other) == earlier.reply_about(other)
    }
}

// Returns how many of the purchase's units are told.
pub fn Recall.record_reply(edit self, purchase: Purchase, given: Amendment) -> i128 {
  claim succeeds == (old self).has_room_for(purchase, given)
  claim if succeeds {
    result == @ledger.told_count(purchase) and @has_amended(old self, purchase, given)
  }

  told = @ledger.told_counts().get(purchase) else 0
  reply = @reply_about(purchase).amended(given)
  if not reply.fits(told) { fail Refusal.too_few_told(purchase, reply, told) }
  @replies[purchase] = reply
  told
}

pub fn Recall.reply_about(self, purchase: Purchase) -> Reply {
  @replies.get(purchase) else Reply {}
}

// All that was `from`'s in `earlier` is now `to`'s, and nothing else has changed.
pub spec fn Recall.has_renamed(self, earlier: Recall, from: Name, to: Name) -> Bool {
  @ledger.has_moved(earlier.ledger, from, to)
    and identical(self, Recall { ..earlier, ledger: @ledger, replies: @replies, renames: @renames })
    and @renames.last() is some(latest)
    and (latest.from, latest.to) == (from, to)
    and identical(@renames[..@renames.size - 1], earlier.renames[..])
    and every purchase: Purchase {
      now = if purchase.customer == from { Purchase { ..purchase, customer: to } } else { purchase }
      if purchase.customer != to {
        @ledger.told_count(now) == earlier.ledger.told_count(purchase)
          and @reply_about(now) == earlier.reply_about(purchase)
      }
    }
}

// Returns how many of the customer's units are told, over all lots.
pub fn Recall.rename(edit self, from: Name, to: Name) -> i128 {
  claim succeeds
    == ((old @ledger).has_any_notice_for(from) and not (old @ledger).has_any_notice_for(to))
  claim if succeeds {
    @has_renamed(old self, from, to) and result == @ledger.told_to(to)
  }

  claim if (old @ledger).counts_units_once() { @ledger.counts_units_once() }

  customers = @ledger.customers_with_any_notice()
  if not customers.has(from) { fail Refusal.unknown_customer(from) }
  if customers.has(to) { fail Refusal.name_taken(to) }

  rename = Rename { from, to }
  @ledger.rename(rename)
  @replies = renamed_replies(@replies, rename)
  @renames.push(rename)
  @ledger.told_total(to)
}

fn renamed_replies(saved: Map<Purchase, Reply>, rename: Rename) -> Map<Purchase, Reply> {
  claim every purchase: Purchase { result.get(purchase) == saved.get(purchase.renamed(rename)) }

  var moved = Map<Purchase, Reply>()
  for purchase, reply in saved {
    invariant every other: Purchase {
      former = other.renamed(rename)
      moved.get(other) == if _rest.has(former) { none } else { saved.get(former) }
    }

    moved[purchase.renamed(rename)] = reply
  }

  moved
}

// Each reply is as it was, except that its returning count is 0 if a release notice has been
// confirmed since for that customer and lot.
pub spec fn Recall.keeps_replies(self, earlier: Recall) -> Bool {
  opaque
  every delivery: Delivery {
    @ledger.release_count(delivery) >= earlier.ledger.release_count(delivery)
  }
    and every purchase: Purchase {
      saved = earlier.reply_about(purchase)
      is_released = any delivery: Delivery {
        delivery.is_of(purchase)
          and @ledger.release_count(delivery) > earlier.ledger.release_count(delivery)
      }

      @reply_about(purchase) == if is_released { Reply { ..saved, returning: 0 } } else { saved }
    }
}

// A customer who is told of a release may sell the units that they meant to send back.
pub fn Recall.settle(edit self, message: Message, outcome: Outcome) {
  claim @continues(old self)

  @ledger.settle(message, outcome)
  if outcome == :delivered and message.news == :released and message.subject is :delivery(units) {
    if edit @replies.get(units.purchase()) is some(reply) { reply.returning = 0 }
  }
}
