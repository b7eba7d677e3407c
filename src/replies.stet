// What customers say has become of their units.
import json { Json }
import system
import ./messages { Delivery, Purchase }
import ./recall { Recall }
import ./records { Quantity }
import ./renames { Rename }

// Each count is a total so far. `returning` includes the units that have already been sent back.
pub data Reply { returning: Quantity = 0, destroyed: Quantity = 0, used: Quantity = 0 }

pub Reply is Json

// The counts that one `reply` command gives.
pub data Amendment { returning: Quantity?, destroyed: Quantity?, used: Quantity? }

fn Reply.amended(self, given: Amendment) -> Reply {
  Reply {
    returning: given.returning else @returning,
    destroyed: given.destroyed else @destroyed,
    used: given.used else @used,
  }
}

fn Reply.fits(self, told: i128) -> Bool {
  told > 0 and i128(@returning) + i128(@destroyed) + i128(@used) <= told
}

pub fn Reply.describe(self) -> Text {
  "{@returning} returning, {@destroyed} destroyed, {@used} used"
}

pub data TooFewTold { purchase: Purchase, reply: Reply, told: i128 }

pub TooFewTold is Shown {
  fn text(self) -> LogLine {
    system.unquoted_line(
      "{@purchase.customer}, lot {@purchase.lot}: can't record {@reply.describe()}, of {@told} told"
    )
  }
}

pub spec fn has_room_for(recall: Recall, purchase: Purchase, given: Amendment) -> Bool {
  saved = recall.reply_about(purchase)
  counted = (given.returning else saved.returning)
    + (given.destroyed else saved.destroyed)
    + (given.used else saved.used)
  recall.ledger.told_count(purchase) >= max(counted, 1)
}

// The given counts have replaced those that `earlier` had, and nothing else has changed.
pub spec fn has_amended(
  recall: Recall,
  earlier: Recall,
  purchase: Purchase,
  given: Amendment,
) -> Bool {
  (reply, saved) = (recall.reply_about(purchase), earlier.reply_about(purchase))
  reply.returning == (given.returning else saved.returning)
    and reply.destroyed == (given.destroyed else saved.destroyed)
    and reply.used == (given.used else saved.used)
    and identical(recall, Recall { ..earlier, replies: recall.replies })
    and every other: Purchase {
      other == purchase or recall.reply_about(other) == earlier.reply_about(other)
    }
}

// Returns how many of the purchase's units are told.
pub fn record(edit recall: Recall, purchase: Purchase, given: Amendment) -> i128 {
  claim succeeds == has_room_for(old recall, purchase, given)
  claim if succeeds {
    result == recall.ledger.told_count(purchase)
      and has_amended(recall, old recall, purchase, given)
  }

  told = recall.ledger.told_counts().get(purchase) else 0
  reply = recall.reply_about(purchase).amended(given)
  if not reply.fits(told) { fail TooFewTold { purchase, reply, told } }
  recall.replies[purchase] = reply
  told
}

pub fn renamed(saved: Map<Purchase, Reply>, rename: Rename) -> Map<Purchase, Reply> {
  claim every purchase: Purchase { result.get(purchase) == saved.get(purchase.renamed(rename)) }

  var moved = Map<Purchase, Reply>()
  for purchase, reply in saved {
    invariant every other: Purchase {
      former = other.renamed(rename)
      moved.get(other) == if _rest.has(former) { none } else { saved.get(former) }
    }

    moved[purchase.renamed(rename)] = reply
  }

  moved
}

// A customer who is told of a release may sell the units that they meant to send back.
pub fn note_release(edit saved: Map<Purchase, Reply>, purchase: Purchase) {
  if edit saved.get(purchase) is some(reply) { reply.returning = 0 }
}

// Each reply is as it was, except that its returning count is 0 if a release notice has been
// confirmed since for that customer and lot.
pub spec fn are_kept(recall: Recall, earlier: Recall) -> Bool {
  opaque
  every delivery: Delivery {
    recall.ledger.release_count(delivery) >= earlier.ledger.release_count(delivery)
  }
    and every purchase: Purchase {
      saved = earlier.reply_about(purchase)
      is_released = any delivery: Delivery {
        delivery.is_of(purchase)
          and recall.ledger.release_count(delivery) > earlier.ledger.release_count(delivery)
      }

      recall.reply_about(purchase)
        == if is_released { Reply { ..saved, returning: 0 } } else { saved }
    }
}
