// A recall: all that's saved from one run to the next.
import json { Json }
import ./ledger { Ledger }
import ./messages { Message, Outcome, Purchase }
import ./products
import ./records { Name }
import ./renames { Rename }
import ./replies { Reply }
import ./steps { Step }
import ./urls { Urls }

pub type Reason = Text where not it.is_blank(), "can't be blank"

// `ever_suspected` tells a command that's run again from one with a mistyped lot. `known_steps`
// has each step that an update has read in the records, unless its loss has been accepted.
//
// `nonce` is random, and sets this recall's message ids apart from those of any earlier one with
// the same `id`. A recall that an older version opened has none, and must never be given one.
//
// `urls` has the servers that the ledger is about. It's none until an update has saved them.
pub data Recall {
  id: Name,
  nonce: Name? = none,
  reason: Reason,
  suspects: Set<Name>,
  ever_suspected: Set<Name>,
  known_steps: List<Step>,
  ledger: Ledger,
  replies: Map<Purchase, Reply> = Map(),
  renames: List<Rename> = [],  // The oldest is first.
  urls: Urls? = none,
  corrected_products: products.Corrections = Map(),
}

pub Recall is Json {
  is_saved = true
  omits_defaults = true  // So older versions can read it until it has one of those fields.
  known_steps as "traced_links"
}

pub fn Recall.new(id: Name, nonce: Name, reason: Reason) -> Recall {
  Recall {
    id,
    nonce,
    reason,
    suspects: Set(),
    ever_suspected: Set(),
    known_steps: [],
    ledger: Ledger(),
  }
}

pub spec fn Recall.is_same_recall(self, other: Recall) -> Bool {
  @id == other.id and @nonce == other.nonce
}

// It differs from `earlier` only in what sending messages may change.
pub spec fn Recall.continues(self, earlier: Recall) -> Bool {
  opaque
  identical(self, Recall { ..earlier, ledger: @ledger, replies: @replies })
    and @ledger.continues(earlier.ledger)
    and replies.are_kept(self, earlier)
}

pub proof fn continuing_is_transitive(first: Recall) {
  claim every second: Recall {
    every third: Recall {
      if second.continues(first) and third.continues(second) { third.continues(first) }
    }
  }
}

pub fn Recall.reply_about(self, purchase: Purchase) -> Reply {
  @replies.get(purchase) else Reply {}
}

pub fn Recall.settle(edit self, message: Message, outcome: Outcome) {
  claim @continues(old self)

  @ledger.settle(message, outcome)
  if outcome == :delivered and message.news == :released and message.subject is :delivery(units) {
    replies.note_release(edit @replies, units.purchase())
  }
}
