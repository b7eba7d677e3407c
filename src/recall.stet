// A recall: all that's saved from one run to the next.
import json { Json }
import ./ledger { Ledger }
import ./records { Name }

pub type Reason = Text where not it.is_blank(), "can't be blank"

// `ever_suspected` tells a command that's run again from one with a mistyped lot.
pub data Recall {
  id: Name,
  reason: Reason,
  suspects: Set<Name>,
  ever_suspected: Set<Name>,
  ledger: Ledger,
}

pub Recall is Json { is_saved = true }

pub fn Recall.new(id: Name, reason: Reason) -> Recall {
  Recall { id, reason, suspects: Set(), ever_suspected: Set(), ledger: Ledger() }
}

pub type Refusal = suspected_and_cleared(Name) | never_suspected(Name)

pub Refusal is Shown {
  fn text(self) -> LogLine {
    match self {
      :suspected_and_cleared(lot) => "lot {lot} can't be both suspected and cleared"
      :never_suspected(lot) => "lot {lot} can't be cleared, since it was never a suspect lot"
    }
  }
}

// Making the same change twice is the same as making it once.
pub fn Recall.change_suspects(edit self, suspected: [Name], cleared: [Name]) {
  // A lot stops being suspect only when it's cleared by name.
  claim if succeeds {
    every lot: Name {
      @suspects.has(lot)
        == (suspected.has(lot) or ((old @suspects).has(lot) and not cleared.has(lot)))
    }
  }

  for lot in cleared {
    if suspected.has(lot) { fail Refusal.suspected_and_cleared(lot) }
    if not @ever_suspected.has(lot) { fail Refusal.never_suspected(lot) }
  }

  @suspects = @suspects.difference(Set.of(cleared)).union(Set.of(suspected))
  @ever_suspected.extend(suspected)
}
