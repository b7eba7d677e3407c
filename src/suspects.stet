// Changes to the lots that the investigators suspect.
import ./recall { Recall }
import ./records { Name }

pub type Refusal = suspected_and_cleared(Name) | never_suspected(Name)

pub Refusal is Shown {
  fn text(self) -> LogLine {
    match self {
      :suspected_and_cleared(lot) => "lot {lot} can't be both suspected and cleared"
      :never_suspected(lot) => "lot {lot} can't be cleared, since it was never a suspect lot"
    }
  }
}

// Making the same change twice is the same as making it once.
pub fn change(edit recall: Recall, suspected: [Name], cleared: [Name]) {
  // A lot stops being suspect only when it's cleared by name.
  claim if succeeds {
    every lot: Name {
      recall.suspects.has(lot)
        == (suspected.has(lot) or ((old recall.suspects).has(lot) and not cleared.has(lot)))
    }
  }

  for lot in cleared {
    if suspected.has(lot) { fail Refusal.suspected_and_cleared(lot) }
    if not recall.ever_suspected.has(lot) { fail Refusal.never_suspected(lot) }
  }

  recall.suspects = recall.suspects.difference(Set.of(cleared)).union(Set.of(suspected))
  recall.ever_suspected.extend(suspected)
}
