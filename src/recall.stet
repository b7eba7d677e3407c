// A recall: all that's saved from one run to the next.
import json { Json }
import ./ledger { Ledger }
import ./records { Name, Records }
import ./tracing { Affected }

pub type Reason = Text where not it.is_blank(), "can't be blank"

pub data Link { source: Name, target: Name }

// `ever_suspected` tells a command that's run again from one with a mistyped lot. `traced_links`
// has each step in the records that the last update followed.
pub data Recall {
  id: Name,
  reason: Reason,
  suspects: Set<Name>,
  ever_suspected: Set<Name>,
  traced_links: List<Link>,
  ledger: Ledger,
}

pub Recall is Json { is_saved = true }

pub fn Recall.new(id: Name, reason: Reason) -> Recall {
  Recall { id, reason, suspects: Set(), ever_suspected: Set(), traced_links: [], ledger: Ledger() }
}

pub type Refusal = suspected_and_cleared(Name) | never_suspected(Name) | link_lost(Link)

pub Refusal is Shown {
  fn text(self) -> LogLine {
    match self {
      :suspected_and_cleared(lot) => "lot {lot} can't be both suspected and cleared"
      :never_suspected(lot) => "lot {lot} can't be cleared, since it was never a suspect lot"
      :link_lost(link) => "the records no longer say that lot {link.source} went into {link.target}. Restore them, or run `recall update` with --accept-corrections"
    }
  }
}

// Making the same change twice is the same as making it once.
pub fn Recall.change_suspects(edit self, suspected: [Name], cleared: [Name]) {
  // A lot stops being suspect only when it's cleared by name.
  claim if succeeds {
    every lot: Name {
      @suspects.has(lot)
        == (suspected.has(lot) or ((old @suspects).has(lot) and not cleared.has(lot)))
    }
  }

  for lot in cleared {
    if suspected.has(lot) { fail Refusal.suspected_and_cleared(lot) }
    if not @ever_suspected.has(lot) { fail Refusal.never_suspected(lot) }
  }

  @suspects = @suspects.difference(Set.of(cleared)).union(Set.of(suspected))
  @ever_suspected.extend(suspected)
}

// An export that lost some rows would otherwise release stock that a suspect lot still leads to.
pub fn Recall.check_no_link_lost(self, records: Records, affected: Affected) {
  claim succeeds == every link in @traced_links {
    if affected.has(link.source) { tracing.went_into(records, link.source, link.target) }
  }

  for link in @traced_links {
    if affected.has(link.source) and not records.lots[link.source].went_into.has(link.target) {
      fail Refusal.link_lost(link)
    }
  }
}

pub fn Recall.remember_links(edit self, records: Records, affected: Affected) {
  @traced_links.clear()
  for source, _ in affected {
    for target in records.lots[source].went_into { @traced_links.push(Link { source, target }) }
  }
}
