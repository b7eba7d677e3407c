// A recall: all that's saved from one run to the next.
import json { Json }
import ./ledger { Ledger }
import ./records { Name, Records }
import ./tracing { Affected }

pub type Reason = Text where not it.is_blank(), "can't be blank"

pub data Link { source: Name, target: Name }

// `ever_suspected` tells a command that's run again from one with a mistyped lot. `traced_links`
// has each step in the records that the last update followed.
pub data Recall {
  id: Name,
  reason: Reason,
  suspects: Set<Name>,
  ever_suspected: Set<Name>,
  traced_links: List<Link>,
  ledger: Ledger,
}

pub Recall is Json { is_saved = true }

pub fn Recall.new(id: Name, reason: Reason) -> Recall {
  Recall { id, reason, suspects: Set(), ever_suspected: Set(), traced_links: [], ledger: Ledger() }
}

pub type Refusal = suspected_and_cleared(Name) | never_suspected(Name) | link_lost(Link)

pub Refusal is Shown {
  fn text(self) -> LogLine {
    match self {
      :suspected_and_cleared(lot) => "lot {lot} can't be both suspected and cleared"
      :never_suspected(lot) => "lot {lot} can't be cleared, since it was never a suspect lot"
      :link_lost(link) => "the records no longer say that lot {link.source} went into {link.target}. Restore them, or run `recall update` with --accept-corrections"
    }
  }
}

// Making the same change twice is the same as making it once.
pub fn Recall.change_suspects(edit self, suspected: [Name], cleared: [Name]) {
  // A lot stops being suspect only when it's cleared by name.
  claim if succeeds {
    every lot: Name {
      @suspects.has(lot)
        == (suspected.has(lot) or ((old @suspects).has(lot) and not cleared.has(lot)))
    }
  }

  for lot in cleared {
    if suspected.has(lot) { fail Refusal.suspected_and_cleared(lot) }
    if not @ever_suspected.has(lot) { fail Refusal.never_suspected(lot) }
  }

  @suspects = @suspects.difference(Set.of(cleared)).union(Set.of(suspected))
  @ever_suspected.extend(suspected)
}

pub spec fn Recall.has_lost_no_link(self, records: Records, affected: Affected) -> Bool {
  every link in @traced_links {
    if affected.has(link.source) { tracing.went_into(records, link.source, link.target) }
  }
}

// An export that lost some rows would otherwise release stock that a suspect lot still leads to.
pub fn Recall.check_no_link_lost(self, records: Records, affected: Affected) {
  claim succeeds == @has_lost_no_link(records, affected)

  for link in @traced_links {
    if affected.has(link.source) and not records.lots[link.source].went_into.has(link.target) {
      fail Refusal.link_lost(link)
    }
  }
}

pub fn Recall.remember_links(edit self, records: Records, affected: Affected) {
  claim are_links_of(@traced_links, records, affected)
  claim identical(self, Recall { ..old self, traced_links: @traced_links })

  @traced_links.clear()
  for source, _ in affected {
    invariant every link: Link {
      @traced_links.has(link)
        == (affected.has(link.source)
          and not _rest.has(link.source)
          and tracing.went_into(records, link.source, link.target))
    }

    spec earlier = @traced_links
    targets = records.lots[source].went_into
    for target in targets {
      invariant every link: Link {
        @traced_links.has(link)
          == (earlier.has(link)
            or (link.source == source and targets.has(link.target) and not _rest.has(link.target)))
      }

      @traced_links.push(Link { source, target })
    }
  }
}

// It knows each step in the records, and each one that they have lost without the user being asked.
pub spec fn Recall.knows_links(
  self,
  earlier: Recall,
  records: Records,
  affected: Affected,
) -> Bool {
  every link: Link {
    @traced_links.has(link)
      == (tracing.went_into(records, link.source, link.target)
        or (earlier.traced_links.has(link) and not affected.has(link.source)))
  }
}

// `links` has every step in the records that starts at an affected lot, and no other.
pub spec fn are_links_of(links: [Link], records: Records, affected: Affected) -> Bool {
  every link: Link {
    links.has(link)
      == (affected.has(link.source) and tracing.went_into(records, link.source, link.target))
  }
}

// Take any chain of lots that the last update traced, from a lot that's still suspect. However the
// records have changed since, either they're refused or the lot at its end is still affected.
pub proof fn lost_rows_free_nothing(
  recall: Recall,
  old_records: Records,
  old_affected: Affected,
  records: Records,
  affected: Affected,
  chain: [Name],
) {
  // This is what `affected_lots`, `remember_links` and `check_no_link_lost` claim.
  require every lot, _ in old_affected { tracing.is_followed(old_records, old_affected, lot) }
  require every lot, _ in affected { tracing.is_followed(records, affected, lot) }
  require are_links_of(recall.traced_links, old_records, old_affected)
  require recall.has_lost_no_link(records, affected)

  require chain.size > 0 and old_affected.has(chain[0]) and affected.has(chain[0])
  require every at in 1..chain.size { tracing.went_into(old_records, chain[at - 1], chain[at]) }
  claim old_affected.has(chain[chain.size - 1]) and affected.has(chain[chain.size - 1])

  if chain.size > 1 {
    last = chain.size - 1
    lost_rows_free_nothing(recall, old_records, old_affected, records, affected, chain[..last])
    prove recall.traced_links.has(Link { source: chain[last - 1], target: chain[last] })
  }
}
