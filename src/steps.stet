// A step is one lot going into another. A recall remembers the steps that the records have had,
// since an export that lost some rows would otherwise release stock that a suspect lot leads to.
import ./records { Name, Records }
import ./tracing { Affected }

pub data Step { source: Name, target: Name }

fn Step.is_in(self, records: Records) -> Bool {
  records.lots.get(@source) is some(lot) and lot.went_into.has(@target)
}

// The refusal of records that have lost these steps. Print `losses`, and then its own text.
pub data Lost { steps: List<Step> }

pub fn Lost.losses(self) -> List<LogLine> { @steps.map(step => loss_of(step)) }

fn loss_of(step: Step) -> LogLine {
  "the records no longer say that lot {step.source} went into {step.target}"
}

pub Lost is Shown {
  fn text(self) -> LogLine {
    "restore the records, or add --accept-corrections to your update to accept every loss above"
  }
}

pub spec fn none_is_lost(known: [Step], records: Records, affected: Affected) -> Bool {
  every step in known {
    if affected.has(step.source) { tracing.went_into(records, step.source, step.target) }
  }
}

pub fn check_none_is_lost(known: [Step], records: Records, affected: Affected) {
  claim succeeds == none_is_lost(known, records, affected)

  // The refusal has every loss that accepting the corrections would accept.
  claim if fails Lost { steps: named } {
    every step: Step {
      named.has(step)
        == (known.has(step)
          and affected.has(step.source)
          and not tracing.went_into(records, step.source, step.target))
    }
  }

  lost = known.filter(step => affected.has(step.source) and not step.is_in(records))
  if not lost.is_empty() { fail Lost { steps: lost } }
}

// Steps from unaffected lots are remembered too, since any lot may be the next suspect.
pub fn remember(edit known: List<Step>, records: Records, affected: Affected) {
  claim are_remembered(known, old known, records, affected)

  known.retain(step => not step.is_in(records) and not affected.has(step.source))
  spec lost = known
  for source, lot in records.lots {
    invariant every step: Step {
      known.has(step) == (lost.has(step) or (not _rest.has(step.source) and step.is_in(records)))
    }

    spec earlier = known
    targets = lot.went_into
    for target in targets {
      invariant every step: Step {
        known.has(step)
          == (earlier.has(step)
            or (step.source == source and targets.has(step.target) and not _rest.has(step.target)))
      }

      known.push(Step { source, target })
    }
  }
}

// `known` has each step in the records, and each that they have lost without the user being asked.
pub spec fn are_remembered(
  known: [Step],
  earlier: [Step],
  records: Records,
  affected: Affected,
) -> Bool {
  every step: Step {
    known.has(step)
      == (tracing.went_into(records, step.source, step.target)
        or (earlier.has(step) and not affected.has(step.source)))
  }
}

// Take any chain of known steps from a suspect lot. However the records have changed since those
// were read, either they're refused or the lot at its end is affected.
pub proof fn lost_rows_free_nothing(
  known: [Step],
  records: Records,
  affected: Affected,
  chain: [Name],
) {
  // This is what `affected_lots` and `check_none_is_lost` claim.
  require every lot, _ in affected { tracing.is_followed(records, affected, lot) }
  require none_is_lost(known, records, affected)

  require chain.size > 0 and affected.has(chain[0])
  require every at in 1..chain.size { known.has(Step { source: chain[at - 1], target: chain[at] }) }

  claim affected.has(chain[chain.size - 1])

  if chain.size > 1 {
    lost_rows_free_nothing(known, records, affected, chain[..chain.size - 1])
  }
}
