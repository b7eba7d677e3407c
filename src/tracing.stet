// Follows the suspect lots forward through the records, to every lot that they went into.
import ./records { Name, Records }

// Why a lot is affected: it's suspect itself, or another affected lot went into it. `steps` counts
// the assemblies and repackings since the suspect lot.
pub data Origin { through: Name?, steps: Int }

pub type Affected = Map<Name, Origin>

pub spec fn went_into(records: Records, source: Name, target: Name) -> Bool {
  records.lots.get(source) is some(lot) and lot.went_into.has(target)
}

// Returns the affected lots, each after the lot that led to it. Each suspect lot has to be in the
// records.
pub fn affected_lots(records: Records, suspects: Set<Name>) -> Affected {
  // No lot is missed.
  claim every lot in suspects { result.has(lot) }
  claim every source, _ in result { is_followed(records, result, source) }

  // No lot is there without cause. The steps count down, so the causes end at a suspect lot.
  claim all_have_cause(records, suspects, result)

  var affected = Affected(), waiting = List<Name>()
  for lot in suspects {
    invariant every other in suspects { _rest.has(other) or affected.has(other) }
    invariant every other, origin in affected {
      suspects.has(other) and origin.through is none and waiting.has(other)
    }

    affected[lot] = Origin { through: none, steps: 0 }
    waiting.push(lot)
  }

  loop {
    invariant every lot in suspects { affected.has(lot) }
    invariant every lot, _ in affected { waiting.has(lot) or is_followed(records, affected, lot) }
    invariant all_have_cause(records, suspects, affected)

    source = waiting.pop() else return affected
    steps = affected[source].steps + 1
    targets = records.lots[source].went_into
    for target in targets {
      invariant every lot in suspects { affected.has(lot) }
      invariant every lot, _ in affected {
        lot == source or waiting.has(lot) or is_followed(records, affected, lot)
      }

      invariant every lot in targets { _rest.has(lot) or affected.has(lot) }
      invariant affected.has(source) and affected[source].steps < steps
      invariant all_have_cause(records, suspects, affected)

      if not affected.has(target) {
        affected[target] = Origin { through: source, steps }
        waiting.push(target)
      }
    }
  }
}

// What `affected_lots` claims is enough to find the end of any chain from a suspect lot.
pub proof fn finds_every_chain(records: Records, affected: Affected, chain: [Name]) {
  require every source, _ in affected { is_followed(records, affected, source) }
  require chain.size > 0 and affected.has(chain[0])
  require every at in 1..chain.size { went_into(records, chain[at - 1], chain[at]) }
  claim affected.has(chain[chain.size - 1])

  if chain.size > 1 {
    finds_every_chain(records, affected, chain[..chain.size - 1])
  }
}

pub spec fn is_followed(records: Records, affected: Affected, source: Name) -> Bool {
  every target: Name {
    if went_into(records, source, target) { affected.has(target) }
  }
}

spec fn all_have_cause(records: Records, suspects: Set<Name>, affected: Affected) -> Bool {
  every lot, origin in affected {
    if origin.through is some(source) {
      went_into(records, source, lot)
        and affected.has(source)
        and affected[source].steps < origin.steps
    } else {
      suspects.has(lot)
    }
  }
}
