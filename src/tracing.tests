type LotNumber = Int where 0 <= it < 7

fn name_of(number: Int) -> Name { "L{number}" }

// The model walks backward from one lot, and remembers nothing.
fn comes_from_suspect(lot: Int, steps: [(Int, Int)], suspects: [LotNumber]) -> Bool {
  suspects.any(suspect => suspect == lot)
    or steps.any(
      ((source, target)) => target == lot and comes_from_suspect(source, steps, suspects)
    )
}

test "matches a search backward from each lot" (
  pairs: List<(LotNumber, LotNumber)>,
  suspects: List<LotNumber>,
) {
  var made = Records { lots: Map() }, steps = List<(Int, Int)>()
  for number in 0..7 {
    made.lots[name_of(number)] = records.Lot { product: "Part", made: 1 }
  }

  for (a, b) in pairs {
    if a == b { continue }
    steps.push_unique((min(a, b), max(a, b)))
    made.lots[name_of(min(a, b))].went_into.add(name_of(max(a, b)))
  }

  affected = affected_lots(made, Set.of(suspects.map(number => name_of(number))))
  for number in 0..7 {
    expect affected.has(name_of(number)) == comes_from_suspect(number, steps, suspects)
  }
}
