test "a change of suspects can be repeated" {
  var recall = Recall("R-1", "nonce", "Cracks")
  recall.change_suspects(["A", "B"], [])
  for _ in 0..2 {
    recall.change_suspects(["C"], ["A"])
    expect recall.suspects.keys() == ["B", "C"]
  }
}

test "a contradictory or mistyped change is refused" {
  var recall = Recall("R-1", "nonce", "Cracks")
  recall.change_suspects(["A"], [])
  expect recall.change_suspects(["A"], ["A"]) fails :suspected_and_cleared("A")
  expect recall.change_suspects(["B"], ["A", "a"]) fails :never_suspected("a")
  expect recall.suspects.keys() == ["A"]
}
