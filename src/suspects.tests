test "a change of suspects can be repeated" {
  var recall = Recall("R-1", "nonce", "Cracks")
  change(edit recall, ["A", "B"], [])
  for _ in 0..2 {
    change(edit recall, ["C"], ["A"])
    expect recall.suspects.keys() == ["B", "C"]
  }
}

test "a contradictory or mistyped change is refused" {
  var recall = Recall("R-1", "nonce", "Cracks")
  change(edit recall, ["A"], [])
  expect change(edit recall, ["A"], ["A"]) fails :suspected_and_cleared("A")
  expect change(edit recall, ["B"], ["A", "a"]) fails :never_suspected("a")
  expect recall.suspects.keys() == ["A"]
}
