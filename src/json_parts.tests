test "valid JSON is cut just where std/json cuts it" (
  samples: List<json.Sample>,
  neighbor: json.Sample,
  is_pretty: Bool,
) {
  items = samples.map(sample => sample.tree().json())
  other = neighbor.tree().json()
  compact = "\{\"a\":{other},\"list\":[{items.join(",")}],\"z\":\{\"list\":[{other}]\}\}"
  object = if is_pretty { "\u{feff}{json.pretty(compact)}\n" } else { copy compact }

  (rest, found) = lift_list(object, "list") else panic("valid JSON can be cut")
  expect found.map(item => json.normalize(item)) == items.map(item => json.normalize(item))
  expect json.normalize(rest)
    == json.normalize("\{\"a\":{other},\"list\":[],\"z\":\{\"list\":[{other}]\}\}")
}

test "a name may be spelled with escapes" {
  expect texts_named(`{"\u0069d":"S\u0031","id":7,"a:id":"x","id":"S2"}`, "id") == ["S1", "S2"]
}
