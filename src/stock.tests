const sound = `{"id":"S1","customer":"Acme","quantity":80}`

fn answer_with(
  shipments: Str,
  others: Str = `"on_hand":1,"scrapped":2,"held_by":["R-1"]`,
) -> List<u8> {
  "\{\"shipments\":{shipments},{others}\}".bytes.replace("%", [u8(0xe9)])
}

test "an entry that's set aside says what's wrong with it" {
  twice = sound.replace("S1", "S2")
  stock = parse(
    answer_with("[null,{twice},{sound},{twice.replace("80", "0")},{sound.replace("S1", "%")}]")
  )
  expect stock == Stock {
    on_hand: 1,
    scrapped: 2,
    held_by: ["R-1"],
    shipments: [Shipment { id: "S1", customer: "Acme", quantity: 80 }],
    set_aside: [
      SetAside { place: 1, reason: "is null" },
      SetAside { place: 2, reason: "another entry has its id, S2" },
      SetAside { place: 4, reason: `"quantity": must be at least 1` },
      SetAside { place: 5, reason: "must be JSON in UTF-8" },
    ],
  }
}

test "an answer that's wrong outside its entries is refused whole" {
  others = each(
    `"on_hand":-1,"scrapped":2,"held_by":[]`,
    `"on_hand":NaN,"scrapped":2,"held_by":[]`,
    `"on_hand":1,"held_by":[]`,
    `"on_hand":1,"scrapped":2,"held_by":["R-1 "]`,
    `"on_hand":1,"scrapped":2,"held_by":[],"note":"%"`,
    `"on_hand":1,"scrapped":2,"held_by":[],"shipments":[]`,
    `"on_hand":1,"scrapped":2,"held_by":[],`,
    `"on_hand":1,"scrapped":2,"held_by":[]}{"a":1`,
  )
  expect parse(answer_with(each("[{sound}]", "[{sound},null]"), others)) fails json.Error { .. }
}

test "so is one whose entries can't be told apart" {
  list = each(
    "null",
    "S",
    "[S,]",
    "[,S]",
    "[S S]",
    "[null S]",
    "[\u{feff}S]",
    "[S,[]",
    "[S]]",
    `[S,{"id":"T"2"}]`,
  )
  expect parse(answer_with(list.replace("S", sound))) fails json.Error { .. }
}

test "so is one that's cut short at any byte" {
  whole = answer_with("[{sound},null]")
  for size in 0..whole.size { expect parse(whole[..size]) fails json.Error { .. } }
}

test "an answer's own field called set_aside is ignored like any other" {
  others = `"on_hand":1,"scrapped":2,"held_by":["R-1"],"set_aside":7`
  list = each("[{sound}]", "[{sound},null]")
  expect parse(answer_with(list, others)) == parse(answer_with(list))
}
