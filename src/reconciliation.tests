const lot = Lot { product: "Catheter", made: 100, passed_on: 20 }

fn stock_of(
  on_hand: records.Quantity,
  holder: Name = "R-1",
  returned: records.Quantity = 0,
) -> Stock {
  shipment = stock.Shipment { id: "S1", customer: "Acme", quantity: 30, returned }
  Stock { on_hand, scrapped: 5, held_by: [holder], shipments: [shipment] }
}

fn Tally.summary(self) -> Text {
  "{@affected()} = {@held} held + {@shipped} shipped + {@scrapped} scrapped + {@unaccounted}"
}

test "what the warehouse can't find is unaccounted for" {
  expect tally_of("R-1", lot, stock_of(40)).summary()
    == "80 = 40 held + 30 shipped + 5 scrapped + 5"
}

test "a returned unit is held, and no longer shipped" {
  tally = tally_of("R-1", lot, stock_of(55, returned: 10))
  expect tally.summary() == "80 = 55 held + 20 shipped + 5 scrapped + 0"
}

test "stock that only another recall holds isn't counted as held" {
  tally = tally_of("R-1", lot, stock_of(45, holder: "R-2"))
  expect tally.summary() == "80 = 0 held + 30 shipped + 5 scrapped + 45"
}

test "without the warehouse's answer, every unit is unaccounted for" {
  expect tally_of("R-1", lot, none).summary() == "80 = 0 held + 0 shipped + 0 scrapped + 80"
}

test "units beyond the records are counted, and shown as a surplus" {
  tally = tally_of("R-1", lot, stock_of(52))
  expect tally.summary() == "87 = 52 held + 30 shipped + 5 scrapped + 0" and tally.surplus == 7
}

test "the largest quantities add up" {
  huge = tally_of("R-1", lot, stock_of(Int.max_value()))
  expect total([huge, huge]).held == i128(Int.max_value()) * 2
}

test "units beyond the records are counted even if they aren't held" {
  tally = tally_of("R-1", lot, stock_of(52, holder: "R-2"))
  expect tally.summary() == "87 = 0 held + 30 shipped + 5 scrapped + 52" and tally.surplus == 7
}
