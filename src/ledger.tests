fn affecting(lots: [Name]) -> Affected {
  Map.of(lots, lot => (lot, tracing.Origin { through: none, steps: 0 }))
}

const holds = Stage { audience: :warehouse, news: :recalled }
const releases = Stage { audience: :warehouse, news: :released }
const recall_notices = Stage { audience: :customers, news: :recalled }

fn about_a(number: Int, news: News) -> Message { Message { subject: :stock("A"), number, news } }

fn ledger_with_open_hold() -> Ledger {
  var ledger = Ledger()
  ledger.watch_lots(affecting(["A", "B"]))
  expect ledger.open_changes(recall_notices, affecting(["A"])).is_empty()
  expect ledger.open_changes(holds, affecting(["A"])) == [about_a(0, :recalled)]
  ledger
}

test "news that was delivered isn't sent again, but a change is" {
  var ledger = ledger_with_open_hold()
  ledger.settle(about_a(0, :recalled), :delivered)
  ledger.watch_lots(affecting(["A"]))
  expect ledger.open_changes(holds, affecting(["A"])).is_empty()
  expect ledger.unconfirmed(affecting(["A"])).is_empty()
  expect ledger.open_changes(releases, affecting([])) == [about_a(1, :released)]
}

test "an open message keeps back the next one" {
  var ledger = ledger_with_open_hold()
  expect ledger.open_changes(releases, affecting([])).is_empty()
  expect ledger.open_messages(releases, affecting([])) == [about_a(0, :recalled)]
  expect ledger.unconfirmed(affecting([])) == [Subject.stock("A")]
}

test "a canceled message needs no release, and its number isn't used again" {
  var ledger = ledger_with_open_hold()
  ledger.settle(about_a(0, :recalled), :canceled)
  expect ledger.open_changes(releases, affecting([])).is_empty()
  expect ledger.open_changes(holds, affecting(["A"])) == [about_a(1, :recalled)]
}
