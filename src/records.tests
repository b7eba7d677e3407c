const three_lots = "A,Tubing,10\nB,Catheter,5\nC,Catheter,3\n"

fn parse_rows(lots: Str = three_lots, assembly: Str = "", repacking: Str = "") -> Records {
  header = "from_lot,to_lot,quantity\n"
  parse("lot,product,quantity\n{lots}", "{header}{assembly}", "{header}{repacking}")
}

test "assembly and repacking both pass units on, and repeated draws add up" {
  records = parse_rows(assembly: "A,B,4\nA,B,6\n", repacking: "B,C,3\n")
  expect records.lots["A"].passed_on == 10 and records.lots["A"].went_into.keys() == ["B"]
  expect records.lots["B"].passed_on == 3 and records.lots["B"].went_into.keys() == ["C"]
  expect records.lots["C"] == Lot { product: "Catheter", made: 3 }
}

test "a spreadsheet's export is read, with its columns in any order" {
  transfers = "quantity,to_lot,from_lot\r\n"
  lots = "\u{feff}product,note,lot,quantity\r\n\"Tubing, 2 mm\",x,A,7\r\n"
  expect parse(lots, transfers, transfers).lots["A"] == Lot { product: "Tubing, 2 mm", made: 7 }
}

test "records that contradict each other are refused" {
  expect parse_rows(lots: "A,Tubing,1\nA,Hub,1\n") fails :duplicate_lot("A")
  expect parse_rows(assembly: "A,b,1\n") fails :unknown_lot(:assembly, "b")
  expect parse_rows(repacking: "Z,C,3\n") fails :unknown_lot(:repacking, "Z")
  expect parse_rows(assembly: "A,B,8\n", repacking: "A,C,3\n") fails :overdrawn("A")
  expect parse_rows(repacking: "B,C,{each(2, 4)}\n") fails :repacked_count_differs("C")
  expect parse_rows(assembly: "A,A,1\n") fails :cycle(_)
  expect parse_rows(assembly: "A,B,1\nC,A,1\n", repacking: "B,C,3\n") fails :cycle(_)
}

test "a malformed row is refused" {
  row = each("A,Tubing,0", "A,Tubing,-1", "A,Tubing,1.5", "A ,Tubing,1", ",Tubing,1", "A,Tubing")
  expect parse_rows(lots: row) fails :unreadable(:lots, _)
}

test "a file with no header is refused, even if it has only one row" {
  assembly = each("", "\n", "\u{feff}", "A,B,1\n")
  expect parse(
    "lot,product,quantity\n{three_lots}",
    assembly,
    "from_lot,to_lot,quantity\n",
  ) fails :unreadable(:assembly, _)
}

test "the largest quantities don't overflow" {
  most = Int.max_value()
  lots = "A,P,{most}\nB,P,{most}\nC,P,{most}\n"
  expect parse_rows(lots, assembly: "A,B,{most}\nA,C,{most}\n") fails :overdrawn("A")
  expect parse_rows(lots, repacking: "A,C,{most}\nB,C,{most}\n") fails :repacked_count_differs("C")
}

type LotNumber = Int where 0 <= it < 5
type Units = Int where 1 <= it <= 9
data Move { from: LotNumber, to: LotNumber, units: Units, is_repacking: Bool }

// These need quotes in a CSV file, or differ only slightly.
const awkward_names: List<Text> = ["A", "a", "A,1", `A "1"`, "#Ä 1"]

fn cell(lot: LotNumber) -> Text { `"` + awkward_names[lot].replace(`"`, `""`) + `"` }

test "valid files are accepted, with every row's step and quantity" (
  drawn: List<Move>,
  is_crlf: Bool,
  ends_in_a_break: Bool,
) {
  // Moves only go forward, so there's no circle.
  moves = drawn.filter(move => move.from < move.to)
  var lots: List<Text> = ["lot,product,quantity"], expected = Map<Name, Lot>()
  var assembly: List<Text> = ["from_lot,to_lot,quantity"], repacking = copy assembly
  for number in 0..5 {
    outgoing = moves.filter(move => move.from == number)
    passed_on = outgoing.sum(move => move.units)
    repacked = moves.filter(move => move.to == number and move.is_repacking).sum(move => move.units)
    made = if repacked > 0 { repacked } else { max(passed_on + number, 1) }
    lots.push("{cell(number)},P{number},{made}")
    if passed_on > made { continue }
    expected[awkward_names[number]] = Lot {
      product: "P{number}",
      made,
      passed_on,
      went_into: Set.of(outgoing.map(move => Name(awkward_names[move.to]))),
    }
  }

  for move in moves {
    row = "{cell(move.from)},{cell(move.to)},{move.units}"
    if move.is_repacking { repacking.push(row) } else { assembly.push(row) }
  }

  line_break = if is_crlf { "\r\n" } else { "\n" }
  texts = [lots, assembly, repacking].map(rows => {
    rows.join(line_break) + if ends_in_a_break { line_break } else { "" }
  })

  if expected.size == 5 {
    expect parse(texts[0], texts[1], texts[2]).lots == expected
  } else {
    expect parse(texts[0], texts[1], texts[2]) fails :overdrawn(_)
  }
}

// What somebody might type in a column of notes. `is_sound` means that it's one cell on one line.
table Note      | typed: Str      | is_sound: Bool {
  empty         | ""              | true
  plain         | "night shift"   | true
  with_comma    | `"rush, night"` | true
  with_quote    | `"cut to 12"""` | true
  quoted_ditto  | `""""`          | true
  ditto         | `"`             | false
  opening_quote | `"came damp`    | false
  closing_quote | `cut to 12"`    | false
  with_lf       | "\"a\nb\""      | false
  with_crlf     | "\"a\r\nb\""    | false
  with_cr       | "\"a\rb\""      | false
}

type Column = Int where 0 <= it <= 3
data NotedLine { note: Note, follows_a_blank: Bool }

// Each file is valid without any of its later rows, so only the result can show that one was lost.
table plain_lines(file: RecordFile) -> [Str; 4] {
  :lots      => ["lot,product,quantity", "X,Hub,1", "Y,Hub,1", "Z,Hub,1"]
  :assembly  => ["from_lot,to_lot,quantity", "A,B,1", "A,C,1", "A,D,1"]
  :repacking => ["from_lot,to_lot,quantity", "A,B,1", "A,C,1", "A,D,1"]
}

fn parse_one(file: RecordFile, text: Str) -> Records {
  lots = "lot,product,quantity\nA,Tubing,9\nB,Catheter,1\nC,Catheter,1\nD,Catheter,1\n"
  no_transfers = "from_lot,to_lot,quantity\n"
  match file {
    :lots => parse(text, no_transfers, no_transfers)
    :assembly => parse(lots, text, no_transfers)
    :repacking => parse(lots, no_transfers, text)
  }
}

test "whatever is in a column of notes, every line counts or the first bad one is named" (
  file: RecordFile,
  column: Column,
  lines: [NotedLine; 4],
  is_crlf: Bool,
  ends_in_a_break: Bool,
) {
  var written = List<Text>(), first_bad_line: Int? = none
  for at, line in lines {
    if line.follows_a_blank { written.push("") }
    var cells: List<Text> = plain_lines(file)[at].split(',').map(plain => "{plain}")
    cells.insert(column, line.note.typed)
    written.push(cells.join(","))
    if not line.note.is_sound and first_bad_line is none { first_bad_line = written.size }
  }

  if ends_in_a_break { written.push("") }
  text = written.join(if is_crlf { "\r\n" } else { "\n" })
  if first_bad_line is some(number) {
    refusal = "accepted {parse_one(file, text).lots.size} lots" catch e { "{e}" }
    expect refusal.starts_with("{file.name}.csv: ") and refusal.contains("on line {number}")
  } else {
    expect parse_one(file, text) == parse_one(file, plain_lines(file).join("\n"))
  }
}
