import ./samples { csv_of, example_catalog, header, lines_of }

fn only_line(row: Str) -> Line { lines_of(:adjuster, [row])[0] }

fn refusal(source: Str, known: Catalog = example_catalog()) -> Text {
  _ = read(source, :adjuster, known) catch InvalidRow(e) { return "{e.row}: {e.message}" }

  "accepted"
}

fn refusal_of(rows: [Str]) -> Text { refusal(csv_of(rows)) }

test "a measured line's amount is its quantity times its price, to the nearest cent" {
  expect only_line(`MBR,Paint,"1,000.5",sq ft,$1.01,`).amount == 101051
  expect only_line("Hall,Paint,-40,SF,1.25,").amount == -5000
}

test "a written amount stands if it's within a cent" {
  expect only_line("Hall,Paint,0.5,SF,1.01,0.50").amount == 50
  expect refusal_of(["Hall,Paint,10,SF,1,10.02"])
    == "2: the amount is $10.02, but the quantity and the unit price make $10.00"
}

test "a line with no unit price, or whose unit is LS, is a lump sum" {
  line = only_line(
    each(
      "Roof,Replace roof,,,,900",
      "Roof,Replace roof,24,SQ,,900",
      "Roof,Replace roof,1,LS,900,",
      "Roof,Replace roof,,lump sum,900,900",
      "Roof,Replace roof,2,LS,450,",
      "Roof,Replace roof,1,lot,900,",
      "Roof,Replace roof,1,Lump,900,",
      "Roof,Replace roof,1,Lump-sum,900,",
      "Roof,Replace roof,1,LumpSum,900,",
      "Roof,Replace roof,1,L. Sum,900,",
      "Roof,Replace roof,1,LSUM,900,",
      "Roof,Replace roof,2,lump sums,450,",
      "Roof,Replace roof,2,lots,450,",
    )
  )
  expect line.pricing is :lump_sum and line.amount == 90000
  expect line.contents.parts.all(part => part.measure is none)
}

test "a spreadsheet's export is read, with its own headings, extra columns and empty rows" {
  source =
    "\u{feff}Description,Notes,Room,Qty,Unit,Unit Price\r\n,,,,,\r\nPaint,wet, Hall ,10,SF,2\r\n"
  [line] = read(source, :contractor, example_catalog()) else panic("there's one line")
  expect line.row == 3 and line.room == "Hall" and line.amount == 2000
}

test "columns that are ignored may have the same words" {
  expect refusal("{header},Dep %,Dep $\nDen,Paint,10,SF,2,,5,1\n") == "accepted"
}

test "a column that's read can't be there twice" {
  expect refusal("{header},Description\n") == `1: two columns could be the "item" column`
  expect refusal("\n{header},Amount $\n") == `2: two columns could be the "amount" column`
}

test "a broken row is cited by its row, even below a cell of several lines" {
  expect refusal("{header},Notes\nDen,Paint,10,SF,2,,\"wet\nand peeling\"\nDen,Paint\n")
    == "3: a row has a different number of cells than the header"
}

test "a row that can't be priced is refused" {
  expect refusal_of(["Hall,Paint,10,SF,,"]) == "2: it needs a unit price or an amount"
  expect refusal_of(["Hall,Paint,,SF,1,"]) == "2: a unit price needs a quantity"
  expect refusal_of(["Hall,Paint,10,,1,"]) == "2: a unit price needs a unit"
  expect refusal_of([each("Hall,,10,SF,1,", ",,,,,500")]) == "2: the item is missing"
  expect refusal_of([",Paint,10,SF,1,"]).starts_with("2: the room is missing")
  expect refusal_of(["Hall,Paint,10,SF,-1,"]).starts_with("2: the unit price is negative")
  expect refusal_of(["Hall,Paint,ten,SF,1,"]).starts_with(`2: the quantity "ten" isn't a number`)
  expect refusal_of(["Hall,Paint,9000000000000,SF,9000000000000,"]) == "2: the amount is too large"
}

test "a file that isn't an estimate is refused" {
  expect refusal("") == `1: there's no "room" column`
  expect refusal("room,item,quantity,unit,amount\n") == `1: there's no "unit price" column`
  expect refusal_of(["Hall,Paint"]).starts_with("2: ")
}

test "a percentage is of all the work, wherever it's written, unless it has an amount" {
  lines = lines_of(:adjuster, [
    ",Overhead,10,%,,", "Den,Paint,100,SF,1.05,", ",Tax,7,%,,2", ",Profit,,,,5",
  ])
  expect lines.map(line => line.amount) == [10500, 1050, 200, 500]
  expect subtotal(lines, :adjuster) == 10500 and total(lines) == 12250
}

test "a percentage under General is of all the work" {
  expect lines_of(:adjuster, [
    "Den,Paint,100,SF,1,",
    "{each("General", "Job site")},Tax,7,%,,",
  ])[1].amount == 700
}

test "a percentage that can't be worked out is refused" {
  expect refusal_of([",Tax,,%,,"]) == "2: a percentage goes in the quantity column"
  expect refusal_of(["Den,Paint,,,,9000000000000", ",Tax,9000000000000,%,,"])
    == "3: the amount is too large"
  expect refusal_of(["Den,Paint,10,%,,5"]) == "2: a task or a bundle can't be a percentage"
  expect refusal_of([each("Den,Tax,7,%,,", ",Tax,7,%,500,")])
    == "2: a percentage of anything but all the work needs its amount"
}

test "totals are checked, and aren't counted as work" {
  work = ["Den,Paint,100,SF,1,", "Hall,Paint,50,SF,1,", ",Tax,10,%,,"]
  expect lines_of(:adjuster, work + ["den,Total,,,,100", ",Subtotal,,,,150", ",TOTAL,,,,165"]).size
    == 3
  expect refusal_of(work + [",Total,,,,165.01"])
    == "5: the total is $165.01, but its lines add up to $165.00"
  expect refusal_of(work + ["Hall,Subtotal,,,,150"])
    == "5: the total is $150.00, but its lines add up to $50.00"
  expect refusal_of(work + ["Attic,Total,,,,150"])
    == "5: the total is $150.00, but its lines add up to $0.00"
  expect refusal_of(work + [",Total,,,,"]) == "5: a total needs an amount"
}

test "a room's total may include the markup that's written under the room" {
  den = ["Den,Paint,100,SF,1,", "Den,Tax,7,%,,7"]
  expect refusal_of(den + ["Den,Total,,,,107"]) == "accepted"
  expect refusal_of(den + ["Den,Total,,,,108"])
    == "4: the total is $108.00, but its lines add up to $107.00"
}

table TotalWord | text: Str     | is_before_markup: Bool {
  total         | "total"       | false
  totals        | "totals"      | false
  grand_total   | "grand total" | false
  subtotal      | "subtotal"    | true
  subtotals     | "subtotals"   | true
  sub_total     | "sub total"   | true
  sub_totals    | "sub totals"  | true
}

// Each of these rooms has work in `three_rooms`, and the last is there under an alias.
table Area | text: Str        | dollars: Int {
  den      | "Den"            | 100
  cellar   | "Sub-floor 2"    | 20
  bedroom  | "Master bedroom" | 80
}

const three_rooms: List<Text> = [
  "Den,Paint,100,SF,1,",
  "Sub floor 2,Paint,,,,20",
  ",Tax,10,%,,",
  "MBR,Tarp,2,EA,40,",
]

type Scope = no_room | room(Area) | room_first(Area) | room_last(Area)

table Gap | text: Str {
  space   | " "
  dash    | "-"
  colon   | ": "
  dashes  | " -- "
}

type Position = Int where 0 <= it <= 4
data TotalRow { word: TotalWord, scope: Scope, gap: Gap, is_upper: Bool, position: Position }

fn TotalRow.dollars(self) -> Int {
  match @scope {
    :no_room => if @word.is_before_markup { 200 } else { 220 }
    :room(area) | :room_first(area) | :room_last(area) => area.dollars
  }
}

fn TotalRow.added_to_three_rooms(self, dollars: Int) -> Text {
  (room, words) = match @scope {
    :no_room => ("", "{@word.text}")
    :room(area) => (area.text, "{@word.text}")
    :room_first(area) => (area.text, "{area.text} {@word.text}")
    :room_last(area) => (area.text, "{@word.text} {area.text}")
  }

  item = words.replace(" ", @gap.text)
  var rows = three_rooms
  rows.insert(@position, "{room},{if @is_upper { item.upper_ascii() } else { item }},,,,{dollars}")
  csv_of(rows)
}

test "a total row never changes what an estimate comes to, and has to be right" (row: TotalRow) {
  right = row.dollars()
  lines = read(row.added_to_three_rooms(right), :adjuster, example_catalog())
  expect lines.size == 4 and total(lines) == 22000
  expect refusal(row.added_to_three_rooms(right + 1))
    == "{row.position + 2}: the total is ${right + 1}.00, but its lines add up to ${right}.00"
}

type Dollars = Int where -2 <= it <= 4
data Charge { area: Area?, is_markup: Bool, dollars: Dollars }
type Charges = List<Charge> where it.size <= 6

test "a room's total is accepted just if it's that room's lines, with or without their markup" (
  charges: Charges,
  area: Area,
  word: TotalWord,
) {
  rows = charges.map(charge => {
    room = charge.area?.text else if charge.is_markup { "" } else { "General" }
    "{room},{if charge.is_markup { "Tax" } else { "Paint" }},,,,{charge.dollars}"
  })

  own = charges.filter(charge => charge.area == area)
  sums = [own, own.filter(charge => not charge.is_markup)].map(all => all.sum(one => one.dollars))
  for written in -12..=24 {
    with_total = rows + ["{area.text},{word.text},,,,{written}"]
    expect (refusal_of(with_total) == "accepted") == sums.has(written)
  }
}

test "a total's words with anything but the row's own room are work or refused" (word: TotalWord) {
  is_refused_first = word is :totals | :subtotal | :subtotals
  (item, is_refused) = each(
    ("TOTAL master bedroom cleanup", is_refused_first),
    ("Clean master bedroom TOTAL", true),
    ("Master bedroom TOTAL master bedroom", false),
    ("Master TOTAL bedroom", false),
    ("Master bedroomTOTAL", word is :grand_total | :sub_total | :sub_totals),
    ("TOTALmaster bedroom", false),
    ("Bedroom TOTAL", true),
    ("MBR TOTAL", true),
    ("TOTAL den", is_refused_first),
  )
  row = "Master bedroom,{item.replace("TOTAL", word.text)},,,,80"
  if is_refused {
    expect refusal_of([row]).starts_with("2: this looks like a total")
  } else {
    expect only_line(row).amount == 8000
  }
}

test "a name in the catalog is work if it has the room in it, and a bare total never is" {
  source = `
    {"tasks": [{"name": "Den total", "unit": "EA"}, {"name": "Totals", "unit": "EA"}],
     "markups": [{"name": "Total den"}]}
    `
  rows = csv_of(["Den,Den total,,,,80", "Den,Totals,,,,80", "Den,Total den,,,,80"])
  expect read(rows, :adjuster, catalog.read(source)).map(line => line.description) == ["Den total"]
}

// None of these names a room of the test's, and only the first four speak of a total.
type Word = total | totals | subtotal | subtotals | estimate | cleanup | totaled | teetotal
type Words = List<Word> where 2 <= it.size <= 4

table Charging | cells: Str   | is_lump_sum: Bool {
  amount       | ",,,80"      | true
  credit       | ",,,-80"     | true
  no_price     | "2,EA,,80"   | true
  lump_sum     | "2,L.S.,40," | true
  no_amount    | ",,,"        | true
  measured     | "2,EA,40,"   | false
  percent      | "5,%,,80"    | false
}

table Listing | json: Str {
  unlisted    | `{}`
  room        | `{"rooms": [{"name": "ITEM"}]}`
  task        | `{"tasks": [{"name": "ITEM", "unit": "EA"}]}`
  alias       | `{"tasks": [{"name": "Paint", "unit": "EA", "aliases": ["ITEM"]}]}`
  markup      | `{"markups": [{"name": "ITEM"}]}`
}

test "a row is refused as a total just if it's a lump sum, is unlisted and reads like one" (
  words: Words,
  gap: Gap,
  is_upper: Bool,
  charging: Charging,
  listing: Listing,
) {
  plain = words.map(word => word.name).join(" ")
  item = (if is_upper { plain.upper_ascii() } else { plain }).replace(" ", gap.text)
  rows =
    csv_of(["Den,Tarp,,,,80", "{each("Den", "General", "")},{item}{gap.text},{charging.cells}"])
  known = catalog.read(listing.json.replace("ITEM", plain))
  reads_like_one = words[0] is :totals | :subtotal | :subtotals
    or words[words.size - 1] is :total | :totals | :subtotal | :subtotals
  expect refusal(rows, known).starts_with("3: this looks like a total")
    == (charging.is_lump_sum and listing is :unlisted | :room and reads_like_one)
}

// Each letter has its own mark after it.
test "a lump sum is read as one wherever its unit's letters are parted" (gaps: [Gap?; 10]) {
  letters = each(
    "ls",
    "lsum",
    "lump",
    "lumpsum",
    "lumpsums",
    "lot",
    "lots",
    "job",
    "jobs",
    "allowance",
    "allowances",
    "bid",
    "bids",
  )
  var unit = ""
  for at, letter in letters.char_list() { unit.add("{letter}{gaps[at]?.text else ""}") }
  expect only_line("Roof,Replace roof,1,{unit},900,").pricing is :lump_sum
}

table Extra | heading: Str | cell: Str {
  notes     | "Notes"      | "\"wet,\nand peeling\""
  percent   | "Dep %"      | "5"
  dollars   | "Dep $"      | "1.00"
  number    | "#"          | "1"
  unnamed   | ""           | ""
}

type Extras = List<(Position, Extra)> where it.size <= 4

table Ending  | row: Str {
  sound       | "Hall,Paint,5,SF,1,"
  bad_number  | "Hall,Paint,five,SF,1,"
  short       | "Hall,Paint,5,SF,1"
  long        | "Hall,Paint,5,SF,1,,"
  stray_quote | "Hall,1/2\" drywall,5,SF,1,"
  open_quote  | "Hall,Paint,5,SF,1,\""
}

// The lines that are read, or the refusal.
fn reading(extras: Extras, ending: Ending) -> Text {
  rows = [header, "Den,Paint,10,SF,2,", ending.row]
  var cells = rows.map(row => row.split(',').map(cell => Text(cell)))
  for (at, extra) in extras {
    for row, edit its in cells {
      its.insert(at, if row == 0 { extra.heading } else { extra.cell })
    }
  }

  source = cells.map(row => row.join(",")).join("\n\n")
  lines = read(source, :adjuster, example_catalog()) catch _ { return refusal(source) }
  lines.map(line => "{line.row} {line.room} {line.description} {line.amount}").join(", ")
}

test "other columns never change what's read, or which row is refused" (
  extras: Extras,
  ending: Ending,
) {
  expect reading(extras, ending) == reading([], ending)
  expect reading(extras, ending).starts_with(if ending is :sound { "3 Den" } else { "5: " })
}
