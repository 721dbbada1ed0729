import decimal
import ./catalog
import ./samples { Estimates }

// Everything that's said about the largest difference.
fn said(adjuster: [Str], contractor: [Str]) -> List<Text> {
  estimates = Estimates(adjuster, contractor)
  largest = estimates.differences()[0]
  [subject(largest.lines, estimates.rooms)] + reasons(largest) + scope_notes(largest.lines)
}

test "a measurement gives both quantities in the catalog's unit" {
  expect said(
    ["MBR,Carpet and pad,10,SY,36,"],
    ["Master bedroom,Carpet,99,SF,3,", "MBR,Carpet pad,11,SY,9,"],
  )
    == [
      "MBR: Carpet and pad",
      "Carpet, Carpet pad: the adjuster has 90 SF, and the contractor 99 SF.",
      "Valued at the adjuster's prices.",
    ]
}

// The measurement's last sentence, if there's a measurement.
fn valued(adjuster: [Str], contractor: [Str]) -> Text? {
  found = Estimates(adjuster, contractor).differences()
  reasons(try found.first_where(difference => difference.cause is :measurement(_))).last()
}

const plain = "Valued at the adjuster's prices."
const average = "Valued at the adjuster's average prices."

test "only the side that values a measurement can make it an average" {
  two_prices: List<Str> = ["Den,Paint,100,SF,1,", "Den,Paint,100,SF,2,"]
  expect valued(["Den,Paint,50,SF,1,"], two_prices) == plain
  expect valued(["Den,Replace ceiling,50,SF,5,"], two_prices)
    == "Valued at the contractor's average prices."
}

test "each task or bundle has its own price, whatever it's called" {
  more = ["Den,Prime and paint,500,SF,2,"]
  bundle = "Den,Prime and paint,100,SF,3,"
  primer = "Den,Primer,100,SF,1,"
  expect valued([bundle, primer, "Den,Paint,110,SF,2,"], more) == plain
  expect valued([primer, "Den,Seal and prime,5,SF,2,", "Den,Paint,100,SF,2,"], more) == average
  expect valued([bundle, "Den,Prime and paint,10,SY,27,"], more) == plain
  expect valued([bundle, "Den,Prime and paint,10,SY,3,"], more) == average
  expect valued(["Den,Tarp,9,SF,1,", "Den,TARP,1,SY,9,"], ["Den,Tarp,90,SF,1,"]) == plain
  expect valued(["Den,Tarp,9,SF,1,", "Den,TARP,1,SY,1,"], ["Den,Tarp,90,SF,1,"]) == average
}

test "work that's bundled and itemized is averaged if the other side has it one way, in proportion" {
  mixed = ["Den,Prime and paint,100,SF,3,", "Den,Primer,100,SF,1,", "Den,Paint,100,SF,2,"]
  bundled: List<Str> = ["Den,Prime and paint,500,SF,2,"]
  itemized: List<Str> = ["Den,Primer,50,SF,1,", "Den,Paint,50,SF,1,"]
  expect valued(mixed, bundled) == average and valued(mixed, itemized) == average
  expect valued(mixed, bundled + itemized) == plain
  expect valued([mixed[0], "Den,Primer,-10,SF,1,", "Den,Paint,-10,SF,1,"], bundled) == plain
}

table FeltUnit | text: Str | feet: Int {
  foot         | "SF"      | 1
  yard         | "SY"      | 9
  square       | "SQ"      | 100
  roll         | "roll"    | 400
}

type Count = Int where -2 <= it <= 3
type CentsPerFoot = Int where 0 <= it <= 2
data Felt { count: Count, unit: FeltUnit, price: CentsPerFoot }
type Felts = List<Felt> where it.size <= 4

test "one task is valued at an average just if it has several prices, once units are converted" (
  drawn: Felts,
) {
  felts = drawn + [Felt { count: 1, unit: :foot, price: 1 }]
  rows = felts.map(felt => {
    price = decimal.text(felt.price * felt.unit.feet, 2)
    "Roof,Roofing felt,{felt.count},{felt.unit.text},{price},"
  })

  sentence = valued(rows, ["Roof,Roofing felt,100,SQ,1,"])
  prices = Set.of(felts.filter(felt => felt.count > 0).map(felt => felt.price))
  match felts.sum(felt => felt.count * felt.unit.feet).sign() {
    1 => expect sentence == if prices.size > 1 { average } else { plain }
    0 => expect sentence == "Valued at the contractor's prices."
    else => expect sentence is none  // Work and a net deduction can't be stretched to each other.
  }
}

test "a price is shown at one side's quantities" {
  expect said(["Den,Paint,100,SF,1,"], ["Den,Paint,110,SF,2,"])[1]
    == "At the contractor's quantities, the adjuster's prices come to $110.00, against the contractor's $220.00."
  expect said(["Den,Prime and paint,100,SF,1,"], ["Den,Primer,100,SF,1,", "Den,Paint,110,SF,2,"])[1]
    == "At the adjuster's quantities, the contractor's prices come to $300.00, against the adjuster's $100.00."
}

test "a lump sum says what else it includes" {
  expect said(["Den,Prime and paint,,,,500"], ["Den,Paint,100,SF,2,"]).last()
    == "The adjuster's bundle also includes: Primer."
}

test "a task that's charged on top of its bundle is pointed out" {
  bundle = "Den,Prime and paint,100,SF,2,"
  expect said([bundle], [bundle, "Den,Primer,100,SF,1,"]).last()
    == "The contractor has this both in a bundle and on its own: Primer."
}

test "units that don't convert are both shown" {
  expect said(["Den,Paint,100,SF,1,"], ["Den,Paint,3,HR,50,"])[1]
    == "Paint: the adjuster has 100 SF, and the contractor 3 HR."
}

test "a doubt names the line to look at" {
  expect said(["Roof,Gutters,100,LF,9,"], ["Roof,Exterior repairs,,,,500"])[1]
    == "This may be part of the contractor's row 2 (Roof: Exterior repairs), which isn't in the catalog."
}

test "markup that has no counterpart says only that the name is missing" {
  expect said(["Den,Paint,100,SF,1,"], ["Den,Paint,100,SF,1,", ",Supervision,5,%,,"])
    == ["Supervision", "The adjuster has no markup by this name."]
}

test "work that's compared with a markup is named as that markup" {
  expect said(["Den,Supervision,10,HR,50,"], [",Supervision,5,%,,5"])[0] == "Supervision"
}

type Supervision = in_den | in_general | percent | percent_of_den

table supervision_row(kind: Supervision) -> Str {
  :in_den         => "Den,Supervision,10,HR,50,"
  :in_general     => "General,Supervision,,,,70"
  :percent        => ",Supervision,5,%,,5"
  :percent_of_den => "Den,Supervision,5,%,,5"
}

type Supervisions = List<Supervision> where 1 <= it.size <= 3

test "an item names rooms just if it isn't markup" (sides: [Supervisions; 2]) {
  rows = sides.map(kinds => kinds.map(kind => supervision_row(kind)))
  estimates = Estimates(rows[0], rows[1])
  for difference in estimates.differences() {
    is_markup = difference.cause is :markup | :markup_rate | :markup_carried
    if difference.amount != 0 {
      expect (subject(difference.lines, estimates.rooms) == "Supervision") == is_markup
    }
  }
}

// A roof bundle that includes drip edge, but doesn't say how much.
fn differences_with_drip_edge(
  other: [Str],
  bundled_by: Side = :adjuster,
  agreed: [Str] = [],
) -> List<Difference> {
  source = `
    {"tasks": [{"name": "Shingles", "unit": "SQ"}, {"name": "Drip edge", "unit": "LF"}],
     "bundles": [{"name": "Roof", "unit": "SQ",
       "includes": [{"item": "Shingles", "quantity": 1}, {"item": "Drip edge"}]}]}
    `
  var rows: List<[Str]> = [["Roof,Roof,20,SQ,420,"], other]
  if bundled_by is :contractor { rows.reverse() }
  Estimates(rows[0], rows[1], catalog.read(source)).differences(agreed)
}

test "a task with no quantity in its bundle counts toward price, and the sheet says so" {
  found = differences_with_drip_edge(["Roof,Shingles,24,SQ,400,", "Roof,Drip edge,150,LF,4,"])
  expect found.map(difference => "{difference.cause.name} {difference.amount}")
    == ["measurement 168000", "unit_price 12000"]
  expect scope_notes(found[0].lines) == [
    "The catalog doesn't say how much of this is in the bundle, so it isn't measured: Drip edge.",
  ]
}

test "a line isn't stretched if the other side's bundle leaves its task unstated" {
  found = differences_with_drip_edge(
    ["Roof,Shingles,24,SQ,400,", "Roof,Drip edge,150,LF,4,"],
    :contractor,
  )
  expect found.map(difference => "{difference.cause.name} {difference.amount}")
    == ["measurement -160000", "unit_price -20000"]
}

test "an unstated task is scope if it's charged on top of its bundle, and can't be split alone" {
  edge = "Roof,Drip edge,150,LF,4,"
  on_top = differences_with_drip_edge(["Roof,Roof,20,SQ,420,", edge])
  expect on_top.size == 1 and on_top[0].cause is :bundle_scope(_) and on_top[0].amount == 60000
  expect differences_with_drip_edge([edge])[0].cause is :inseparable
}

test "an unstated task on top of its bundle is still scope once the quantities are agreed" {
  [open] = differences_with_drip_edge(
    ["Roof,Roof,24,SQ,420,", "Roof,Drip edge,150,LF,4,"],
    agreed: ["Adjuster row 2,contractor quantities"],
  ) else panic("a named group is one difference")
  expect open.cause is :bundle_scope(_) and open.amount == 60000 and reasons(open).is_empty()
}
