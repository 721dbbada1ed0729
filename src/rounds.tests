import ./samples { Estimates, agreed_csv }

// The two estimates' rows for one group.
type Rows = (List<Str>, List<Str>)

// Where the adjuster and the contractor stand on each group, with lone lines last, or else why
// that's refused.
fn stood(all: [Rows], agreed: [Str]) -> Text {
  alignment = Estimates(all.flat_map(rows => rows.0), all.flat_map(rows => rows.1)).alignment()
  round = Round(alignment.all(), agreements.read(agreed_csv(agreed))) catch InvalidRow(e) {
    return "row {e.row}: {e.message}"
  }

  round.standings
    .map(standing => "{money.dollars(standing.adjuster)} {money.dollars(standing.contractor)}")
    .join("; ")
}

const paint: Rows = (["Den,Paint,100,SF,1,"], ["Den,Paint,300,SF,2,"])
const gutters: Rows = (["Roof,Gutters,10,LF,10,"], [])
const overhead: Rows = ([",O&P,10,%,,"], [",O&P,20,%,,"])

test "with nothing agreed, both sides stand as written" {
  expect stood([paint, overhead, gutters], []) == "$100.00 $600.00; $20.00 $120.00; $100.00 $0.00"
}

test "any of a group's lines names it, and both sides take one side's figures" {
  expect stood([paint], ["{each("Adjuster", "Contractor")} row 2,contractor"]) == "$600.00 $600.00"
  expect stood([gutters], ["Adjuster row 2,adjuster"]) == "$100.00 $100.00"
  expect stood([gutters], ["Adjuster row 2,contractor"]) == "$0.00 $0.00"
}

test "an amount counts as work, unless the group has a markup" {
  tax: Rows = ([",Tax,5,%,,"], [])
  expect stood([paint, overhead, tax], ["Adjuster row 2,400", "Adjuster row 4,60"])
    == "$400.00 $400.00; $40.00 $80.00; $60.00 $60.00"
}

test "a percentage follows the work of the side that uses it" {
  expect stood([paint, overhead], ["Adjuster row 3,contractor"])
    == "$100.00 $600.00; $20.00 $120.00"
  expect stood([paint, overhead], ["Adjuster row 3,adjuster"]) == "$100.00 $600.00; $10.00 $60.00"
}

test "where work is compared with a percentage, each counts as what it is" {
  cleanup: Rows = (["Den,Cleanup,,,,50"], [",Cleanup,5,%,,"])
  all = [paint, cleanup, overhead]
  expect stood(all, ["Adjuster row 3,adjuster"]) == "$100.00 $600.00; $50.00 $50.00; $15.00 $130.00"
  expect stood(all, ["Adjuster row 3,contractor"])
    == "$100.00 $600.00; $5.00 $30.00; $10.00 $120.00"
  expect stood(all, ["Adjuster row 3,40"]) == "$100.00 $600.00; $40.00 $40.00; $10.00 $120.00"
}

test "a line that isn't on the sheet is refused" {
  row = each(0, 1, 3)
  expect stood([paint], ["Adjuster row 2,5", "Contractor row {row},5"])
    == "row 3: Contractor row {row} isn't on the sheet"
}

const repeated = "already names this line's group, "
  + "which may have two rows only if one agrees quantities and the other prices"

test "a group can't be agreed twice, even in the same words" {
  expect stood([paint], ["Adjuster row 2,5", "{each("Adjuster", "Contractor")} row 2,5"])
    == "row 3: row 2 {repeated}"
}

test "a percentage that comes to too much is refused" {
  expect stood(
    [paint, ([",O&P,200,%,,"], [])],
    ["Adjuster row 2,90000000000000000"],
  ) fails TooLarge { .. }
}

// Agrees each of these for the one group.
fn agreeing(group: Rows, values: [Str]) -> Text {
  rows = values.map(value => "Adjuster row 2,{value}")
  stood([group], rows)
}

test "each side keeps its own prices or quantities, unless those are agreed too" {
  expect agreeing(paint, ["adjuster quantities"]) == "$100.00 $200.00"
  expect agreeing(paint, ["contractor quantities"]) == "$300.00 $600.00"
  expect agreeing(paint, ["adjuster prices"]) == "$100.00 $300.00"
  expect agreeing(paint, ["contractor prices"]) == "$200.00 $600.00"
  expect agreeing(paint, ["adjuster quantities", "contractor prices"]) == "$200.00 $200.00"
  expect agreeing(paint, ["adjuster prices", "contractor quantities"]) == "$300.00 $300.00"
  expect agreeing(paint, ["contractor prices", "contractor quantities"]) == "$600.00 $600.00"
}

test "a group's later row is refused, unless one agrees quantities and the other prices" {
  value = each("adjuster", "5", "adjuster prices", "contractor prices")
  expect agreeing(paint, ["adjuster prices", value]) == "row 3: row 2 {repeated}"
  expect agreeing(paint, [value, "adjuster prices"]) == "row 3: row 2 {repeated}"
  expect agreeing(paint, ["adjuster prices", "adjuster quantities", value])
    == "row 4: row 3 {repeated}"
}

test "the cents that lines were rounded by don't keep equal prices apart" {
  halves: Rows = (["Den,Paint,2,SF,1.01,"], ["Den,Paint,0.5,SF,1.01,", "Den,Paint,0.5,SF,1.01,"])
  expect agreeing(halves, ["contractor quantities"]) == "$1.02 $1.02"
  expect agreeing(halves, ["adjuster quantities"]) == "$2.02 $2.02"
}

test "a side's written amount is moved, and isn't worked out afresh" {
  rounded_up: Rows = (["Den,Paint,100,SF,1,100.01"], ["Den,Paint,300,SF,2,599.99"])
  expect agreeing(rounded_up, ["contractor quantities"]) == "$300.01 $599.99"
  expect agreeing(rounded_up, ["adjuster quantities"]) == "$100.01 $199.99"
}

test "some groups can be agreed only as a whole" {
  (group, reason): (Rows, Str) = each(
    ((["Den,Paint,100,SF,1,"], ["Den,Paint,,,,600"]), "a lump sum"),
    ((["Den,Paint,0,SF,1,"], ["Den,Paint,100,SF,1,"]), "a quantity of 0"),
    (overhead, "a markup"),
    (([",O&P,2,HR,50,"], [",O&P,3,HR,60,"]), "a markup"),
    ((["Den,Cleanup,1,EA,50,"], [",Cleanup,5,%,,"]), "a markup"),
    (gutters, "a task that one side lacks"),
    ((["Den,Paint,9,SF,2,", "Den,Paint,-9,SF,1,"], []), "a task that one side lacks"),
    ((["Den,Prime and paint,9,SF,2,"], ["Den,Paint,9,SF,1,"]), "a task that one side lacks"),
  )
  why = "this line's group has {reason}, so it can be agreed only as a whole"
  side = each("adjuster", "contractor")
  expect agreeing(group, ["{side} {each("quantities", "prices")}"]) == "row 2: {why}"
  expect agreeing(group, ["adjuster quantities", "{side} prices"]) == "row 3: {why}"
}

test "a refusal of prices names the first task that's written on top of its bundle" {
  kitchen = "Kitchen,Cabinets and counters,1,EA,900,"
  on_top: Rows = ([kitchen], [kitchen, "Kitchen,Countertop,4,LF,60,", "Kitchen,Cabinets,4,LF,50,"])
  expect agreeing(on_top, ["adjuster prices"])
    .starts_with("row 2: this line's group has Countertop on top")
}

test "a task that nets to 0 isn't one that the other side lacks" {
  deducted: Rows =
    (["Den,Paint,50,SF,1,"], ["Den,Prime and paint,100,SF,3,", "Den,Primer,-100,SF,1,"])
  expect agreeing(deducted, ["adjuster quantities"]) == "$50.00 $100.00"
  expect agreeing(deducted, ["adjuster prices"]) == "$50.00 $100.00"
}

test "prices have to fit only where they're needed" {
  uneven: Rows =
    (["Den,Prime and paint,100,SF,2,"], ["Den,Primer,100,SF,1,", "Den,Paint,150,SF,2,"])
  why = "the adjuster's prices don't fit the contractor's quantities"
  expect agreeing(uneven, [each("contractor quantities", "adjuster prices")]) == "row 2: {why}"
  expect agreeing(uneven, ["contractor quantities", "adjuster prices"]) == "row 3: {why}"
  expect agreeing(uneven, ["adjuster quantities"]) == "$200.00 $300.00"
  expect agreeing(uneven, ["contractor quantities", "contractor prices"]) == "$400.00 $400.00"
  expect agreeing(uneven, ["adjuster prices", "adjuster quantities"]) == "$200.00 $200.00"
}

test "prices don't fit units that don't convert, nor can nothing be stretched" {
  own: List<Str> = each(["Den,Paint,3,HR,50,"], ["Den,Paint,5,SF,1,", "Den,Paint,-5,SF,1,"])
  group: Rows = (own, ["Den,Paint,100,SF,1,"])
  expect agreeing(group, ["adjuster prices"])
    == "row 2: the adjuster's prices don't fit the contractor's quantities"
}

test "prices that come to too much at the other side's quantities are refused" {
  huge: Rows = (["Den,Paint,1,SF,9000000000000,"], ["Den,Paint,9000000000000,SF,1,"])
  expect agreeing(huge, ["adjuster prices"]) == "row 2: the amount is too large to work out"
}
