import ./groups { Index }
import ./rooms
import ./samples { agreements_of, example_catalog, lines_of }

// The two estimates' rows for one group.
type Rows = (List<Str>, List<Str>)

// Where the adjuster and the contractor stand on each group, with lone lines last, or else why
// that's refused.
fn stood(all: [Rows], agreed: [Str]) -> Text {
  lines = lines_of(:adjuster, all.flat_map(rows => rows.0))
    + lines_of(:contractor, all.flat_map(rows => rows.1))
  paired = rooms.pair(lines, example_catalog(), [])
  alignment = groups.align(lines, Index(lines, paired), paired)
  round = Round(alignment.all(), agreements_of(agreed)) catch InvalidRow(e) {
    return "row {e.row}: {e.message}"
  }

  round.standings
    .map(standing => "{money.dollars(standing.adjuster)} {money.dollars(standing.contractor)}")
    .join("; ")
}

const paint: Rows = (["Den,Paint,100,SF,1,"], ["Den,Paint,300,SF,2,"])
const gutters: Rows = (["Roof,Gutters,10,LF,10,"], [])
const overhead: Rows = ([",O&P,10,%,,"], [",O&P,20,%,,"])

test "with nothing agreed, both sides stand as written" {
  expect stood([paint, overhead, gutters], []) == "$100.00 $600.00; $20.00 $120.00; $100.00 $0.00"
}

test "any of a group's lines names it, and both sides take one side's figures" {
  expect stood([paint], ["{each("Adjuster", "Contractor")} row 2,contractor"]) == "$600.00 $600.00"
  expect stood([gutters], ["Adjuster row 2,adjuster"]) == "$100.00 $100.00"
  expect stood([gutters], ["Adjuster row 2,contractor"]) == "$0.00 $0.00"
}

test "an amount counts as work, unless the group has a markup" {
  tax: Rows = ([",Tax,5,%,,"], [])
  expect stood([paint, overhead, tax], ["Adjuster row 2,400", "Adjuster row 4,60"])
    == "$400.00 $400.00; $40.00 $80.00; $60.00 $60.00"
}

test "a percentage follows the work of the side that uses it" {
  expect stood([paint, overhead], ["Adjuster row 3,contractor"])
    == "$100.00 $600.00; $20.00 $120.00"
  expect stood([paint, overhead], ["Adjuster row 3,adjuster"]) == "$100.00 $600.00; $10.00 $60.00"
}

test "where work is compared with a percentage, each counts as what it is" {
  cleanup: Rows = (["Den,Cleanup,,,,50"], [",Cleanup,5,%,,"])
  all = [paint, cleanup, overhead]
  expect stood(all, ["Adjuster row 3,adjuster"]) == "$100.00 $600.00; $50.00 $50.00; $15.00 $130.00"
  expect stood(all, ["Adjuster row 3,contractor"])
    == "$100.00 $600.00; $5.00 $30.00; $10.00 $120.00"
  expect stood(all, ["Adjuster row 3,40"]) == "$100.00 $600.00; $40.00 $40.00; $10.00 $120.00"
}

test "a line that isn't on the sheet is refused" {
  row = each(0, 1, 3)
  expect stood([paint], ["Adjuster row 2,5", "Contractor row {row},5"])
    == "row 3: Contractor row {row} isn't on the sheet"
}

test "a group can't be agreed twice, even in the same words" {
  expect stood([paint], ["Adjuster row 2,5", "{each("Adjuster", "Contractor")} row 2,5"])
    == "row 3: row 2 already names this line's group"
}

test "a percentage that comes to too much is refused" {
  expect stood(
    [paint, ([",O&P,200,%,,"], [])],
    ["Adjuster row 2,90000000000000000"],
  ) fails TooLarge { .. }
}
