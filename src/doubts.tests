// Tests when a bundle elsewhere casts doubt on work in the garage, against a model that tries every
// set of rooms, then when a lump sum does, and then what's left of that once lines are settled.
import ./differences { Cause, Difference }
import ./samples { Estimates }

// What the contractor's last line is called, or the adjuster's if the sides are swapped.
fn cause_of_last(
  adjuster: [Str],
  contractor: [Str],
  is_swapped: Bool = false,
  agreed: [Str] = [],
) -> Cause {
  item_of_last(adjuster, contractor, is_swapped, agreed).cause
}

fn item_of_last(
  adjuster: [Str],
  contractor: [Str],
  is_swapped: Bool,
  agreed: [Str] = [],
) -> Difference {
  (estimates, side) = if is_swapped {
    (Estimates(contractor, adjuster), Side.adjuster)
  } else {
    (Estimates(adjuster, contractor), Side.contractor)
  }

  last_row = contractor.size + 1
  found = estimates.differences(agreed)
  found.first_where(item => item.lines.any(line => line.side == side and line.row == last_row))
    else panic("every line is in a difference")
}

type Place = den | hall | attic | general

// Each letter is a task.
table Work | item: Str         | tasks: Str {
  finish   | "Prime and paint" | "sp"
  paint    | "Paint"           | "p"
  primer   | "Primer"          | "s"
}

// These are few and small, so that the two sides often have just the same.
table Amount | cells: Str | feet: Int? {
  nine       | "9,SF,1,"  | 9
  a_yard     | "1,SY,9,"  | 9
  eighteen   | "18,SF,1," | 18
  three      | "3,SY,9,"  | 27
  nothing    | "0,SF,1,"  | 0
  deduction  | "-9,SF,1," | -9
  hours      | "2,HR,1,"  | none
  lump_sum   | ",,,5"     | none
}

data Entry { place: Place, work: Work, amount: Amount }
type Entries = List<Entry> where it.size <= 5

fn Entry.csv(self) -> Text { "{@place.name},{@work.item},{@amount.cells}" }

fn Entry.has(self, task: u8) -> Bool { @amount is not :nothing and @work.tasks.has(task) }

// Every entry has the same task.
fn may_exceed(own: [Entry], other: [Entry]) -> Bool {
  both = own + other
  if own.is_empty() { return false }
  if both.any(entry => entry.amount is :lump_sum) { return true }
  if both.any(entry => entry.amount is :hours) {
    // Hours of a bundle don't say how much it has of any of its tasks.
    are_alike = both.all(entry => entry.amount is :hours and entry.work is not :finish)
    return not are_alike or own.size > other.size
  }

  own.sum(entry => entry.amount.feet else 0) > other.sum(entry => entry.amount.feet else 0)
}

// A room can be short of matches by itself, or along with others that need the same General work.
fn may_spare(room: Place, own: [Entry], other: [Entry]) -> Bool {
  for first in [room, :den, :hall, :attic] {
    for second in [room, :den, :hall, :attic] {
      together = Set.of([room, first, second])
      each_needs_more = together.all(
        place => may_exceed(
          own.filter(entry => entry.place == place),
          other.filter(entry => entry.place == place),
        )
      )
      is_short = may_exceed(
        own.filter(entry => together.has(entry.place)),
        other.filter(entry => together.has(entry.place) or entry.place is :general),
      )
      if is_short and (together.size == 1 or each_needs_more) { return true }
    }
  }

  false
}

fn model_cause(garage: Work, adjuster: [Entry], contractor: [Entry]) -> Str {
  for task in garage.tasks.bytes {
    own = adjuster.filter(entry => entry.has(task))
    other = contractor.filter(entry => entry.has(task))
    for entry in own {
      is_unanswered = other.all(theirs => theirs.place != entry.place and theirs.place != :general)
      is_spare = entry.work is :finish and may_spare(entry.place, own, other)
      if is_unanswered or is_spare { return "unresolved" }
    }
  }

  "omitted"
}

// Both sides have the `shared` entries, so that a bundle often has nothing to spare.
test "work is omitted just if no bundle may have it to spare, whether or not its room is paired" (
  shared: Entries,
  adjusters_own: Entries,
  contractors_own: Entries,
  garage: Work,
) {
  // The adjuster's work for the whole house would meet the garage's.
  adjuster = (shared + adjusters_own).filter(entry => entry.place is not :general)
  contractor = shared + contractors_own
  var adjuster_rows = adjuster.map(entry => entry.csv())
  if each(false, true) { adjuster_rows.push("Garage,Gutters,1,LF,1,") }
  contractor_rows = contractor.map(entry => entry.csv()) + ["Garage,{garage.item},9,SF,1,"]
  item = item_of_last(adjuster_rows, contractor_rows, each(false, true))

  // A deduction under General comes off the garage's work. The model in houses.tests says what
  // such a group is called.
  deduction = contractor.find_where(
    entry => entry.place is :general
      and entry.amount is :deduction
      and garage.tasks.bytes.any(task => entry.work.tasks.has(task))
  )
  if deduction is some(at) {
    expect item.lines.any(line => line.row == at + 2 and line.room == "general")
  } else {
    expect item.cause.name == model_cause(garage, adjuster, contractor)
  }
}

fn garage_paint(adjuster: [Str], contractor: [Str]) -> Text {
  paired = each("Garage,Gutters,1,LF,1,", "Shed,Gutters,1,LF,1,")
  match cause_of_last(adjuster + [paired], contractor + ["Garage,Paint,5,SF,1,"]) {
    :unresolved(:in_other_room(bundle)) => "may be in {bundle.room}"
    other => other.name
  }
}

const den = "Den,Prime and paint,20,SF,2,"
const hall = "Hall,Prime and paint,10,SF,2,"

test "a bundle's spare work isn't used up by another room that's in the same group" {
  link = each("General,Primer,30,SF,1,", "General,Paint,1,SF,1,")
  expect garage_paint([den, hall], [link, "Den,Paint,10,SF,1,", "Hall,Paint,20,SF,1,"])
    == "may be in Den"
}

test "a bundle that's matched in full has nothing to spare, whatever its group has" {
  expect garage_paint([den, "Hall,Paint,10,SF,1,"], [den, "General,Paint,5,SF,1,"]) == "omitted"
}

test "work under General matches the bundles of several rooms, but only once" {
  expect garage_paint([den, hall], ["General,Paint,30,SF,1,"]) == "omitted"
  expect garage_paint([den, hall], ["General,Paint,29,SF,1,"]) == "may be in Hall"
}

test "a deduction under General comes off the garage too, which is then compared with the bundle" {
  expect garage_paint([den], [den, "General,Paint,-5,SF,1,"]) == "no_difference"
}

test "a bundle may have some to spare if the catalog doesn't say how much it has" {
  kitchen = "Kitchen,Cabinets and counters,1,EA,900,"
  expect cause_of_last(
    [kitchen, "Garage,Paint,1,SF,1,"],
    ["Kitchen,Cabinets,14,LF,50,", "Garage,Cabinets,4,LF,50,"],
  ) is :unresolved(:in_other_room(_))
}

test "the same number of bundles on each side doesn't say how much of a task they have" {
  expect cause_of_last(
    ["Kitchen,Cabinets and counters,1,EA,9000,"],
    ["Kitchen,Cabinets and counters,1,EA,5000,", "Pantry,Cabinets,20,LF,200,"],
  ) is :unresolved(:in_other_room(_))
}

test "a bundle in a unit that doesn't convert may have some of its tasks to spare" {
  expect cause_of_last(
    ["Roof,Replace roof,1,EA,12000,"],
    ["Roof,Replace roof,1,EA,9600,", "Garage,Shingles,6,SQ,400,"],
  ) is :unresolved(:in_other_room(_))
}

// What's said of the last line: the row that may cover it, or else what it's called.
fn doubt_about_last(adjuster: [Str], contractor: [Str]) -> Text {
  match cause_of_last(adjuster, contractor, each(false, true)) {
    :unresolved(:near_unknown_work(other)) => "part of row {other.row}"
    :unresolved(doubt) => doubt.name
    other => other.name
  }
}

const repairs = "Den,Repairs,,,,5000"
const fewer_repairs = "Den,Repairs,,,,1000"
const den_paint = "Den,Paint,100,SF,2,"

test "a matched lump sum may cover other work only if its side comes to more in that group" {
  expect doubt_about_last([repairs], ["Den,Repairs,,,,4999.99", den_paint]) == "part of row 2"
  expect doubt_about_last([repairs], [repairs, den_paint]) == "omitted"
  expect doubt_about_last([fewer_repairs], [repairs, den_paint]) == "omitted"
  expect doubt_about_last([repairs], [fewer_repairs, "General,Repairs,,,,4000", den_paint])
    == "omitted"
  expect doubt_about_last([fewer_repairs, "Den,Repairs,1,HR,50,"], [fewer_repairs, den_paint])
    == "part of row 2"
}

test "a matched line covers other work only if it's a lump sum, whatever it's matched by" {
  answer = each("Den,Repairs,10,HR,50,", ",Repairs,5,%,,10")
  expect doubt_about_last([repairs], [answer, den_paint]) == "part of row 2"
  expect doubt_about_last(["Den,Repairs,100,HR,50,"], [fewer_repairs, den_paint]) == "omitted"
}

test "a matched lump sum speaks only for its own room, and General is a room like any other" {
  (general, dumpster) = ("General,Repairs,,,,5000", "Job site,Dumpster,1,EA,550,")
  expect doubt_about_last([general], [fewer_repairs, dumpster]) == "part of row 2"
  expect doubt_about_last([general], [fewer_repairs, den_paint]) == "omitted"
  expect doubt_about_last([repairs], [fewer_repairs, dumpster]) == "omitted"
  expect doubt_about_last([repairs], [fewer_repairs, "Hall,Paint,100,SF,2,"]) == "omitted"
}

test "a lump sum for one of the catalog's tasks covers no other task" {
  expect doubt_about_last(["Den,Drywall,,,,5000"], ["Den,Drywall,,,,1000", den_paint]) == "omitted"
}

test "any other reason for doubt comes before a matched lump sum" {
  expect doubt_about_last(["General,Extras,,,,9", repairs], [fewer_repairs, den_paint])
    == "part of row 2"
  expect doubt_about_last(["Den,Extras,,,,9", repairs], [fewer_repairs, den_paint])
    == "part of row 2"
  expect doubt_about_last([repairs, "Hall,Paint,100,SF,2,"], [fewer_repairs, den_paint])
    == "in_other_room"
  expect doubt_about_last([repairs], [fewer_repairs, "Den,Tarp,1,EA,50,"]) == "not_in_catalog"
}

test "deducting more than there is comes before any other reason" {
  too_much = "Den,Paint,-12,SY,1,"
  expect doubt_about_last([], [too_much]) == "deducts_too_much"
  expect doubt_about_last(["Hall,Paint,5,SF,1,"], [den_paint, too_much]) == "deducts_too_much"
  expect doubt_about_last([], [den_paint, "Den,Paint,-1,HR,1,", too_much]) == "deducts_too_much"
  expect doubt_about_last([], [den_paint, "Den,Prime and paint,-1,SF,1,"]) == "deducts_too_much"
  expect doubt_about_last([], ["Den,Paint,,,,-5", too_much]) == "deducts_too_much"
  expect doubt_about_last([], ["Den,Tarp,-1,EA,9,"]) == "deducts_too_much"
  kitchens = ["Den,Cabinets and counters,1,EA,9,", "Den,Cabinets and counters,-2,EA,9,"]
  expect doubt_about_last([], kitchens) == "deducts_too_much"
}

test "a deduction isn't too much if there's enough work, or there may be" {
  work = each(den_paint, "Den,Paint,,,,5", "Den,Paint,1,HR,5,", "General,Paint,1,SQ,5,")
  expect doubt_about_last([], [work, "Den,Paint,-100,SF,1,"]) == "omitted"
}

// What's agreed for some of one side's rows.
data Deal { side: Side, value: Text }

fn each_deal() -> Deal {
  Deal { side: each(Side.all), value: each("adjuster", "contractor", "0", "75") }
}

// The row that's cited for the last of the `other` side's lines, or else what that line is called.
fn Deal.cited(self, own: [Str], other: [Str], rows: [Int]) -> Text {
  agreed = rows.map(row => "{@side.title} row {row},{@value}")
  match cause_of_last(own, other, @side is :contractor, agreed) {
    :unresolved(:in_other_room(line) | :near_unknown_work(line)) => "row {line.row}"
    cause => cause.name
  }
}

const loft_paint = "Loft,Paint,5,SF,1,"

test "a settled line is no reason to clarify work, whatever was agreed for it" {
  deal = each_deal()
  line = each(den_paint, "Den,Paint,,,,90", "Loft,Tarp,1,EA,9,", "General,Extras,,,,9", repairs)
  expect deal.cited([line], [loft_paint], []) == "row 2"
  expect deal.cited([line], [loft_paint], [2]) == "omitted"
}

test "a whole bundle is omitted once the other side's task in another room is settled" {
  deal = each_deal()
  expect deal.cited([den_paint], [hall], [2]) == "omitted"
}

test "a settled bundle still keeps its work from being called omitted" {
  deal = each_deal()

  // Nothing matches its paint, and then only some of it is matched.
  expect deal.cited([den], [loft_paint], [2]) == "row 2"
  expect deal.cited([den], ["Den,Primer,20,SF,1,", loft_paint], [2]) == "row 2"
  expect deal.cited([den], ["Den,Paint,10,SF,1,", loft_paint], [2]) == "row 2"
  expect deal.cited([den], [den, loft_paint], [2]) == "omitted"
}

test "a settled lump sum still holds back work if it's matched, and was written as the larger" {
  deal = each_deal()
  expect deal.cited([repairs], [fewer_repairs, den_paint], [2]) == "row 2"
  expect deal.cited([fewer_repairs], [repairs, den_paint], [2]) == "omitted"
}

test "a lump sum isn't matched by its own side's deduction" {
  expect each_deal().cited([repairs, "Den,Repairs,-1,HR,50,"], [den_paint], [2]) == "omitted"
}

test "a settled bundle or lump sum is cited only if there's no other reason" {
  deal = each_deal()
  expect deal.cited([den, hall], [loft_paint], []) == "row 3"
  expect deal.cited([den, hall], [loft_paint], [3]) == "row 2"
  expect deal.cited([den, "General,Extras,,,,9"], [loft_paint], [2]) == "row 3"
  expect deal.cited([hall, repairs], [fewer_repairs, den_paint], [2]) == "row 3"
  expect deal.cited([hall, den_paint], [loft_paint], [2, 3]) == "row 2"
}

test "a group that's named isn't settled while its sides still differ" {
  (own, other) = ([den, "General,Extras,,,,9"], ["Den,Prime and paint,10,SF,2,", loft_paint])
  side = each(Side.all)
  expect Deal { side, value: "adjuster prices" }.cited(own, other, [2]) == "row 2"
  expect Deal { side, value: "adjuster quantities" }.cited(own, other, [2]) == "row 3"
}
