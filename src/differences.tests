import ./samples { Estimates }

fn found(adjuster: [Str], contractor: [Str], agreed: [Str] = []) -> Text {
  Estimates(adjuster, contractor)
    .differences(agreed)
    .map(difference => "{difference.cause.name} {money.signed_dollars(difference.amount)}")
    .join(", ")
}

const roof = "Roof,Replace roof,20,SQ,400,"
const removal = "Roof,RFG TEAR,20,SQ,60,"
const felt = "Roof,Roofing felt,5,roll,160,"
const shingles = "Roof,Shingles,2000,SF,3,"

test "a bundle agrees with its tasks in other units" {
  expect found([roof], [removal, felt, shingles]) == "no_difference $0.00"
}

test "omissions, measurements and prices are ranked by size, whichever side is higher" {
  adjuster = ["Den,Paint,100,SF,1,", "Den,Carpet,100,SF,3,"]
  contractor = ["Den,Paint,120,SF,1.50,", "Den,Baseboard,10,LF,4,"]
  expect found(adjuster, contractor)
    == "omitted -$300.00, unit_price +$60.00, omitted +$40.00, measurement +$20.00"
}

test "a task that's only in one side's bundle isn't called omitted or given a price" {
  expect found([roof], [removal, shingles]) == "bundle_scope -$800.00"
}

test "a bundle is omitted if the other side has none of it" {
  expect found([roof], ["Roof,Gutters,10,LF,9,"]) == "omitted -$8,000.00, omitted +$90.00"
}

test "work that only one side has is omitted at its net amount, unless any of it is in doubt" {
  net = [roof, "Roof,RFG TEAR,-5,SQ,60,"]
  expect found([], net) == "omitted +$7,700.00"
  expect found(["Shed,Shingles,1,SQ,300,"], net) == "unresolved +$7,700.00, unresolved -$300.00"
  expect found([], ["Den,Paint,,,,-50"]) == "omitted -$50.00"
}

test "work that faces only a quantity of 0 is omitted" {
  zeroed = "{each("Roof", "Shed", "General")},{each("Replace roof", "Shingles", "Tarp")},0,SQ,9,"
  expect found([roof], [zeroed]) == "omitted -$8,000.00, no_difference $0.00"
}

test "a cent that's written for a quantity of 0 stays in the gap" {
  expect found([], ["Den,Paint,0,SF,1,0.01"]) == "rounding +$0.01"
}

test "a lump sum or a markup with a quantity of 0 is still compared" {
  expect found([roof], [each("Roof,Shingles,0,LS,9,", "Roof,Shingles,0,SQ,,0")])
    == "lump_sum -$8,000.00"
  expect found([",O&P,0,HR,9,"], [",O&P,1,HR,9,"]) == "markup +$9.00"
}

test "one lump sum makes its whole group one difference" {
  expect found([roof], ["Roof,RFG TEAR,,,,2000", felt, "Roof,Shingles,30,SQ,300,"])
    == "lump_sum +$3,800.00"
}

test "units that don't convert are compared as a whole" {
  expect found(["Den,Paint,100,SF,1,"], ["Den,Paint,3,HR,50,"]) == "inseparable +$50.00"
}

test "cents lost to rounding aren't blamed on a price" {
  halves = ["Den,Paint,0.5,SF,1.01,", "Den,Paint,0.5,SF,1.01,"]
  expect found(["Den,Paint,1,SF,1.01,"], halves) == "rounding +$0.01"
  expect found(["Den,Paint,2,SF,1.01,"], halves) == "measurement -$1.00"
}

test "a measurement that's too large to value is refused" {
  expect found(
    ["Den,Paint,1,SF,9000000000000,"],
    ["Den,Paint,9000000000000,SF,1,"],
  ) fails TooLarge { .. }
}

fn found_with_markup(adjuster: [Str], contractor: [Str]) -> Text {
  found(["Den,Paint,1000,SF,1,"] + adjuster, ["Den,Paint,1000,SF,2,"] + contractor)
    .trim_prefix("unit_price +$1,000.00, ")
}

test "a higher rate of markup is told apart from markup on the other differences" {
  expect found_with_markup([",Overhead,10,%,,", ",Profit,10,%,,"], [",O&P,25,%,,"])
    == "markup_carried +$200.00, markup_rate +$100.00"
  expect found_with_markup([",Tax,7,%,,"], [",Sales tax,7,%,,140"]) == "markup_carried +$70.00"
}

type Dollars = Int where 1 <= it <= 5000
type Percent = Int where 0 <= it <= 30
data MarkedUp { work: Dollars, overhead: Percent, profit: Percent }

fn MarkedUp.rows(self) -> List<Text> {
  ["Den,Paint,,,,{@work}", ",Overhead,{@overhead},%,,", ",Profit,{@profit},%,,"]
}

test "any two rates of markup are told apart from what they carry" (
  adjuster: MarkedUp,
  contractor: MarkedUp,
) {
  all = Estimates(adjuster.rows(), contractor.rows()).differences()
  rate = adjuster.overhead + adjuster.profit
  expect sum_for(all, :markup_carried) == rate * (contractor.work - adjuster.work)
  expect sum_for(all, :markup_rate)
    == (contractor.overhead + contractor.profit - rate) * contractor.work
}

fn sum_for(all: [Difference], cause: Cause) -> Cents {
  all.filter(difference => difference.cause == cause).sum(difference => difference.amount)
}

test "markup that isn't a share of all the work is compared as a whole" {
  expect found_with_markup([",Tax,7,%,,"], [",Tax,7,%,,100"]) == "markup +$30.00"
  expect found_with_markup([",O&P,20,%,,"], [",O&P,,,,500"]) == "markup +$300.00"
  expect found_with_markup([",O&P,20,%,,"], [",O&P,5,HR,80,"]) == "markup +$200.00"
}

test "a percentage that's rounded another way is still of all the work" {
  expect found_with_markup([",Tax,7,%,,"], [",Tax,7,%,,140.01"]) == "markup_carried +$70.01"
}

test "markup is compared whatever room it's written under" {
  expect found_with_markup(["Den,O&P,,,,200"], ["Hall,O&P,,,,500"]) == "markup +$300.00"
}

test "markup that one side lacks isn't omitted work" {
  expect found_with_markup([], [",Contingency,5,%,,"]) == "markup +$100.00"
}

test "work that a bundle includes isn't called omitted when it's written under another room" {
  expect found([roof], [removal, shingles, "Exterior,Roofing felt,20,SQ,30,"])
    == "bundle_scope -$800.00, unresolved +$600.00"
  expect found([roof], ["Exterior,Shingles,20,SQ,300,"])
    == "unresolved -$8,000.00, unresolved +$6,000.00"
}

test "a bundle that's answered in its own room doesn't excuse another room" {
  expect found([roof], [roof, "Shed,Shingles,2,SQ,300,"]) == "omitted +$600.00, no_difference $0.00"
}

test "a bundle that's only half answered may include a room that the other side adds" {
  expect found([roof], ["Roof,Replace roof,10,SQ,400,", "Back slope,Shingles,10,SQ,300,"])
    == "measurement -$4,000.00, unresolved +$3,000.00"
}

test "work that the catalog doesn't know isn't called omitted, and nor is what it may include" {
  room = each("Roof", "General", "Exterior")
  expect found([roof], ["{room},New roof complete,,,,9000"])
    == "unresolved +$9,000.00, unresolved -$8,000.00"
}

test "unknown work casts no doubt on other rooms, or once it's matched" {
  tarp = "Den,Tarp,1,EA,50,"
  expect found([roof, "Den,Paint,1,SF,1,"], ["Den,Paint,1,SF,1,", tarp])
    == "omitted -$8,000.00, unresolved +$50.00, no_difference $0.00"
  expect found([tarp, "Den,Paint,1,SF,1,"], [tarp]) == "omitted -$1.00, no_difference $0.00"
}

const adjuster_paint = "Den,Paint,1000,SF,1,"
const contractor_paint = "Den,Paint,1500,SF,2,"

test "a named group is one difference, for what's left of its gap" {
  expect found([adjuster_paint, roof], [contractor_paint], ["Adjuster row 2,1200"])
    == "omitted -$8,000.00, settled $0.00"
  expect found([adjuster_paint, roof], [contractor_paint], ["Adjuster row 3,adjuster"])
    == "unit_price +$1,500.00, measurement +$500.00, settled $0.00"
  expect found(
    [adjuster_paint, ",O&P,10,%,,"],
    ["Den,Paint,1000,SF,2,", ",O&P,20,%,,"],
    ["Adjuster row 3,contractor"],
  ) == "unit_price +$1,000.00, markup +$200.00"
}

test "markup that isn't agreed is compared on the work now" {
  expect found(
    [adjuster_paint, ",O&P,10,%,,"],
    [contractor_paint, "Roof,Gutters,10,LF,10,", ",O&P,20,%,,"],
    ["Adjuster row 2,1200"],
  ) == "markup_rate +$130.00, omitted +$100.00, markup_carried +$10.00, settled $0.00"
}

// With no work left, 7% of all of it and 7% of its materials are both nothing.
test "an agreement doesn't turn a tax on materials into a percentage of all the work" {
  expect found(
    [adjuster_paint, ",Tax,7,%,,30"],
    ["Roof,Gutters,10,LF,10,", ",Tax,7,%,,"],
    ["Adjuster row 2,contractor"],
  ) == "omitted +$100.00, markup +$7.00, settled $0.00"
}

test "what an agreement leaves open is named as it would be for any other group" {
  expect found([adjuster_paint], [contractor_paint], ["Adjuster row 2,adjuster quantities"])
    == "unit_price +$1,000.00"
  expect found([adjuster_paint], [contractor_paint], ["Adjuster row 2,contractor prices"])
    == "measurement +$1,000.00"

  halves = ["Den,Paint,0.5,SF,1.01,", "Den,Paint,0.5,SF,1.01,"]
  side = each("adjuster", "contractor")
  expect found(["Den,Paint,1,SF,1.01,"], halves, ["Adjuster row 2,{side} quantities"])
    == "rounding +$0.01"
}
