import ./catalog { Catalog }
import ./samples { Estimates, example_catalog }

fn split(adjuster: [Str], contractor: [Str], known: Catalog = example_catalog()) -> Text? {
  found = try of(Estimates(adjuster, contractor, known).lines)
  side = found.valuation.priced_by
  "measurement {found.measurement.text()}, price {found.price.text()}, by {side.name}"
}

const roof = "Roof,Replace roof,20,SQ,400,"

test "the extra quantity is valued at the adjuster's price" {
  expect split(["Den,Paint,100,SF,1,"], ["Den,Paint,12,SY,13.50,"])
    == "measurement 8, price 54, by adjuster"
}

test "several lines for one task are stretched together" {
  expect split(["Den,Paint,100,SF,1,", "Den,Paint,100,SF,2,"], ["Den,Paint,100,SF,2,"])
    == "measurement -150, price 50, by adjuster"
}

test "lines that call one task by different names are stretched together" {
  expect split(["Den,Primer,100,SF,1,", "Den,Seal and prime,100,SF,2,"], ["Den,Primer,100,SF,2,"])
    == "measurement -150, price 50, by adjuster"
}

test "work isn't stretched into a deduction" {
  expect split(["Den,Paint,10,SF,1,"], ["Den,Paint,-10,SF,1,"]) is none
}

test "a deduction at another price doesn't change what more of the work costs" {
  cabinets = "Kitchen,Cabinets,14,LF,210,"
  expect split([cabinets, "Kitchen,Cabinets,-12,LF,50,"], [cabinets])
    == "measurement 2,520, price -1,920, by adjuster"
}

test "a task that's all deducted from a bundle is 0 on both sides" {
  deducted = [roof, "Roof,RFG TEAR,-20,SQ,70,"]
  itemized = ["Roof,Roofing felt,24,SQ,40,", "Roof,Shingles,24,SQ,300,"]
  expect split(deducted, itemized) == "measurement 1,320, price 240, by adjuster"
  expect split(itemized, deducted) == "measurement -1,360, price -200, by adjuster"
}

test "a bundle is stretched if its tasks all differ alike" {
  itemized = [
    "Roof,RFG TEAR,24,SQ,70,",
    "Roof,Roofing felt,6,roll,160,",
    "Roof,Shingles,2400,SF,3,",
  ]
  expect split([roof], itemized) == "measurement 1,600, price 240, by adjuster"
}

test "the itemized side's prices are used if a bundle's tasks don't all differ alike" {
  itemized = ["Roof,RFG TEAR,20,SQ,70,", "Roof,Roofing felt,20,SQ,40,", "Roof,Shingles,23,SQ,300,"]
  expect split([roof], itemized) == "measurement 900, price 200, by contractor"
}

test "the other side's prices are used if a bundle with a task that it lacks would be stretched" {
  ceiling = "Den,Replace ceiling,180,SF,5.60,"
  expect split([ceiling], ["Den,Paint,600,SF,1.05,"])
    == "measurement 441, price -819, by contractor"
  expect split([ceiling], ["Den,Prime and paint,80,SF,2,"])
    == "measurement -200, price -648, by contractor"
}

test "a bundle with an unshared task values a measurement if the other side's prices don't fit" {
  nothing = ["Roof,Shingles,1,SQ,300,", "Roof,Shingles,-1,SQ,300,"]
  expect split([roof], nothing) == "measurement -8,000, price 0, by adjuster"
  expect split(nothing, [roof]) == "measurement 8,000, price 0, by contractor"
}

// Each of these bundles has paint, and a task that the other lacks.
fn split_of_finishes(adjuster: [Str], contractor: [Str]) -> Text? {
  source = `
    {"tasks": [{"name": "Paint", "unit": "SF"}, {"name": "Drywall", "unit": "SF"},
       {"name": "Trim", "unit": "LF"}],
     "bundles": [
       {"name": "Ceiling", "unit": "SF",
        "includes": [{"item": "Drywall", "quantity": 1}, {"item": "Paint", "quantity": 1}]},
       {"name": "Finish", "unit": "SF",
        "includes": [{"item": "Trim"}, {"item": "Paint", "quantity": 1}]}]}
    `
  split(adjuster, contractor, catalog.read(source))
}

test "the adjuster's bundle values a measurement if each side's has an unshared task" {
  expect split_of_finishes(["Den,Ceiling,100,SF,5,"], ["Den,Finish,300,SF,2,"])
    == "measurement 1,000, price -900, by adjuster"
}

test "bundles with unshared tasks stay as they are if an itemized line can take the difference" {
  with_paint = ["Den,Ceiling,100,SF,5,", "Den,Paint,50,SF,1,"]
  finish = ["Den,Finish,300,SF,2,"]
  expect split_of_finishes(with_paint, finish) == "measurement 150, price -100, by adjuster"
  expect split_of_finishes(finish, with_paint) == "measurement -150, price 100, by contractor"
}

test "a task with no quantity in its bundle is one that the other side can lack" {
  expect split_of_finishes(["Den,Finish,100,SF,2,"], ["Den,Paint,300,SF,1,"])
    == "measurement 200, price -100, by contractor"
}

test "a task that's charged on top of its bundle is a larger quantity" {
  expect split([roof], [roof, "Roof,Roofing felt,20,SQ,40,"])
    == "measurement 800, price 0, by contractor"
}

test "a bundle with no quantities is compared with the same bundle" {
  expect split(
    ["Kitchen,Cabinets and counters,1,EA,5000,"],
    ["Kitchen,Cabinets and counters,1,EA,6000,"],
  ) == "measurement 0, price 1,000, by adjuster"
}

test "a quantity that nets to nothing is valued at the other side's price" {
  expect split(["Den,Paint,5,SF,1,", "Den,Paint,-5,SF,1,"], ["Den,Paint,10,SF,2,"])
    == "measurement 20, price 0, by contractor"
}

test "units that don't convert aren't split" {
  expect split(["Den,Paint,100,SF,1,"], ["Den,Paint,3,HR,50,"]) is none
  expect split(["Roof,Replace roof,1,EA,9000,"], ["Roof,Shingles,20,SQ,300,"]) is none
}

test "a group isn't split if only some of its units convert" {
  bundle = "Den,Prime and paint,100,SF,2,"
  itemized: List<Str> = ["Den,Primer,120,SF,1,", "Den,Paint,3,HR,50,"]
  expect split([bundle], itemized) is none
  expect split([bundle], itemized + ["Den,Paint,120,SF,1,"]) is none
  expect split(itemized + ["Den,Paint,120,SF,1,"], [bundle]) is none
}

test "overlapping bundles at the same prices differ only in measurement" {
  adjuster = ["Den,Replace ceiling,100,SF,6,", "Den,Prime and paint,300,SF,2,"]
  contractor = ["Den,Prime and paint,310,SF,2,", "Den,Replace ceiling,120,SF,6,"]
  expect split(adjuster, contractor) == "measurement 140, price 0, by adjuster"
}

test "a bundle beside all of its tasks, at the same prices, differs only in measurement" {
  tasks = ["Den,Primer,10,SF,1,", "Den,Paint,10,SF,3,"]
  expect split(tasks + ["Den,Prime and paint,50,SF,2,"], tasks + ["Den,Prime and paint,80,SF,2,"])
    == "measurement 60, price 0, by adjuster"
}

test "a bundle that only one side has stays as it is, if that side's tasks can be stretched" {
  adjuster = ["Den,Prime and paint,50,SF,2,", "Den,Primer,10,SF,1,", "Den,Paint,10,SF,3,"]
  expect split(adjuster, ["Den,Primer,70,SF,1,", "Den,Paint,80,SF,3,"])
    == "measurement 70, price 100, by adjuster"
}

test "the same quantities aren't a measurement because one side has more of them in a bundle" {
  adjuster = ["Den,Prime and paint,100,SF,1.50,", "Den,Primer,10,SF,1,", "Den,Paint,10,SF,1,"]
  contractor = ["Den,Prime and paint,10,SF,2,", "Den,Primer,100,SF,0.75,", "Den,Paint,100,SF,0.75,"]
  expect split(adjuster, contractor) == "measurement 0, price 0, by adjuster"
}

test "prices that would make less work cost more give way to the other side's" {
  mixed = ["Den,Prime and paint,10,SF,5,", "Den,Primer,90,SF,1,", "Den,Paint,90,SF,1,"]
  less = ["Den,Prime and paint,80,SF,3,", "Den,Primer,10,SF,1,", "Den,Paint,10,SF,2,"]
  expect split(mixed, less) == "measurement -30, price 70, by contractor"
}

test "a group isn't split if both sides' prices would make less work cost more" {
  mixed = ["Den,Prime and paint,10,SF,5,", "Den,Primer,90,SF,1,", "Den,Paint,90,SF,1,"]
  less = ["Den,Prime and paint,80,SF,5,", "Den,Primer,10,SF,1,", "Den,Paint,10,SF,1,"]
  expect split(mixed, less) is none and split(less, mixed) is none
}

test "a group isn't split if its lines' rounded cents would make less work cost more" {
  halves = ["Den,Paint,0.5,SF,1.01,", "Den,Paint,0.5,SF,1.01,"]
  expect split(["Den,Paint,1.001,SF,1.01,"], halves) is none
}

test "where one quantity is larger and another smaller, a measurement can trade tasks for a bundle" {
  mixed = ["Den,Prime and paint,10,SF,5,", "Den,Primer,90,SF,1,", "Den,Paint,90,SF,1,"]
  uneven = ["Den,Prime and paint,80,SF,5,", "Den,Primer,10,SF,1,", "Den,Paint,21,SF,1,"]
  expect split(mixed, uneven) == "measurement 201, price 0, by adjuster"
}

test "bundles that can't be stretched to each other aren't split" {
  adjuster = ["Den,Replace ceiling,100,SF,6,", "Den,Primer,50,SF,1,"]
  contractor = ["Den,Prime and paint,80,SF,2,", "Den,Drywall,100,SF,3,"]
  expect split(adjuster, contractor) is none
}
