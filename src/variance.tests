import ./samples { lines_of }

fn split(adjuster: [Str], contractor: [Str]) -> Text? {
  found = try of(lines_of(:adjuster, adjuster) + lines_of(:contractor, contractor))
  "measurement {found.measurement.text()}, price {found.price.text()}, by {found.priced_by.name}"
}

const roof = "Roof,Replace roof,20,SQ,400,"

test "the extra quantity is valued at the adjuster's price" {
  expect split(["Den,Paint,100,SF,1,"], ["Den,Paint,12,SY,13.50,"])
    == "measurement 8, price 54, by adjuster"
}

test "several lines for one task are stretched together" {
  expect split(["Den,Paint,100,SF,1,", "Den,Paint,100,SF,2,"], ["Den,Paint,100,SF,2,"])
    == "measurement -150, price 50, by adjuster"
}

test "a bundle is stretched if its tasks all differ alike" {
  itemized = [
    "Roof,RFG TEAR,24,SQ,70,",
    "Roof,Roofing felt,6,roll,160,",
    "Roof,Shingles,2400,SF,3,",
  ]
  expect split([roof], itemized) == "measurement 1,600, price 240, by adjuster"
}

test "otherwise the itemized side's prices are used" {
  itemized = ["Roof,RFG TEAR,20,SQ,70,", "Roof,Roofing felt,20,SQ,40,", "Roof,Shingles,23,SQ,300,"]
  expect split([roof], itemized) == "measurement 900, price 200, by contractor"
}

test "a task that's charged on top of its bundle is a larger quantity" {
  expect split([roof], [roof, "Roof,Roofing felt,20,SQ,40,"])
    == "measurement 800, price 0, by contractor"
}

test "a bundle with no quantities is compared with the same bundle" {
  expect split(
    ["Kitchen,Cabinets and counters,1,EA,5000,"],
    ["Kitchen,Cabinets and counters,1,EA,6000,"],
  ) == "measurement 0, price 1,000, by adjuster"
}

test "a quantity of nothing is valued at the other side's price" {
  expect split(["Den,Paint,0,SF,1,"], ["Den,Paint,10,SF,2,"])
    == "measurement 20, price 0, by contractor"
}

test "units that don't convert aren't split" {
  expect split(["Den,Paint,100,SF,1,"], ["Den,Paint,3,HR,50,"]) is none
  expect split(["Roof,Replace roof,1,EA,9000,"], ["Roof,Shingles,20,SQ,300,"]) is none
}

test "overlapping bundles at the same prices differ only in measurement" {
  adjuster = ["Den,Replace ceiling,100,SF,6,", "Den,Prime and paint,300,SF,2,"]
  contractor = ["Den,Prime and paint,310,SF,2,", "Den,Replace ceiling,120,SF,6,"]
  expect split(adjuster, contractor) == "measurement 140, price 0, by adjuster"
}

test "so do a bundle and all of its tasks" {
  tasks = ["Den,Primer,10,SF,1,", "Den,Paint,10,SF,3,"]
  expect split(tasks + ["Den,Prime and paint,50,SF,2,"], tasks + ["Den,Prime and paint,80,SF,2,"])
    == "measurement 60, price 0, by adjuster"
}

test "bundles that can't be stretched to each other aren't split" {
  adjuster = ["Den,Replace ceiling,100,SF,6,", "Den,Primer,50,SF,1,"]
  contractor = ["Den,Prime and paint,80,SF,2,", "Den,Drywall,100,SF,3,"]
  expect split(adjuster, contractor) is none
}
