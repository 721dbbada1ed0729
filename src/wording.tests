import ./samples { example_catalog, lines_of }

// Everything that's said about the largest difference.
fn said(adjuster: [Str], contractor: [Str]) -> List<Text> {
  lines = lines_of(:adjuster, adjuster) + lines_of(:contractor, contractor)
  paired = rooms.pair(lines, example_catalog(), [])
  largest = differences.find(lines, paired)[0]
  [subject(largest.lines, paired)] + reasons(largest) + scope_notes(largest.lines)
}

test "a measurement gives both quantities in the catalog's unit" {
  expect said(
    ["MBR,Carpet and pad,10,SY,36,"],
    ["Master bedroom,Carpet,99,SF,3,", "MBR,Carpet pad,11,SY,9,"],
  )
    == [
      "MBR: Carpet and pad",
      "Carpet, Carpet pad: the adjuster has 90 SF, and the contractor 99 SF.",
      "Valued at the adjuster's prices.",
    ]
}

test "a price is shown at one side's quantities" {
  expect said(["Den,Paint,100,SF,1,"], ["Den,Paint,110,SF,2,"])[1]
    == "At the contractor's quantities, the adjuster's prices come to $110.00, against the contractor's $220.00."
  expect said(["Den,Prime and paint,100,SF,1,"], ["Den,Primer,100,SF,1,", "Den,Paint,110,SF,2,"])[1]
    == "At the adjuster's quantities, the contractor's prices come to $300.00, against the adjuster's $100.00."
}

test "a lump sum says what else it includes" {
  expect said(["Den,Prime and paint,,,,500"], ["Den,Paint,100,SF,2,"]).last()
    == "The adjuster's bundle also includes: Primer."
}

test "a task that's charged on top of its bundle is pointed out" {
  bundle = "Den,Prime and paint,100,SF,2,"
  expect said([bundle], [bundle, "Den,Primer,100,SF,1,"]).last()
    == "The contractor has this both in a bundle and on its own: Primer."
}

test "units that don't convert are both shown" {
  expect said(["Den,Paint,100,SF,1,"], ["Den,Paint,3,HR,50,"])[1]
    == "Paint: the adjuster has 100 SF, and the contractor 3 HR."
}

test "a doubt names the line to look at" {
  expect said(["Roof,Gutters,100,LF,9,"], ["Roof,Exterior repairs,,,,500"])[1]
    == "This may be part of the contractor's row 2 (Roof: Exterior repairs), which isn't in the catalog."
}

test "markup that has no counterpart says only that the name is missing" {
  expect said(["Den,Paint,100,SF,1,"], ["Den,Paint,100,SF,1,", ",Supervision,5,%,,"])
    == ["Supervision", "The adjuster has no markup by this name."]
}
