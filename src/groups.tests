import ./samples { Estimates }

fn lump_sums(items: [Str]) -> List<Text> { items.map(item => "{item},,,,1") }

// Names each line by its side and its position, as in a1.
fn labels(lines: [Line]) -> Text {
  lines.map(line => "{line.side.name[..1]}{line.row - 1}").join(" ")
}

fn aligned(adjuster: [Str], contractor: [Str]) -> Text {
  grouped(lump_sums(adjuster), lump_sums(contractor))
}

fn grouped(adjuster: [Str], contractor: [Str] = []) -> Text {
  alignment = Estimates(adjuster, contractor).alignment()
  [alignment.matched, alignment.one_sided]
    .map(groups => groups.map(group => labels(group)).join(", "))
    .join(" | ")
}

test "a bundle is grouped with the lines that it includes" {
  expect aligned(["Roof,Replace roof"], ["Roof,RFG TEAR", "Roof,Ridge vent", "Roof,Shingles"])
    == "a1 c1 c3 | c2"
}

test "bundles that overlap make one group" {
  expect aligned(["Den,Prime and paint", "Den,Drywall"], ["Den,Replace ceiling", "Den,Paint"])
    == "a1 a2 c1 c2 | "
}

test "work in different rooms is kept apart" {
  expect aligned(["Den,Paint", "Hall,Paint"], ["Hall,Paint", "Porch,Paint", "Den,Paint"])
    == "a1 c3, a2 c1 | c2"
}

test "work for the whole house meets that work in every room" {
  expect aligned(["General,Paint"], ["Hall,Paint", "Den,Prime and paint", "Den,Carpet"])
    == "a1 c1 c2 | c3"
}

test "lines of one estimate aren't grouped with each other alone" {
  expect aligned(["Roof,Replace roof", "Roof,Roofing felt"], ["Roof,Shingles"]) == "a1 c1 | a2"
}

test "work that isn't in the catalog meets the same words" {
  expect aligned(["Roof,Blue tarp", "Roof,Flashing"], ["Roof,blue-tarp"]) == "a1 c1 | a2"
}

test "a deduction joins its own side's work in its room, and under General" {
  work: List<Str> = ["Den,Prime and paint,9,SF,2,", "Hall,Paint,9,SF,1,", "Den,Carpet,9,SF,3,"]
  expect grouped(work + ["Den,Paint,-1,SF,1,"]) == " | a1 a4, a2, a3"
  expect grouped(work + ["General,Paint,-1,SF,1,"]) == " | a1 a2 a4, a3"
  expect grouped(["Den,Paint,-1,SF,1,", "General,Paint,,,,9"]) == " | a1 a2"
}

test "neither a credit nor a negative markup joins its own side's lines" {
  expect grouped(["Den,Paint,9,SF,1,", "Den,Paint,,,,-5"]) == " | a1, a2"
  expect grouped([",O&P,9,HR,1,", ",O&P,-1,HR,1,"]) == " | a1, a2"
}
