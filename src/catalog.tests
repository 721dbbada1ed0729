import ./recipes { Recipes, Work, bundles }
import ./samples { example_catalog }

fn unpacked(catalog: Catalog, description: Str, quantity: Int, unit: Str) -> Text {
  contents = catalog.unpack(description, Measure { quantity: Fraction(quantity), unit })
  contents.parts.map(part => "{part.task}: {part.measure?.text() else "?"}").join(", ")
}

fn refusal(source: Str) -> Text {
  _ = read(source) catch e { return e.message }
  "accepted"
}

test "a task is found by an alias, and converted to its own unit" {
  catalog = example_catalog()
  expect unpacked(catalog, "tear-off SHINGLES", 2450, "SF") == "Shingle removal: 24.5 SQ"
  expect unpacked(catalog, "Felt underlayment", 6, "ROLL") == "Roofing felt: 24 SQ"
}

test "another unit is counted as it's written, even if it's a standard one" {
  catalog = read(`{"tasks": [{"name": "Gravel", "unit": "SF", "other_units": {"CY": 80}}]}`)
  expect unpacked(catalog, "Gravel", 2, "CY") == "Gravel: 160 SF"
}

test "a size that's given for SQ serves for SF too" {
  catalog = read(`{"tasks": [{"name": "Felt", "unit": "roll", "other_units": {"SQ": 0.25}}]}`)
  expect unpacked(catalog, "Felt", 2600, "SF") == "Felt: 6.5 ROLL"
}

test "a unit's own size comes before one that it converts to" {
  catalog =
    read(`{"tasks": [{"name": "Felt", "unit": "roll", "other_units": {"SF": 0.01, "SQ": 2}}]}`)
  expect unpacked(catalog, "Felt", 1, "SQ") == "Felt: 2 ROLL"
  expect unpacked(catalog, "Felt", 100, "SY") == "Felt: 9 ROLL"
}

test "a bundle unpacks to its tasks, through inner bundles" {
  catalog = example_catalog()
  expect unpacked(catalog, "Carpet and pad", 90, "SF") == "Carpet: 90 SF, Carpet pad: 90 SF"
  expect unpacked(catalog, "Replace ceiling", 2, "SY")
    == "Drywall removal: 18 SF, Drywall: 18 SF, Primer: 18 SF, Paint: 18 SF"
}

test "a task that a bundle reaches twice is added up, unless a quantity is missing" {
  source = `
    {"tasks": [{"name": "a", "unit": "SF"}, {"name": "b", "unit": "LF"}],
    "bundles": [
      {"name": "outer", "unit": "EA", "includes": [
        {"item": "inner", "quantity": 2}, {"item": "a", "quantity": 0.5}, {"item": "b"}]},
      {"name": "inner", "unit": "EA", "includes": [
        {"item": "a", "quantity": 3}, {"item": "b", "quantity": 1}]}]}
    `
  catalog = read(source)
  expect unpacked(catalog, "outer", 10, "EA") == "a: 65 SF, b: ?"
}

test "a quantity that can't be converted keeps its own unit" {
  catalog = example_catalog()
  expect unpacked(catalog, "Paint", 3, "HR") == "Paint: 3 HR"
  expect unpacked(catalog, "Cabinets and counters", 1, "EA")
    == "Cabinets: 1 EA of Cabinets and counters, Countertop: 1 EA of Cabinets and counters"
}

test "a lump sum's tasks have no quantities" {
  parts = example_catalog().unpack("Replace roof", none).parts
  expect parts.size == 3 and parts.all(part => part.measure is none)
}

test "work that isn't in the catalog is a task of its own" {
  expect unpacked(example_catalog(), "Blue Tarp", 2, "SQ") == "blue tarp: 200 SF"
  expect example_catalog().unpack("Blue Tarp", none).form is :unknown
}

test "rooms and markups have aliases" {
  catalog = example_catalog()
  expect catalog.room_key("MBR") == catalog.room_key("primary  bedroom")
  expect catalog.unpack_markup("O & P").name == "Overhead and profit"
  expect catalog.has_markup("tax") and not catalog.has_markup("Paint")
}

test "General is the whole house even where it's another name's alias" {
  catalog = read(`{"rooms": [{"name": "Whole house", "aliases": ["General"]}]}`)
  expect catalog.room_key(each("Whole house", "General")) == whole_house
}

test "a catalog that contradicts itself is refused" {
  expect refusal(
    `{"tasks": [{"name": "a", "unit": "SF"}, {"name": "b", "unit": "SF", "aliases": ["A"]}]}`
  ) == `the name "A" is used twice`
  expect refusal(`{"tasks": [{"name": "a", "unit": "SF"}], "markups": [{"name": "a"}]}`)
    == `the markup "a" shares a name with a task or a bundle`
  expect refusal(`{"tasks": [{"name": "a", "unit": "SF", "other_units": {"SQ": 90}}]}`)
    == `"a" already has a size for "SQ"`
  expect refusal(`{"bundles": [{"name": "a", "unit": "SF", "includes": [{"item": "b"}]}]}`)
    == `"a" includes "b", which isn't a task or a bundle`
  expect refusal(`{"bundles": [{"name": "a", "unit": "SF", "includes": [{"item": "a"}]}]}`)
    == `"a" includes itself`
}

test "an empty bundle, a zero quantity and a misspelled field are refused" {
  expect refusal(`{"bundles": [{"name": "a", "unit": "SF", "includes": []}]}`)
    .contains("has to include something")
  expect refusal(`{"tasks": [{"name": "a", "unit": "SF", "other_units": {"roll": 0}}]}`)
    .contains("must be more than 0")
  expect refusal(`{"bundels": []}`).contains("bundels")
}

type Lots = Int where -9 <= it <= 9

table Named | symbol: Str {
  feet      | "SF"
  squares   | "SQ"
  yards     | "CY"
  cubic     | "CF"
  roll      | "ROLL"
}

test "a quantity unpacks alike in all the units that convert, whichever the catalog names" (
  own: Named,
  other: Named,
  lots: Lots,
) {
  one = Measure { quantity: Fraction(1), unit: own.symbol }
  if one.count_in(other.symbol) is not none { return }  // Such a catalog is refused.

  source = `
    {"tasks": [{"name": "a", "unit": "OWN", "other_units": {"OTHER": 3}}],
     "bundles": [{"name": "b", "unit": "OWN", "includes": [{"item": "a", "quantity": 2}]}]}
    `
  known = read(source.replace("OWN", own.symbol).replace("OTHER", other.symbol))
  item = each("a", "b")
  expect unpacked(known, item, 9 * lots, "SQ") == unpacked(known, item, 900 * lots, "SF")
  expect unpacked(known, item, 9 * lots, "SQ") == unpacked(known, item, 100 * lots, "SY")
  expect unpacked(known, item, lots, "CY") == unpacked(known, item, 27 * lots, "CF")
}

test "any bundle unpacks to just the tasks that it includes, in their quantities" (
  drawn: Recipes,
  lots: Lots,
) {
  known = drawn.catalog()
  for bundle in bundles {
    included = drawn.tasks_of(bundle)
    lump_sum = known.unpack(bundle.item, none)
    expect lump_sum.parts.map(part => part.task).sorted()
      == included.map(task => Text(task.item)).sorted()
    expect lump_sum.form is :bundle and lump_sum.parts.all(part => part.measure is none)

    written = Measure { quantity: Fraction(lots), unit: bundle.unit }
    parts = known.unpack(bundle.alias(), written).parts
    expect parts.size == included.size
    for task in included {
      part = parts.first_where(part => part.task == task.item) else panic("a task was lost")
      if included.all(other => drawn.count(bundle, other) is none) {
        expect part.measure?.unit == "SF of {bundle.item}"
      } else {
        expect part.measure == drawn.count(bundle, task)
          .map(count => Measure { quantity: Fraction(count * lots), unit: task.unit })
      }
    }
  }
}
