import ./samples { lines_of }

// What a markup comes to on so many cents of work, if its estimate had `written` dollars of it.
fn followed(written: Str, row: Str, work: Int) -> Int? {
  lines = lines_of(:adjuster, ["Den,Paint,,,,{written}", row])
  follow(lines[1], work, Subtotals { adjuster: lines[0].amount, contractor: 0 })
}

test "a percentage of all the work is worked out again, even if it was rounded another way" {
  expect followed("1000", ",O&P,20,%,,", 150_000) == 30_000
  expect followed("1000", ",O&P,20,%,,200.01", 900_000) == 180_000
  expect followed("0", ",O&P,20,%,,", 150_000) == 30_000
}

test "a percentage that isn't of all the work moves in proportion to the work" {
  expect followed("9000", ",Tax,7,%,,252", 980_000) == 27_440
  expect followed("1000", ",O&P,20,%,,200.02", 900_000) == 180_018
  expect followed("9000", "Den,Tax,7,%,,252", 0) == 0
}

test "a percentage that isn't of all the work keeps its amount if its estimate had no work" {
  expect followed("0", ",Tax,7,%,,252", 980_000) == 25_200
}

test "any percentage keeps its amount while the work is as written" {
  expect followed("1000", ",O&P,20,%,,200.01", 100_000) == 20_001
  expect followed("1000", ",Tax,7,%,,30", 100_000) == 3000
}

test "half a cent of a percentage is rounded away from zero" {
  sign = each(1, -1)
  expect followed("1000", ",O&P,10,%,,", sign * 105) == sign * 11
  expect followed("1000", ",Tax,7,%,,10", sign * 250) == sign * 3
}

test "markup in dollars never follows" {
  expect followed("1000", each(",O&P,,LS,,200", ",O&P,2,HR,100,"), 500_000) == 20_000
}

test "an amount that's too large has no answer" {
  expect followed("0.01", each(",O&P,500,%,,", ",Tax,7,%,,10"), Int.max_value()) is none
}
