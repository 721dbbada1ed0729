import ./spreadsheet { InvalidRow }

test "the file is read as an estimate is" {
  source = "\u{feff}\r\nNote,AGREED, Line \r\nmet on site,\"$4,500\",Contractor row 5\r\n,,\r\n"
    + ", adjuster ,Adjuster row 3\r\n"
  expect read(source) == [
    Agreement { row: 3, line: (:contractor, 5), terms: :amount(450000) },
    Agreement { row: 5, line: (:adjuster, 3), terms: :figures(:adjuster) },
  ]
}

test "a file with only its headings agrees nothing" { expect read("line,agreed\n").is_empty() }

fn refusal(source: Str) -> Text {
  _ = read(source) catch InvalidRow(e) { return "{e.row}: {e.message}" }
  "accepted"
}

test "a file of the wrong shape is refused" {
  expect refusal("") == `1: there's no "line" column`
  expect refusal("line,note\n") == `1: there's no "agreed" column`
  expect refusal("line,agreed,Line\n") == `1: two columns could be the "line" column`
  expect refusal("line,agreed\nAdjuster row 2,$4,500\n")
    == "2: a row has a different number of cells than the header"
}

test "a line or a value that can't be read is refused" {
  expect refusal("line,agreed\n\nRoof,adjuster\n")
    == `3: the line "Roof" isn't on the sheet (write it as in "Adjuster row 2")`
  expect refusal("line,agreed\nAdjuster row 2,half\n").starts_with(`2: "half" isn't an amount`)
  expect refusal("line,agreed\nAdjuster row 2,\n").starts_with(`2: "" isn't an amount`)
}

test "the sheet's own wording means the same as the short one" {
  side = each("adjuster", "Contractor")
  (short, long) = each(("", "figures"), ("quantities", "quantities"), ("prices", "PRICES."))
  terms = read_terms("{side} {short}") else panic("the short wording is read")
  expect read_terms("{each("", "the ", "The  ")}{side}{each("'s", "’s", "'S")} {long}") == terms
}

test "an agreement is read only in its short wording or the sheet's own" {
  value = each(
    "the adjuster",
    "adjuster's",
    "the adjuster's",
    "adjuster figures",
    "the adjuster prices",
    "adjusters prices",
    "adjusters' prices",
    "the adjuster's estimate",
    "the owner's prices",
    "the the adjuster's prices",
    "the prices",
    "the $500",
    "the adjuster's quantities and the contractor's prices",
  )
  expect read_terms(value) is none
}
