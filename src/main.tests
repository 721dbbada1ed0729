// Runs the real main on a simulated machine, and tests its command line and exit codes. The files
// in command/ use these helpers to test its rules, a subject to a file.
import server/scenarios { CommandResult, run_command, start_command, write_file }
import ./samples { agreed_csv, csv_of, example_json, house_catalog }

const adjuster_csv: [u8] = embed "../example/adjuster.csv"
const contractor_csv: [u8] = embed "../example/contractor.csv"
const example_sheet: [u8] = embed "../example/sheet.txt"
pub const compare = "a.csv c.csv --catalog catalog.json"

pub fn with_files(adjuster: [u8], contractor: [u8], catalog: [u8], scene: fn()) {
  scenarios.run(
    main,
    autostart: false,
    files: [("a.csv", adjuster), ("c.csv", contractor), ("catalog.json", catalog)],
    scene,
  )
}

pub fn with_example(scene: fn()) {
  with_files(adjuster_csv, contractor_csv, example_json, scene)
}

pub fn with_estimates(
  adjuster: [Str],
  contractor: [Str],
  catalog: [u8] = house_catalog(),
  scene: fn(),
) {
  with_files(csv_of(adjuster), csv_of(contractor), catalog, scene)
}

pub fn expect_sheet(printed: Str) {
  expect run_command(compare) == CommandResult { stdout: "{printed}\n" }
}

pub fn next_round(agreed: Str) -> CommandResult {
  write_file("agreed.csv", agreed)
  run_command("{compare} --agreed agreed.csv")
}

pub fn expect_next_sheet(agreed: Str, printed: Str) {
  expect next_round(agreed) == CommandResult { stdout: "{printed}\n" }
}

pub fn expect_refusal(agreed: [Str], message: Str) {
  expect next_round(agreed_csv(agreed))
    == CommandResult { exit_code: 1, stderr: "reconcile: agreed.csv: {message}\n" }
}

test "the example prints its sheet" with scenarios {
  with_example(() => {
    expect run_command(compare) == CommandResult { stdout: example_sheet.utf8_lossy() }
  })
}

test "two empty estimates have no gap" with scenarios {
  with_example(() => {
    write_file("empty.csv", csv_of([]))
    printed = run_command("empty.csv empty.csv -c catalog.json").stdout
    expect printed.contains("Gap                    $0.00") and not printed.contains("DIFFERENCES")
  })
}

test "an estimate's text can't control the terminal" with scenarios {
  with_example(() => {
    write_file("a.csv", csv_of(["D\u{1b}en,Ta\u{1b}rp,10,SF,1,"]))
    write_file("c.csv", csv_of(["D\u{1b}en,Ta\u{1b}rp,20,SF,1,"]))
    printed = run_command(compare).stdout
    expect printed.contains("Measurement  D") and not printed.contains("\u{1b}")
  })
}

test "a mistake in an input ends with 1, and says where it is" with scenarios {
  with_example(() => {
    write_file("c.csv", csv_of(["Den,Paint,10,SF,,"]))
    expect run_command(compare) == CommandResult {
      exit_code: 1,
      stderr: "reconcile: c.csv: row 2: it needs a unit price or an amount\n",
    }

    write_file("catalog.json", `{"tasks": [{"name": "Paint"}]}`)
    expect run_command(compare) == CommandResult {
      exit_code: 1,
      stderr: "reconcile: catalog.json: \"tasks[0].unit\": is needed\n",
    }
  })
}

test "a difference that's too large to work out ends with 1" with scenarios {
  with_estimates(["Den,Paint,1,SF,9000000000000,"], ["Den,Paint,9000000000000,SF,1,"], () => {
    expect run_command(compare) == CommandResult {
      exit_code: 1,
      stderr: "reconcile: the adjuster's row 2: the difference is too large to work out\n",
    }
  })
}

test "a mistake on the command line ends with 2" with scenarios {
  with_example(() => {
    expect run_command("a.csv x -c catalog.json")
      == CommandResult { exit_code: 2, stderr: "reconcile: \"x\": no such file or folder\n" }
    expect run_command("{compare} --pair Roof=Attic") == CommandResult {
      exit_code: 2,
      stderr: "reconcile: --pair: neither estimate has a room \"Attic\"\n",
    }

    expect run_command("{compare} --pair Roof").exit_code == 2
    expect run_command("a.csv c.csv").exit_code == 2
    expect run_command("--help").stdout.contains("usage")
  })
}

test "a second --agreed or --catalog is refused, but other options may be repeated" with scenarios {
  with_example(() => {
    write_file("call1.csv", agreed_csv(["Adjuster row 2,contractor"]))
    write_file("call2.csv", agreed_csv(["Adjuster row 3,adjuster"]))
    for (more, option) in [
      ("--agreed call1.csv --agreed call2.csv", "--agreed"),
      ("--agreed=call1.csv --agreed call1.csv", "--agreed"),
      ("--catalog catalog.json", "--catalog"),
      ("-c catalog.json", "--catalog"),
    ] {
      run = run_command("{compare} {more}")
      expect run.exit_code == 2 and run.stdout == ""
      expect run.stderr.contains("{option} was given twice")
    }

    expect run_command("{compare} --no-guess --no-guess") == run_command("{compare} --no-guess")
  })
}

test "a reader that goes away ends the tool with 141" with scenarios {
  with_example(() => {
    process = start_command(compare)
    process.close_output()
    expect process.wait_for_exit(1m) == 141
  })
}

const adjuster_house: List<Str> = [
  "Roof,Replace roof,24,SQ,410,",
  "Roof,Gutters,120,LF,8.50,",
  "Kitchen,Cabinets,14,LF,210,",
  "Den,Paint,400,SF,1,",
  ",O&P,20,%,,",
]

const contractor_house: List<Str> = [
  "Roof,Tear off,26,SQ,85,",
  "Roof,Felt,26,SQ,37.50,",
  "Roof,Shingles,2600,SF,3.45,",
  "Kitchen,Cabinets,,LS,,5200",
  "Den,Paint,400,SF,1.25,",
  "Den,Drywall,100,SF,3,",
  ",O&P,25,%,,",
]

test "--agreed prints the gap that's left, and what's agreed in the order named" with scenarios {
  with_estimates(adjuster_house, contractor_house, () => {
    agreed = """
      line,agreed,note
      Contractor row 5,"$4,500.00",met on site
      Adjuster row 3,adjuster,
      Contractor row 7,adjuster,old damage
      """
    expect_next_sheet(agreed, """
      NEGOTIATION SHEET

                             As written         Now
      Adjuster's estimate    $17,040.00  $18,912.00
      Contractor's estimate  $22,693.75  $22,718.75
      Gap                    +$5,653.75  +$3,806.75

      A plus means that the contractor is higher, and a minus that the adjuster is.

      WHERE THE GAP COMES FROM

      Omitted work       $0.00
      Measurement     +$820.00
      Unit price    +$1,595.00
      Markup        +$1,391.75
      Total         +$3,806.75

      DIFFERENCES, LARGEST FIRST

      1. +$1,495.00  Unit price  Roof: Replace roof
          At the contractor's quantities, the adjuster's prices come to $10,660.00, against the
          contractor's $12,155.00.
            Adjuster row 2    Replace roof  24 SQ at $410.00   $9,840.00
            Contractor row 2  Tear off      26 SQ at $85.00    $2,210.00
            Contractor row 3  Felt          26 SQ at $37.50      $975.00
            Contractor row 4  Shingles      2,600 SF at $3.45  $8,970.00

      2. +$908.75  Markup  O&P
          The rates differ. This is what that comes to on the contractor's work.
          The adjuster is now at $3,152.00, and the contractor at $4,543.75.
            Adjuster row 6    O&P  20%  $2,840.00
            Contractor row 8  O&P  25%  $4,538.75

      3. +$820.00  Measurement  Roof: Replace roof
          Tear off, Felt, Shingles: the adjuster has 24 SQ, and the contractor 26 SQ.
          Valued at the adjuster's prices.
          The lines are under item 1.

      4. +$483.00  Markup  O&P
          This is the adjuster's rate on the other differences, so it goes away as they're
          settled.
          The lines are under item 2.

      5. +$100.00  Unit price  Den: Paint
          At the contractor's quantities, the adjuster's prices come to $400.00, against the
          contractor's $500.00.
            Adjuster row 5    Paint  400 SF at $1.00  $400.00
            Contractor row 6  Paint  400 SF at $1.25  $500.00

      AGREED

      Kitchen: Cabinets
          Agreed: $4,500.00.
          Both are now at $4,500.00.
            Adjuster row 4    Cabinets  14 LF at $210.00  $2,940.00
            Contractor row 5  Cabinets  lump sum          $5,200.00

      Roof: Gutters
          Agreed: the adjuster's figures.
          Both are now at $1,020.00.
            Adjuster row 3  Gutters  120 LF at $8.50  $1,020.00

      Den: Drywall
          Agreed: the adjuster's figures.
          Both are now at $0.00.
            Contractor row 7  Drywall  100 SF at $3.00  $300.00

      ROOMS

      Adjuster  Contractor
      Roof      Roof
      Kitchen   Kitchen
      Den       Den
      """)
  })
}

test "quantities and prices are agreed apart, or together" with scenarios {
  with_estimates(
    [
      "Den,Paint,100,SF,1,", "Hall,Paint,100,SF,1,", "Attic,Paint,100,SF,1.10,",
      "Loft,Paint,100,SF,1,", "Study,Paint,100,SF,1,", "Porch,Paint,100,SF,1,",
    ],
    [
      "Den,Paint,300,SF,2,", "Hall,Paint,250,SF,2.50,", "Attic,Paint,300,SF,2,",
      "Loft,Paint,300,SF,2,", "Study,Paint,300,SF,2,", "Porch,Paint,300,SF,1,",
    ],
    () => {
      agreed = """
        line,agreed
        Adjuster row 7,contractor quantities
        Adjuster row 6,contractor prices
        Adjuster row 2,contractor quantities
        Adjuster row 3,adjuster quantities
        Adjuster row 4,adjuster prices
        Adjuster row 5,contractor prices
        Contractor row 6,adjuster quantities
        """
      expect_next_sheet(agreed, """
        NEGOTIATION SHEET

                               As written         Now
        Adjuster's estimate       $610.00   $1,210.00
        Contractor's estimate   $3,325.00   $2,280.00
        Gap                    +$2,715.00  +$1,070.00

        A plus means that the contractor is higher, and a minus that the adjuster is.

        WHERE THE GAP COMES FROM

        Omitted work       $0.00
        Measurement     +$620.00
        Unit price      +$450.00
        Markup             $0.00
        Total         +$1,070.00

        DIFFERENCES, LARGEST FIRST

        1. +$400.00  Measurement  Loft: Paint
            Agreed: the contractor's prices.
            The adjuster is now at $200.00, and the contractor at $600.00.
              Adjuster row 5    Paint  100 SF at $1.00  $100.00
              Contractor row 5  Paint  300 SF at $2.00  $600.00

        2. +$300.00  Unit price  Den: Paint
            Agreed: the contractor's quantities.
            The adjuster is now at $300.00, and the contractor at $600.00.
              Adjuster row 2    Paint  100 SF at $1.00  $100.00
              Contractor row 2  Paint  300 SF at $2.00  $600.00

        3. +$220.00  Measurement  Attic: Paint
            Agreed: the adjuster's prices.
            The adjuster is now at $110.00, and the contractor at $330.00.
              Adjuster row 4    Paint  100 SF at $1.10  $110.00
              Contractor row 4  Paint  300 SF at $2.00  $600.00

        4. +$150.00  Unit price  Hall: Paint
            Agreed: the adjuster's quantities.
            The adjuster is now at $100.00, and the contractor at $250.00.
              Adjuster row 3    Paint  100 SF at $1.00  $100.00
              Contractor row 3  Paint  250 SF at $2.50  $625.00

        AGREED

        Porch: Paint
            Agreed: the contractor's quantities.
            Both are now at $300.00.
              Adjuster row 7    Paint  100 SF at $1.00  $100.00
              Contractor row 7  Paint  300 SF at $1.00  $300.00

        Study: Paint
            Agreed: the adjuster's quantities and the contractor's prices.
            Both are now at $200.00.
              Adjuster row 6    Paint  100 SF at $1.00  $100.00
              Contractor row 6  Paint  300 SF at $2.00  $600.00

        ROOMS

        Adjuster  Contractor
        Den       Den
        Hall      Hall
        Attic     Attic
        Loft      Loft
        Study     Study
        Porch     Porch
        """)
    },
  )
}

test "a lump sum's prices can't be agreed" with scenarios {
  with_estimates(adjuster_house, contractor_house, () => {
    expect_refusal(
      ["Adjuster row 3,adjuster", "Adjuster row 4,adjuster prices"],
      "row 3: this line's group has a lump sum, so it can be agreed only as a whole",
    )
  })
}

test "nor can quantities that the other side's prices don't fit" with scenarios {
  with_estimates(
    ["Roof,Replace roof,20,SQ,400,"],
    ["Roof,Tear off,22,SQ,80,", "Roof,Felt,22,SQ,40,", "Roof,Shingles,25,SQ,330,"],
    () => {
      expect_refusal(
        ["Contractor row 4,contractor quantities"],
        "row 2: the adjuster's prices don't fit the contractor's quantities",
      )
    },
  )
}

test "a group can't have both quantities and an amount" with scenarios {
  with_estimates(adjuster_house, contractor_house, () => {
    expect_refusal(
      ["Adjuster row 2,contractor quantities", "Adjuster row 3,adjuster", "Contractor row 4,11000"],
      "row 4: row 2 already names this line's group, "
        + "which may have two rows only if one agrees quantities and the other prices",
    )
  })
}

const adjuster_with_tax: List<Str> = [
  "Roof,Replace roof,20,SQ,400,",
  "Den,Paint,1000,SF,1,",
  ",Tax,7,%,,252.00",
  ",O&P,20,%,,1850.40",
  "General,Service fee,,LS,,150",
]

const contractor_without_tax: List<Str> = [
  "Roof,Tear off,22,SQ,80,",
  "Roof,Felt,22,SQ,40,",
  "Roof,Shingles,22,SQ,330,",
  "Den,Paint,1000,SF,1.50,",
  ",O&P,25,%,,",
]

test "a percentage of something else follows the work, and dollars don't" with scenarios {
  with_estimates(adjuster_with_tax, contractor_without_tax, () => {
    agreed = """
      line,agreed
      Contractor row 3,contractor quantities
      Adjuster row 2,adjuster prices
      Adjuster row 4,adjuster
      """
    expect_next_sheet(agreed, """
      NEGOTIATION SHEET

                             As written         Now
      Adjuster's estimate    $11,252.40  $12,239.28
      Contractor's estimate  $14,250.00  $13,163.40
      Gap                    +$2,997.60    +$924.12

      A plus means that the contractor is higher, and a minus that the adjuster is.

      WHERE THE GAP COMES FROM

      Omitted work     $0.00
      Measurement      $0.00
      Unit price    +$500.00
      Markup        +$424.12
      Total         +$924.12

      DIFFERENCES, LARGEST FIRST

      1. +$560.12  Markup  O&P
          These aren't all percentages of all the work, so they're compared only as a whole.
          The adjuster is now at $2,014.88, and the contractor at $2,575.00.
            Adjuster row 5    O&P  20%  $1,850.40
            Contractor row 6  O&P  25%  $2,850.00

      2. +$500.00  Unit price  Den: Paint
          At the contractor's quantities, the adjuster's prices come to $1,000.00, against the
          contractor's $1,500.00.
            Adjuster row 3    Paint  1,000 SF at $1.00  $1,000.00
            Contractor row 5  Paint  1,000 SF at $1.50  $1,500.00

      3. -$150.00  Markup  Service fee
          The contractor has no markup by this name.
            Adjuster row 6  Service fee  lump sum  $150.00

      4. +$14.00  Markup  Tax
          Agreed: the adjuster's figures.
          The adjuster is now at $274.40, and the contractor at $288.40.
            Adjuster row 4  Tax  7%  $252.00

      AGREED

      Roof: Replace roof
          Agreed: the contractor's quantities and the adjuster's prices.
          Both are now at $8,800.00.
            Adjuster row 2    Replace roof  20 SQ at $400.00  $8,000.00
            Contractor row 2  Tear off      22 SQ at $80.00   $1,760.00
            Contractor row 3  Felt          22 SQ at $40.00     $880.00
            Contractor row 4  Shingles      22 SQ at $330.00  $7,260.00

      ROOMS

      Adjuster  Contractor
      Roof      Roof
      Den       Den
      """)
  })
}

test "taking the contractor on every group leaves both at the contractor's total" with scenarios {
  with_estimates(adjuster_with_tax, contractor_without_tax, () => {
    agreed = """
      line,agreed
      Adjuster row 2,contractor
      Adjuster row 3,contractor
      Adjuster row 4,contractor
      Adjuster row 5,contractor
      Adjuster row 6,contractor
      """
    expect_next_sheet(agreed, """
      NEGOTIATION SHEET

                             As written         Now
      Adjuster's estimate    $11,252.40  $14,250.00
      Contractor's estimate  $14,250.00  $14,250.00
      Gap                    +$2,997.60       $0.00

      A plus means that the contractor is higher, and a minus that the adjuster is.

      WHERE THE GAP COMES FROM

      Omitted work  $0.00
      Measurement   $0.00
      Unit price    $0.00
      Markup        $0.00
      Total         $0.00

      AGREED

      Roof: Replace roof
          Agreed: the contractor's figures.
          Both are now at $9,900.00.
            Adjuster row 2    Replace roof  20 SQ at $400.00  $8,000.00
            Contractor row 2  Tear off      22 SQ at $80.00   $1,760.00
            Contractor row 3  Felt          22 SQ at $40.00     $880.00
            Contractor row 4  Shingles      22 SQ at $330.00  $7,260.00

      Den: Paint
          Agreed: the contractor's figures.
          Both are now at $1,500.00.
            Adjuster row 3    Paint  1,000 SF at $1.00  $1,000.00
            Contractor row 5  Paint  1,000 SF at $1.50  $1,500.00

      Tax
          Agreed: the contractor's figures.
          Both are now at $0.00.
            Adjuster row 4  Tax  7%  $252.00

      O&P
          Agreed: the contractor's figures.
          Both are now at $2,850.00.
            Adjuster row 5    O&P  20%  $1,850.40
            Contractor row 6  O&P  25%  $2,850.00

      Service fee
          Agreed: the contractor's figures.
          Both are now at $0.00.
            Adjuster row 6  Service fee  lump sum  $150.00

      ROOMS

      Adjuster  Contractor
      Roof      Roof
      Den       Den
      """)
  })
}

test "an amount for a markup isn't work, and a bundle's notes stay" with scenarios {
  with_estimates(
    [
      "Den,Paint,1000,SF,1,",
      "Hall,Prime and paint,100,SF,2,",
      "Loft,Paint,50,SF,1,",
      ",Overhead,10,%,,",
      ",Profit,10,%,,",
      ",Tax,5,%,,",
    ],
    [
      "Den,Paint,1000,SF,1.50,", "Hall,Paint,100,SF,1.20,", "Loft,Paint,50,SF,1,", ",O&P,25,%,,",
      ",Tax,8,%,,",
    ],
    () => {
      agreed = """
        agreed,line
        Adjuster,contractor ROW 5
        60,Adjuster row 7
        150,Adjuster row 3
        """
      expect_next_sheet(agreed, """
        NEGOTIATION SHEET

                               As written        Now
        Adjuster's estimate     $1,562.50  $1,500.00
        Contractor's estimate   $2,221.10  $2,100.00
        Gap                      +$658.60   +$600.00

        A plus means that the contractor is higher, and a minus that the adjuster is.

        WHERE THE GAP COMES FROM

        Omitted work     $0.00
        Measurement      $0.00
        Unit price    +$500.00
        Markup        +$100.00
        Total         +$600.00

        DIFFERENCES, LARGEST FIRST

        1. +$500.00  Unit price  Den: Paint
            At the contractor's quantities, the adjuster's prices come to $1,000.00, against the
            contractor's $1,500.00.
              Adjuster row 2    Paint  1,000 SF at $1.00  $1,000.00
              Contractor row 2  Paint  1,000 SF at $1.50  $1,500.00

        2. +$100.00  Markup  O&P
            Agreed: the adjuster's figures.
            The adjuster is now at $240.00, and the contractor at $340.00.
              Adjuster row 5    Overhead  10%  $125.00
              Adjuster row 6    Profit    10%  $125.00
              Contractor row 5  O&P       25%  $417.50

        AGREED

        Tax
            Agreed: $60.00.
            Both are now at $60.00.
              Adjuster row 7    Tax  5%   $62.50
              Contractor row 6  Tax  8%  $133.60

        Hall: Prime and paint
            Agreed: $150.00.
            Both are now at $150.00.
            The adjuster's bundle also includes: Primer.
              Adjuster row 3    Prime and paint  100 SF at $2.00  $200.00
              Contractor row 3  Paint            100 SF at $1.20  $120.00

        NO DIFFERENCE IN DOLLARS

        Loft: Paint
              Adjuster row 4    Paint  50 SF at $1.00  $50.00
              Contractor row 4  Paint  50 SF at $1.00  $50.00

        ROOMS

        Adjuster  Contractor
        Den       Den
        Hall      Hall
        Loft      Loft
        """)
    },
  )
}

test "markup that has moved says so, even if it's on one side or no longer differs" with scenarios {
  adjuster: List<Str> = ["Den,Paint,100,SF,1,", ",O&P,20,%,,", ",Tax,5,%,,"]
  with_estimates(adjuster, ["Den,Paint,100,SF,2,", ",O&P,20,%,,"], () => {
    printed = next_round(agreed_csv(["Adjuster row 2,contractor"])).stdout
    expect printed.contains(
      "    The contractor has no markup by this name.\n"
        + "    The adjuster is now at $10.00, and the contractor at $0.00.\n      Adjuster row 4"
    )
    expect printed.contains(
      "NO DIFFERENCE IN DOLLARS\n\nO&P\n    Both are now at $40.00.\n      Adjuster row 3"
    )

    // The adjuster's work is as written, so its tax hasn't moved.
    expect next_round(agreed_csv(["Adjuster row 2,adjuster"])).stdout
      .contains("has no markup by this name.\n      Adjuster row 4")
  })
}

test "a file that agrees nothing only adds the second column" with scenarios {
  with_example(() => {
    (totals, rest) = next_round(agreed_csv([])).stdout.cut_text("A plus means")
    expect totals.contains("Gap                    +$5,788.75  +$5,788.75\n")
    expect rest == example_sheet.utf8_lossy().cut_text("A plus means").1
  })
}

test "a total row isn't on the sheet, and a bad value is refused with its row" with scenarios {
  with_example(() => {
    expect_refusal(["Adjuster row 12,adjuster"], "row 2: Adjuster row 12 isn't on the sheet")
    expect_refusal(
      ["", "Adjuster row 2,half"],
      `row 3: "half" isn't an amount in dollars and cents, or "adjuster" or "contractor", `
        + `which may be followed by "quantities" or "prices"`,
    )
  })
}

test "a file of agreements that can't be read ends with 2" with scenarios {
  with_example(() => {
    expect run_command("{compare} --agreed x")
      == CommandResult { exit_code: 2, stderr: "reconcile: \"x\": no such file or folder\n" }

    write_file("x", [u8(0xff)])
    run = run_command("{compare} --agreed x")
    expect run.exit_code == 2 and run.stdout == ""
  })
}

test "an agreement may be worded as the sheet words it" with scenarios {
  with_estimates(
    [
      "Roof,Shingles,24,SQ,400,", "Den,Paint,100,SF,1,", "Den,Drywall,100,SF,3,",
      "Den,Baseboard,40,LF,4,",
    ],
    [
      "Roof,Shingles,26,SQ,410,",
      "Den,Paint,300,SF,2,",
      "Den,Drywall,120,SF,3.50,",
      "Den,Wet vacuuming,2,HR,55,",
    ],
    () => {
      agreed = agreed_csv([
        "Adjuster row 2,Contractor's quantities",
        "Adjuster row 3,the adjuster's quantities",
        "Contractor row 3,The contractor’s prices.",
        "Adjuster row 4,the adjuster's figures",
      ])
      expect_next_sheet(agreed, """
        NEGOTIATION SHEET

                               As written         Now
        Adjuster's estimate    $10,160.00  $11,060.00
        Contractor's estimate  $11,790.00  $11,270.00
        Gap                    +$1,630.00    +$210.00

        A plus means that the contractor is higher, and a minus that the adjuster is.

        WHERE THE GAP COMES FROM

        Omitted work     $0.00
        Measurement      $0.00
        Unit price    +$260.00
        Markup           $0.00
        To clarify     -$50.00
        Total         +$210.00

        DIFFERENCES, LARGEST FIRST

        1. +$260.00  Unit price  Roof: Shingles
            Agreed: the contractor's quantities.
            The adjuster is now at $10,400.00, and the contractor at $10,660.00.
              Adjuster row 2    Shingles  24 SQ at $400.00   $9,600.00
              Contractor row 2  Shingles  26 SQ at $410.00  $10,660.00

        2. -$160.00  To clarify  Den: Baseboard
            This may be part of the contractor's row 5 (Den: Wet vacuuming), which isn't in the
            catalog.
              Adjuster row 5  Baseboard  40 LF at $4.00  $160.00

        3. +$110.00  To clarify  Den: Wet vacuuming
            This isn't in the catalog, so the other estimate may have it in other words.
              Contractor row 5  Wet vacuuming  2 HR at $55.00  $110.00

        AGREED

        Den: Paint
            Agreed: the adjuster's quantities and the contractor's prices.
            Both are now at $200.00.
              Adjuster row 3    Paint  100 SF at $1.00  $100.00
              Contractor row 3  Paint  300 SF at $2.00  $600.00

        Den: Drywall
            Agreed: the adjuster's figures.
            Both are now at $300.00.
              Adjuster row 4    Drywall  100 SF at $3.00  $300.00
              Contractor row 4  Drywall  120 SF at $3.50  $420.00

        ROOMS

        Adjuster  Contractor
        Roof      Roof
        Den       Den
        """)
    },
  )
}

test "a wording that's only like the sheet's is refused" with scenarios {
  with_estimates(
    ["Den,Paint,100,SF,1,", "Den,Drywall,100,SF,3,"],
    ["Den,Paint,300,SF,2,", "Den,Drywall,120,SF,3.50,"],
    () => {
      expect_refusal(
        ["Adjuster row 2,adjuster's prices", "Adjuster row 3,the adjuster's estimate"],
        `row 3: "the adjuster's estimate" isn't an amount in dollars and cents, or "adjuster" or `
          + `"contractor", which may be followed by "quantities" or "prices"`,
      )
    },
  )
}

test "both wordings of an agreement give the same sheet" with scenarios {
  side = each("adjuster", "contractor")
  (short, long) = each(("", "figures"), ("quantities", "quantities"), ("prices", "prices"))
  with_estimates(["Den,Paint,100,SF,1,"], ["Den,Paint,300,SF,2,"], () => {
    run = next_round(agreed_csv(["Adjuster row 2,{side} {short}"]))
    expect run.stdout.contains("Agreed: the {side}'s {long}.")
    expect next_round(agreed_csv(["Adjuster row 2,the {side}'s {long}."])) == run
  })
}

test "a settled line that isn't in the catalog no longer holds back omitted work" with scenarios {
  with_estimates(
    [
      "Roof,Shingles,24,SQ,400,",
      "Roof,Gutters,50,LF,9,",
      "Front elevation,Window screen,2,EA,44.50,",
      ",O&P,20,%,,",
    ],
    ["Roof,Shingles,24,SQ,410,", "General,Project supervision,16,HR,75,", ",O&P,20,%,,"],
    () => {
      agreed = agreed_csv(["Contractor row 3,0"])
      expect_next_sheet(agreed, """
        NEGOTIATION SHEET

                               As written         Now
        Adjuster's estimate    $12,166.80  $12,166.80
        Contractor's estimate  $13,248.00  $11,808.00
        Gap                    +$1,081.20    -$358.80

        A plus means that the contractor is higher, and a minus that the adjuster is.

        WHERE THE GAP COMES FROM

        Omitted work  -$539.00
        Measurement      $0.00
        Unit price    +$240.00
        Markup         -$59.80
        Total         -$358.80

        DIFFERENCES, LARGEST FIRST

        1. -$450.00  Omitted work  Roof: Gutters
            The contractor doesn't have this work here.
              Adjuster row 3  Gutters  50 LF at $9.00  $450.00

        2. +$240.00  Unit price  Roof: Shingles
            At the contractor's quantities, the adjuster's prices come to $9,600.00, against the
            contractor's $9,840.00.
              Adjuster row 2    Shingles  24 SQ at $400.00  $9,600.00
              Contractor row 2  Shingles  24 SQ at $410.00  $9,840.00

        3. -$89.00  Omitted work  Front elevation: Window screen
            The contractor doesn't have this work here.
              Adjuster row 4  Window screen  2 EA at $44.50  $89.00

        4. -$59.80  Markup  O&P
            This is the adjuster's rate on the other differences, so it goes away as they're
            settled.
            The adjuster is now at $2,027.80, and the contractor at $1,968.00.
              Adjuster row 5    O&P  20%  $2,027.80
              Contractor row 4  O&P  20%  $2,208.00

        AGREED

        General: Project supervision
            Agreed: $0.00.
            Both are now at $0.00.
              Contractor row 3  Project supervision  16 HR at $75.00  $1,200.00

        ROOMS

        Adjuster         Contractor
        Roof             Roof
        Front elevation  -           only in the adjuster's estimate
        -                General     only in the contractor's estimate
        """)
    },
  )
}

test "another line that isn't settled is cited instead" with scenarios {
  with_estimates(
    ["Den,Drywall,100,SF,3,", "Den,Baseboard,40,LF,4,"],
    [
      "Den,Drywall,100,SF,3,",
      "General,Emergency services,1,EA,700,",
      "General,Project supervision,16,HR,75,",
    ],
    () => {
      agreed = agreed_csv(["Contractor row 4,contractor"])
      expect_next_sheet(agreed, """
        NEGOTIATION SHEET

                               As written        Now
        Adjuster's estimate       $460.00  $1,660.00
        Contractor's estimate   $2,200.00  $2,200.00
        Gap                    +$1,740.00   +$540.00

        A plus means that the contractor is higher, and a minus that the adjuster is.

        WHERE THE GAP COMES FROM

        Omitted work     $0.00
        Measurement      $0.00
        Unit price       $0.00
        Markup           $0.00
        To clarify    +$540.00
        Total         +$540.00

        DIFFERENCES, LARGEST FIRST

        1. +$700.00  To clarify  General: Emergency services
            This isn't in the catalog, so the other estimate may have it in other words.
              Contractor row 3  Emergency services  1 EA at $700.00  $700.00

        2. -$160.00  To clarify  Den: Baseboard
            This may be part of the contractor's row 3 (General: Emergency services), which isn't in
            the catalog.
              Adjuster row 3  Baseboard  40 LF at $4.00  $160.00

        AGREED

        General: Project supervision
            Agreed: the contractor's figures.
            Both are now at $1,200.00.
              Contractor row 4  Project supervision  16 HR at $75.00  $1,200.00

        NO DIFFERENCE IN DOLLARS

        Den: Drywall
              Adjuster row 2    Drywall  100 SF at $3.00  $300.00
              Contractor row 2  Drywall  100 SF at $3.00  $300.00

        ROOMS

        Adjuster  Contractor
        Den       Den
        -         General     only in the contractor's estimate
        """)
    },
  )
}

test "work is omitted once the same work in another room is settled" with scenarios {
  with_estimates(
    ["Den,Drywall,100,SF,3,", "Den,Paint,400,SF,1,", "Hall,Baseboard,30,LF,4,"],
    ["Den,Drywall,100,SF,3,", "Hall,Baseboard,30,LF,4,", "Hall,Paint,200,SF,1.25,"],
    () => {
      agreed = agreed_csv(["Adjuster row 3,adjuster"])
      expect_next_sheet(agreed, """
        NEGOTIATION SHEET

                               As written        Now
        Adjuster's estimate       $820.00    $820.00
        Contractor's estimate     $670.00  $1,070.00
        Gap                      -$150.00   +$250.00

        A plus means that the contractor is higher, and a minus that the adjuster is.

        WHERE THE GAP COMES FROM

        Omitted work  +$250.00
        Measurement      $0.00
        Unit price       $0.00
        Markup           $0.00
        Total         +$250.00

        DIFFERENCES, LARGEST FIRST

        1. +$250.00  Omitted work  Hall: Paint
            The adjuster doesn't have this work here.
              Contractor row 4  Paint  200 SF at $1.25  $250.00

        AGREED

        Den: Paint
            Agreed: the adjuster's figures.
            Both are now at $400.00.
              Adjuster row 3  Paint  400 SF at $1.00  $400.00

        NO DIFFERENCE IN DOLLARS

        Den: Drywall
              Adjuster row 2    Drywall  100 SF at $3.00  $300.00
              Contractor row 2  Drywall  100 SF at $3.00  $300.00

        Hall: Baseboard
              Adjuster row 4    Baseboard  30 LF at $4.00  $120.00
              Contractor row 3  Baseboard  30 LF at $4.00  $120.00

        ROOMS

        Adjuster  Contractor
        Den       Den
        Hall      Hall
        """)
    },
  )
}

test "the reason and its line are chosen from those that aren't settled" with scenarios {
  with_estimates(
    [
      "Bedroom 2,Paint,132,SF,1,",
      "Bedroom 3,Paint,121,SF,1,",
      "Den,Carpet,200,SF,4,",
      "General,Haul debris,1,EA,90,",
    ],
    ["Kids room,Paint,132,SF,2,", "Office,Carpet,150,SF,4,"],
    () => {
      agreed = agreed_csv(["Adjuster row 3,contractor", "Adjuster row 4,500"])
      expect_next_sheet(agreed, """
        NEGOTIATION SHEET

                               As written        Now
        Adjuster's estimate     $1,143.00    $722.00
        Contractor's estimate     $864.00  $1,364.00
        Gap                      -$279.00   +$642.00

        A plus means that the contractor is higher, and a minus that the adjuster is.

        WHERE THE GAP COMES FROM

        Omitted work     $0.00
        Measurement      $0.00
        Unit price       $0.00
        Markup           $0.00
        To clarify    +$642.00
        Total         +$642.00

        DIFFERENCES, LARGEST FIRST

        1. +$600.00  To clarify  Office: Carpet
            This may be part of the adjuster's row 5 (General: Haul debris), which isn't in the
            catalog.
              Contractor row 3  Carpet  150 SF at $4.00  $600.00

        2. +$264.00  To clarify  Kids room: Paint
            This may be the same work as the adjuster's row 2 (Bedroom 2: Paint), under another
            room. If the rooms are the same, join them with --pair.
              Contractor row 2  Paint  132 SF at $2.00  $264.00

        3. -$132.00  To clarify  Bedroom 2: Paint
            This may be the same work as the contractor's row 2 (Kids room: Paint), under another
            room. If the rooms are the same, join them with --pair.
              Adjuster row 2  Paint  132 SF at $1.00  $132.00

        4. -$90.00  To clarify  General: Haul debris
            This isn't in the catalog, so the other estimate may have it in other words.
              Adjuster row 5  Haul debris  1 EA at $90.00  $90.00

        AGREED

        Bedroom 3: Paint
            Agreed: the contractor's figures.
            Both are now at $0.00.
              Adjuster row 3  Paint  121 SF at $1.00  $121.00

        Den: Carpet
            Agreed: $500.00.
            Both are now at $500.00.
              Adjuster row 4  Carpet  200 SF at $4.00  $800.00

        ROOMS

        Adjuster   Contractor
        Bedroom 2  -           only in the adjuster's estimate
        Bedroom 3  -           only in the adjuster's estimate
        Den        -           only in the adjuster's estimate
        General    -           only in the adjuster's estimate
        -          Kids room   only in the contractor's estimate
        -          Office      only in the contractor's estimate
        """)
    },
  )
}

test "work that isn't in the catalog stays to clarify until it's agreed itself" with scenarios {
  with_estimates(
    ["Roof,Shingles,24,SQ,400,", "Roof,Tarp,300,SF,1,"],
    ["Roof,Shingles,24,SQ,400,", "Garage,Tarp,200,SF,2,"],
    () => {
      agreed = agreed_csv(["Adjuster row 3,adjuster"])
      expect_next_sheet(agreed, """
        NEGOTIATION SHEET

                               As written         Now
        Adjuster's estimate     $9,900.00   $9,900.00
        Contractor's estimate  $10,000.00  $10,300.00
        Gap                      +$100.00    +$400.00

        A plus means that the contractor is higher, and a minus that the adjuster is.

        WHERE THE GAP COMES FROM

        Omitted work     $0.00
        Measurement      $0.00
        Unit price       $0.00
        Markup           $0.00
        To clarify    +$400.00
        Total         +$400.00

        DIFFERENCES, LARGEST FIRST

        1. +$400.00  To clarify  Garage: Tarp
            This isn't in the catalog, so the other estimate may have it in other words.
              Contractor row 3  Tarp  200 SF at $2.00  $400.00

        AGREED

        Roof: Tarp
            Agreed: the adjuster's figures.
            Both are now at $300.00.
              Adjuster row 3  Tarp  300 SF at $1.00  $300.00

        NO DIFFERENCE IN DOLLARS

        Roof: Shingles
              Adjuster row 2    Shingles  24 SQ at $400.00  $9,600.00
              Contractor row 2  Shingles  24 SQ at $400.00  $9,600.00

        ROOMS

        Adjuster  Contractor
        Roof      Roof
        -         Garage      only in the contractor's estimate
        """)
    },
  )
}

test "prices can't be agreed for work on top of a bundle that leaves it unstated" with scenarios {
  adjuster = ["Roof,Replace roof,24,SQ,410,"]
  contractor = ["Roof,Replace roof,24,SQ,410,", "Roof,Drip edge,200,LF,3,"]
  with_estimates(adjuster, contractor, house_catalog(:with_some_drip_edge), () => {
    why =
      "this line's group has Drip edge on top of a bundle that doesn't say how much it includes, "
        + "so it can be agreed only as a whole or by quantities alone"
    side = each("adjuster", "contractor")
    (prices, quantities) = ("Adjuster row 2,{side} prices", "Adjuster row 2,adjuster quantities")
    expect_refusal([prices], "row 2: {why}")
    expect_refusal([prices, quantities], "row 3: {why}")
    expect next_round(agreed_csv([quantities])).stdout.contains("1. +$600.00  Bundle scope")
  })
}
