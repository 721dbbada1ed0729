// What an agreement comes to, and which are refused.
import server/scenarios
import ../main {
  example_sheet, expect_next_sheet, expect_refusal, next_round, with_estimates, with_example,
}
import ../samples { agreed_csv, house_catalog }

const adjuster_house: List<Str> = [
  "Roof,Replace roof,24,SQ,410,",
  "Roof,Gutters,120,LF,8.50,",
  "Kitchen,Cabinets,14,LF,210,",
  "Den,Paint,400,SF,1,",
  ",O&P,20,%,,",
]

const contractor_house: List<Str> = [
  "Roof,Tear off,26,SQ,85,",
  "Roof,Felt,26,SQ,37.50,",
  "Roof,Shingles,2600,SF,3.45,",
  "Kitchen,Cabinets,,LS,,5200",
  "Den,Paint,400,SF,1.25,",
  "Den,Drywall,100,SF,3,",
  ",O&P,25,%,,",
]

test "--agreed prints the gap that's left, and what's agreed in the order named" with scenarios {
  with_estimates(adjuster_house, contractor_house, () => {
    agreed = """
      line,agreed,note
      Contractor row 5,"$4,500.00",met on site
      Adjuster row 3,adjuster,
      Contractor row 7,adjuster,old damage
      """
    expect_next_sheet(agreed, """
      NEGOTIATION SHEET

                             As written         Now
      Adjuster's estimate    $17,040.00  $18,912.00
      Contractor's estimate  $22,693.75  $22,718.75
      Gap                    +$5,653.75  +$3,806.75

      A plus means that the contractor is higher, and a minus that the adjuster is.

      WHERE THE GAP COMES FROM

      Omitted work       $0.00
      Measurement     +$820.00
      Unit price    +$1,595.00
      Markup        +$1,391.75
      Total         +$3,806.75

      DIFFERENCES, LARGEST FIRST

      1. +$1,495.00  Unit price  Roof: Replace roof
          At the contractor's quantities, the adjuster's prices come to $10,660.00, against the
          contractor's $12,155.00.
            Adjuster row 2    Replace roof  24 SQ at $410.00   $9,840.00
            Contractor row 2  Tear off      26 SQ at $85.00    $2,210.00
            Contractor row 3  Felt          26 SQ at $37.50      $975.00
            Contractor row 4  Shingles      2,600 SF at $3.45  $8,970.00

      2. +$908.75  Markup  O&P
          The rates differ. This is what that comes to on the contractor's work.
          The adjuster is now at $3,152.00, and the contractor at $4,543.75.
            Adjuster row 6    O&P  20%  $2,840.00
            Contractor row 8  O&P  25%  $4,538.75

      3. +$820.00  Measurement  Roof: Replace roof
          Tear off, Felt, Shingles: the adjuster has 24 SQ, and the contractor 26 SQ.
          Valued at the adjuster's prices.
          The lines are under item 1.

      4. +$483.00  Markup  O&P
          This is the adjuster's rate on the other differences, so it goes away as they're
          settled.
          The lines are under item 2.

      5. +$100.00  Unit price  Den: Paint
          At the contractor's quantities, the adjuster's prices come to $400.00, against the
          contractor's $500.00.
            Adjuster row 5    Paint  400 SF at $1.00  $400.00
            Contractor row 6  Paint  400 SF at $1.25  $500.00

      AGREED

      Kitchen: Cabinets
          Agreed: $4,500.00.
          Both are now at $4,500.00.
            Adjuster row 4    Cabinets  14 LF at $210.00  $2,940.00
            Contractor row 5  Cabinets  lump sum          $5,200.00

      Roof: Gutters
          Agreed: the adjuster's figures.
          Both are now at $1,020.00.
            Adjuster row 3  Gutters  120 LF at $8.50  $1,020.00

      Den: Drywall
          Agreed: the adjuster's figures.
          Both are now at $0.00.
            Contractor row 7  Drywall  100 SF at $3.00  $300.00

      ROOMS

      Adjuster  Contractor
      Roof      Roof
      Kitchen   Kitchen
      Den       Den
      """)
  })
}

test "a file that agrees nothing only adds the second column" with scenarios {
  with_example(() => {
    (totals, rest) = next_round(agreed_csv([])).stdout.cut_text("A plus means")
    expect totals.contains("Gap                    +$5,788.75  +$5,788.75\n")
    expect rest == example_sheet.utf8_lossy().cut_text("A plus means").1
  })
}

test "quantities and prices are agreed apart, or together" with scenarios {
  with_estimates(
    [
      "Den,Paint,100,SF,1,", "Hall,Paint,100,SF,1,", "Attic,Paint,100,SF,1.10,",
      "Loft,Paint,100,SF,1,", "Study,Paint,100,SF,1,", "Porch,Paint,100,SF,1,",
    ],
    [
      "Den,Paint,300,SF,2,", "Hall,Paint,250,SF,2.50,", "Attic,Paint,300,SF,2,",
      "Loft,Paint,300,SF,2,", "Study,Paint,300,SF,2,", "Porch,Paint,300,SF,1,",
    ],
    () => {
      agreed = """
        line,agreed
        Adjuster row 7,contractor quantities
        Adjuster row 6,contractor prices
        Adjuster row 2,contractor quantities
        Adjuster row 3,adjuster quantities
        Adjuster row 4,adjuster prices
        Adjuster row 5,contractor prices
        Contractor row 6,adjuster quantities
        """
      expect_next_sheet(agreed, """
        NEGOTIATION SHEET

                               As written         Now
        Adjuster's estimate       $610.00   $1,210.00
        Contractor's estimate   $3,325.00   $2,280.00
        Gap                    +$2,715.00  +$1,070.00

        A plus means that the contractor is higher, and a minus that the adjuster is.

        WHERE THE GAP COMES FROM

        Omitted work       $0.00
        Measurement     +$620.00
        Unit price      +$450.00
        Markup             $0.00
        Total         +$1,070.00

        DIFFERENCES, LARGEST FIRST

        1. +$400.00  Measurement  Loft: Paint
            Agreed: the contractor's prices.
            The adjuster is now at $200.00, and the contractor at $600.00.
              Adjuster row 5    Paint  100 SF at $1.00  $100.00
              Contractor row 5  Paint  300 SF at $2.00  $600.00

        2. +$300.00  Unit price  Den: Paint
            Agreed: the contractor's quantities.
            The adjuster is now at $300.00, and the contractor at $600.00.
              Adjuster row 2    Paint  100 SF at $1.00  $100.00
              Contractor row 2  Paint  300 SF at $2.00  $600.00

        3. +$220.00  Measurement  Attic: Paint
            Agreed: the adjuster's prices.
            The adjuster is now at $110.00, and the contractor at $330.00.
              Adjuster row 4    Paint  100 SF at $1.10  $110.00
              Contractor row 4  Paint  300 SF at $2.00  $600.00

        4. +$150.00  Unit price  Hall: Paint
            Agreed: the adjuster's quantities.
            The adjuster is now at $100.00, and the contractor at $250.00.
              Adjuster row 3    Paint  100 SF at $1.00  $100.00
              Contractor row 3  Paint  250 SF at $2.50  $625.00

        AGREED

        Porch: Paint
            Agreed: the contractor's quantities.
            Both are now at $300.00.
              Adjuster row 7    Paint  100 SF at $1.00  $100.00
              Contractor row 7  Paint  300 SF at $1.00  $300.00

        Study: Paint
            Agreed: the adjuster's quantities and the contractor's prices.
            Both are now at $200.00.
              Adjuster row 6    Paint  100 SF at $1.00  $100.00
              Contractor row 6  Paint  300 SF at $2.00  $600.00

        ROOMS

        Adjuster  Contractor
        Den       Den
        Hall      Hall
        Attic     Attic
        Loft      Loft
        Study     Study
        Porch     Porch
        """)
    },
  )
}

test "a lump sum's prices can't be agreed" with scenarios {
  with_estimates(adjuster_house, contractor_house, () => {
    expect_refusal(
      ["Adjuster row 3,adjuster", "Adjuster row 4,adjuster prices"],
      "row 3: this line's group has a lump sum, so it can be agreed only as a whole",
    )
  })
}

test "quantities can't be agreed if the other side's prices don't fit them" with scenarios {
  with_estimates(
    ["Roof,Replace roof,20,SQ,400,"],
    ["Roof,Tear off,22,SQ,80,", "Roof,Felt,22,SQ,40,", "Roof,Shingles,25,SQ,330,"],
    () => {
      expect_refusal(
        ["Contractor row 4,contractor quantities"],
        "row 2: the adjuster's prices don't fit the contractor's quantities",
      )
    },
  )
}

test "prices can't be agreed for work on top of a bundle that leaves it unstated" with scenarios {
  adjuster = ["Roof,Replace roof,24,SQ,410,"]
  contractor = ["Roof,Replace roof,24,SQ,410,", "Roof,Drip edge,200,LF,3,"]
  with_estimates(adjuster, contractor, house_catalog(:with_some_drip_edge), () => {
    why =
      "this line's group has Drip edge on top of a bundle that doesn't say how much it includes, "
        + "so it can be agreed only as a whole or by quantities alone"
    side = each("adjuster", "contractor")
    (prices, quantities) = ("Adjuster row 2,{side} prices", "Adjuster row 2,adjuster quantities")
    expect_refusal([prices], "row 2: {why}")
    expect_refusal([prices, quantities], "row 3: {why}")
    expect next_round(agreed_csv([quantities])).stdout.contains("1. +$600.00  Bundle scope")
  })
}

test "a group can't have both quantities and an amount" with scenarios {
  with_estimates(adjuster_house, contractor_house, () => {
    expect_refusal(
      ["Adjuster row 2,contractor quantities", "Adjuster row 3,adjuster", "Contractor row 4,11000"],
      "row 4: row 2 already names this line's group, "
        + "which may have two rows only if one agrees quantities and the other prices",
    )
  })
}

test "a total row isn't on the sheet, and a bad value is refused with its row" with scenarios {
  with_example(() => {
    expect_refusal(["Adjuster row 12,adjuster"], "row 2: Adjuster row 12 isn't on the sheet")
    expect_refusal(
      ["", "Adjuster row 2,half"],
      `row 3: "half" isn't an amount in dollars and cents, or "adjuster" or "contractor", `
        + `which may be followed by "quantities" or "prices"`,
    )
  })
}
