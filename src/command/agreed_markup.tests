// Percentages follow the work that's agreed.
import server/scenarios
import ../main { expect_next_sheet, next_round, with_estimates }
import ../samples { agreed_csv }

const adjuster_with_tax: List<Str> = [
  "Roof,Replace roof,20,SQ,400,",
  "Den,Paint,1000,SF,1,",
  ",Tax,7,%,,252.00",
  ",O&P,20,%,,1850.40",
  "General,Service fee,,LS,,150",
]

const contractor_without_tax: List<Str> = [
  "Roof,Tear off,22,SQ,80,",
  "Roof,Felt,22,SQ,40,",
  "Roof,Shingles,22,SQ,330,",
  "Den,Paint,1000,SF,1.50,",
  ",O&P,25,%,,",
]

test "a percentage of something else follows the work, and dollars don't" with scenarios {
  with_estimates(adjuster_with_tax, contractor_without_tax, () => {
    agreed = """
      line,agreed
      Contractor row 3,contractor quantities
      Adjuster row 2,adjuster prices
      Adjuster row 4,adjuster
      """
    expect_next_sheet(agreed, """
      NEGOTIATION SHEET

                             As written         Now
      Adjuster's estimate    $11,252.40  $12,239.28
      Contractor's estimate  $14,250.00  $13,163.40
      Gap                    +$2,997.60    +$924.12

      A plus means that the contractor is higher, and a minus that the adjuster is.

      WHERE THE GAP COMES FROM

      Omitted work     $0.00
      Measurement      $0.00
      Unit price    +$500.00
      Markup        +$424.12
      Total         +$924.12

      DIFFERENCES, LARGEST FIRST

      1. +$560.12  Markup  O&P
          These aren't all percentages of all the work, so they're compared only as a whole.
          The adjuster is now at $2,014.88, and the contractor at $2,575.00.
            Adjuster row 5    O&P  20%  $1,850.40
            Contractor row 6  O&P  25%  $2,850.00

      2. +$500.00  Unit price  Den: Paint
          At the contractor's quantities, the adjuster's prices come to $1,000.00, against the
          contractor's $1,500.00.
            Adjuster row 3    Paint  1,000 SF at $1.00  $1,000.00
            Contractor row 5  Paint  1,000 SF at $1.50  $1,500.00

      3. -$150.00  Markup  Service fee
          The contractor has no markup by this name.
            Adjuster row 6  Service fee  lump sum  $150.00

      4. +$14.00  Markup  Tax
          Agreed: the adjuster's figures.
          The adjuster is now at $274.40, and the contractor at $288.40.
            Adjuster row 4  Tax  7%  $252.00

      AGREED

      Roof: Replace roof
          Agreed: the contractor's quantities and the adjuster's prices.
          Both are now at $8,800.00.
            Adjuster row 2    Replace roof  20 SQ at $400.00  $8,000.00
            Contractor row 2  Tear off      22 SQ at $80.00   $1,760.00
            Contractor row 3  Felt          22 SQ at $40.00     $880.00
            Contractor row 4  Shingles      22 SQ at $330.00  $7,260.00

      ROOMS

      Adjuster  Contractor
      Roof      Roof
      Den       Den
      """)
  })
}

test "taking the contractor on every group leaves both at the contractor's total" with scenarios {
  with_estimates(adjuster_with_tax, contractor_without_tax, () => {
    agreed = """
      line,agreed
      Adjuster row 2,contractor
      Adjuster row 3,contractor
      Adjuster row 4,contractor
      Adjuster row 5,contractor
      Adjuster row 6,contractor
      """
    expect_next_sheet(agreed, """
      NEGOTIATION SHEET

                             As written         Now
      Adjuster's estimate    $11,252.40  $14,250.00
      Contractor's estimate  $14,250.00  $14,250.00
      Gap                    +$2,997.60       $0.00

      A plus means that the contractor is higher, and a minus that the adjuster is.

      WHERE THE GAP COMES FROM

      Omitted work  $0.00
      Measurement   $0.00
      Unit price    $0.00
      Markup        $0.00
      Total         $0.00

      AGREED

      Roof: Replace roof
          Agreed: the contractor's figures.
          Both are now at $9,900.00.
            Adjuster row 2    Replace roof  20 SQ at $400.00  $8,000.00
            Contractor row 2  Tear off      22 SQ at $80.00   $1,760.00
            Contractor row 3  Felt          22 SQ at $40.00     $880.00
            Contractor row 4  Shingles      22 SQ at $330.00  $7,260.00

      Den: Paint
          Agreed: the contractor's figures.
          Both are now at $1,500.00.
            Adjuster row 3    Paint  1,000 SF at $1.00  $1,000.00
            Contractor row 5  Paint  1,000 SF at $1.50  $1,500.00

      Tax
          Agreed: the contractor's figures.
          Both are now at $0.00.
            Adjuster row 4  Tax  7%  $252.00

      O&P
          Agreed: the contractor's figures.
          Both are now at $2,850.00.
            Adjuster row 5    O&P  20%  $1,850.40
            Contractor row 6  O&P  25%  $2,850.00

      Service fee
          Agreed: the contractor's figures.
          Both are now at $0.00.
            Adjuster row 6  Service fee  lump sum  $150.00

      ROOMS

      Adjuster  Contractor
      Roof      Roof
      Den       Den
      """)
  })
}

test "an amount for a markup isn't work, and a bundle's notes stay" with scenarios {
  with_estimates(
    [
      "Den,Paint,1000,SF,1,",
      "Hall,Prime and paint,100,SF,2,",
      "Loft,Paint,50,SF,1,",
      ",Overhead,10,%,,",
      ",Profit,10,%,,",
      ",Tax,5,%,,",
    ],
    [
      "Den,Paint,1000,SF,1.50,", "Hall,Paint,100,SF,1.20,", "Loft,Paint,50,SF,1,", ",O&P,25,%,,",
      ",Tax,8,%,,",
    ],
    () => {
      agreed = """
        agreed,line
        Adjuster,contractor ROW 5
        60,Adjuster row 7
        150,Adjuster row 3
        """
      expect_next_sheet(agreed, """
        NEGOTIATION SHEET

                               As written        Now
        Adjuster's estimate     $1,562.50  $1,500.00
        Contractor's estimate   $2,221.10  $2,100.00
        Gap                      +$658.60   +$600.00

        A plus means that the contractor is higher, and a minus that the adjuster is.

        WHERE THE GAP COMES FROM

        Omitted work     $0.00
        Measurement      $0.00
        Unit price    +$500.00
        Markup        +$100.00
        Total         +$600.00

        DIFFERENCES, LARGEST FIRST

        1. +$500.00  Unit price  Den: Paint
            At the contractor's quantities, the adjuster's prices come to $1,000.00, against the
            contractor's $1,500.00.
              Adjuster row 2    Paint  1,000 SF at $1.00  $1,000.00
              Contractor row 2  Paint  1,000 SF at $1.50  $1,500.00

        2. +$100.00  Markup  O&P
            Agreed: the adjuster's figures.
            The adjuster is now at $240.00, and the contractor at $340.00.
              Adjuster row 5    Overhead  10%  $125.00
              Adjuster row 6    Profit    10%  $125.00
              Contractor row 5  O&P       25%  $417.50

        AGREED

        Tax
            Agreed: $60.00.
            Both are now at $60.00.
              Adjuster row 7    Tax  5%   $62.50
              Contractor row 6  Tax  8%  $133.60

        Hall: Prime and paint
            Agreed: $150.00.
            Both are now at $150.00.
            The adjuster's bundle also includes: Primer.
              Adjuster row 3    Prime and paint  100 SF at $2.00  $200.00
              Contractor row 3  Paint            100 SF at $1.20  $120.00

        NO DIFFERENCE IN DOLLARS

        Loft: Paint
              Adjuster row 4    Paint  50 SF at $1.00  $50.00
              Contractor row 4  Paint  50 SF at $1.00  $50.00

        ROOMS

        Adjuster  Contractor
        Den       Den
        Hall      Hall
        Loft      Loft
        """)
    },
  )
}

test "markup that has moved says so, even if it's on one side or no longer differs" with scenarios {
  adjuster: List<Str> = ["Den,Paint,100,SF,1,", ",O&P,20,%,,", ",Tax,5,%,,"]
  with_estimates(adjuster, ["Den,Paint,100,SF,2,", ",O&P,20,%,,"], () => {
    printed = next_round(agreed_csv(["Adjuster row 2,contractor"])).stdout
    expect printed.contains(
      "    The contractor has no markup by this name.\n"
        + "    The adjuster is now at $10.00, and the contractor at $0.00.\n      Adjuster row 4"
    )
    expect printed.contains(
      "NO DIFFERENCE IN DOLLARS\n\nO&P\n    Both are now at $40.00.\n      Adjuster row 3"
    )

    // The adjuster's work is as written, so its tax hasn't moved.
    expect next_round(agreed_csv(["Adjuster row 2,adjuster"])).stdout
      .contains("has no markup by this name.\n      Adjuster row 4")
  })
}
