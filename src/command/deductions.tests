// A deduction is compared and agreed with the work that it comes off.
import server/scenarios
import ../main { expect_next_sheet, expect_sheet, with_estimates }
import ../samples { agreed_csv, example_json }

test "a deduction is compared with the work that it comes off" with scenarios {
  adjuster = ["Roof,Roofing felt,24,SQ,35,", "Roof,Shingles,24,SQ,290,", "Roof,Gutters,-10,LF,8,"]
  contractor = [
    "Roof,Replace roof,24,SQ,410,",
    "Roof,Shingle removal,-24,SQ,85,",
    "Den,Carpet,200,SF,3,",
    "Den,Carpet,-200,SF,3,",
    "Den,Paint,400,SF,1,",
    "Den,Paint,-40,SF,1,",
  ]
  with_estimates(adjuster, contractor, example_json, () => {
    expect_sheet("""
      NEGOTIATION SHEET

      Adjuster's estimate    $7,720.00
      Contractor's estimate  $8,160.00
      Gap                     +$440.00

      A plus means that the contractor is higher, and a minus that the adjuster is.

      WHERE THE GAP COMES FROM

      Omitted work  +$360.00
      Measurement      $0.00
      Unit price       $0.00
      Markup           $0.00
      To clarify     +$80.00
      Total         +$440.00

      DIFFERENCES, LARGEST FIRST

      1. +$360.00  Omitted work  Den: Paint
          The adjuster doesn't have this work here.
            Contractor row 6  Paint  400 SF at $1.00  $400.00
            Contractor row 7  Paint  -40 SF at $1.00  -$40.00

      2. +$80.00  To clarify  Roof: Gutters
          This deducts more work than its estimate has here.
            Adjuster row 4  Gutters  -10 LF at $8.00  -$80.00

      NO DIFFERENCE IN DOLLARS

      Roof: Replace roof
          The contractor has this both in a bundle and on its own: Shingle removal.
            Adjuster row 2    Roofing felt     24 SQ at $35.00      $840.00
            Adjuster row 3    Shingles         24 SQ at $290.00   $6,960.00
            Contractor row 2  Replace roof     24 SQ at $410.00   $9,840.00
            Contractor row 3  Shingle removal  -24 SQ at $85.00  -$2,040.00

      Den: Carpet
            Contractor row 4  Carpet  200 SF at $3.00    $600.00
            Contractor row 5  Carpet  -200 SF at $3.00  -$600.00

      ROOMS

      Adjuster  Contractor
      Roof      Roof
      -         Den         only in the contractor's estimate
      """)
  })
}

test "an agreement doesn't take a deduction off twice" with scenarios {
  adjuster = ["Roof,Roofing felt,24,SQ,35,", "Roof,Shingles,24,SQ,290,"]
  contractor = ["Roof,Replace roof,24,SQ,410,", "Roof,Shingle removal,-24,SQ,85,"]
  with_estimates(adjuster, contractor, example_json, () => {
    expect_next_sheet(agreed_csv(["Adjuster row 2,adjuster"]), """
      NEGOTIATION SHEET

                             As written        Now
      Adjuster's estimate     $7,800.00  $7,800.00
      Contractor's estimate   $7,800.00  $7,800.00
      Gap                         $0.00      $0.00

      A plus means that the contractor is higher, and a minus that the adjuster is.

      WHERE THE GAP COMES FROM

      Omitted work  $0.00
      Measurement   $0.00
      Unit price    $0.00
      Markup        $0.00
      Total         $0.00

      AGREED

      Roof: Replace roof
          Agreed: the adjuster's figures.
          Both are now at $7,800.00.
          The contractor has this both in a bundle and on its own: Shingle removal.
            Adjuster row 2    Roofing felt     24 SQ at $35.00      $840.00
            Adjuster row 3    Shingles         24 SQ at $290.00   $6,960.00
            Contractor row 2  Replace roof     24 SQ at $410.00   $9,840.00
            Contractor row 3  Shingle removal  -24 SQ at $85.00  -$2,040.00

      ROOMS

      Adjuster  Contractor
      Roof      Roof
      """)
  })
}

test "work that nets to 0 still holds back the other side's work in another room" with scenarios {
  adjuster = ["Hall,Carpet,100,SF,3,"]
  contractor = ["Den,Carpet,200,SF,3,", "Den,Carpet,-200,SF,3,"]
  with_estimates(adjuster, contractor, () => {
    expect_sheet("""
      NEGOTIATION SHEET

      Adjuster's estimate     $300.00
      Contractor's estimate     $0.00
      Gap                    -$300.00

      A plus means that the contractor is higher, and a minus that the adjuster is.

      WHERE THE GAP COMES FROM

      Omitted work     $0.00
      Measurement      $0.00
      Unit price       $0.00
      Markup           $0.00
      To clarify    -$300.00
      Total         -$300.00

      DIFFERENCES, LARGEST FIRST

      1. -$300.00  To clarify  Hall: Carpet
          This may be the same work as the contractor's row 3 (Den: Carpet), under another room.
          If the rooms are the same, join them with --pair.
            Adjuster row 2  Carpet  100 SF at $3.00  $300.00

      NO DIFFERENCE IN DOLLARS

      Den: Carpet
            Contractor row 2  Carpet  200 SF at $3.00    $600.00
            Contractor row 3  Carpet  -200 SF at $3.00  -$600.00

      ROOMS

      Adjuster  Contractor
      Hall      -           only in the adjuster's estimate
      -         Den         only in the contractor's estimate
      """)
  })
}

test "a deduction under General joins every room that has its task" with scenarios {
  adjuster = ["Den,Paint,400,SF,1,"]
  contractor = ["Den,Paint,400,SF,1,", "Hall,Paint,200,SF,1,", "General,Paint,-50,SF,1,"]
  with_estimates(adjuster, contractor, () => {
    expect_sheet("""
      NEGOTIATION SHEET

      Adjuster's estimate     $400.00
      Contractor's estimate   $550.00
      Gap                    +$150.00

      A plus means that the contractor is higher, and a minus that the adjuster is.

      WHERE THE GAP COMES FROM

      Omitted work     $0.00
      Measurement   +$150.00
      Unit price       $0.00
      Markup           $0.00
      Total         +$150.00

      DIFFERENCES, LARGEST FIRST

      1. +$150.00  Measurement  Den, Hall, General: Paint
          Paint: the adjuster has 400 SF, and the contractor 550 SF.
          Valued at the adjuster's prices.
            Adjuster row 2    Paint  400 SF at $1.00  $400.00
            Contractor row 2  Paint  400 SF at $1.00  $400.00
            Contractor row 3  Paint  200 SF at $1.00  $200.00
            Contractor row 4  Paint  -50 SF at $1.00  -$50.00

      ROOMS

      Adjuster  Contractor
      Den       Den
      -         Hall        only in the contractor's estimate
      -         General     only in the contractor's estimate
      """)
  })
}
