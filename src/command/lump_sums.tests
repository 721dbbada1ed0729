// A lump sum is compared only as a whole.
import server/scenarios
import ../main { expect_sheet, with_estimates }

test "a lump sum that's written L.S. is compared as a whole" with scenarios {
  with_estimates(["Roof,Replace roof,1,L.S.,9000,"], ["Roof,Replace roof,1,L.S.,12000,"], () => {
    expect_sheet("""
      NEGOTIATION SHEET

      Adjuster's estimate     $9,000.00
      Contractor's estimate  $12,000.00
      Gap                    +$3,000.00

      A plus means that the contractor is higher, and a minus that the adjuster is.

      WHERE THE GAP COMES FROM

      Omitted work       $0.00
      Measurement        $0.00
      Unit price         $0.00
      Markup             $0.00
      Lump sum      +$3,000.00
      Total         +$3,000.00

      DIFFERENCES, LARGEST FIRST

      1. +$3,000.00  Lump sum  Roof: Replace roof
          A lump sum has no unit prices, so this work is compared only as a whole.
            Adjuster row 2    Replace roof  lump sum   $9,000.00
            Contractor row 2  Replace roof  lump sum  $12,000.00

      ROOMS

      Adjuster  Contractor
      Roof      Roof
      """)
  })
}

test "a job, an allowance and a bid are lump sums" with scenarios {
  with_estimates(
    [
      "Roof,Replace roof,1,Job,9000,",
      "Kitchen,Cabinets,1,allowance,5000,",
      "Den,Paint,100,SF,1.00,",
    ],
    [
      "Roof,Replace roof,1,JOB,12000,",
      "Kitchen,Cabinets,30,LF,200,",
      "Den,Paint,2,Bids,150,",
      ",Fee on total,10,%,,",
    ],
    () => {
      expect_sheet("""
        NEGOTIATION SHEET

        Adjuster's estimate    $14,100.00
        Contractor's estimate  $20,130.00
        Gap                    +$6,030.00

        A plus means that the contractor is higher, and a minus that the adjuster is.

        WHERE THE GAP COMES FROM

        Omitted work       $0.00
        Measurement        $0.00
        Unit price         $0.00
        Markup        +$1,830.00
        Lump sum      +$4,200.00
        Total         +$6,030.00

        DIFFERENCES, LARGEST FIRST

        1. +$3,000.00  Lump sum  Roof: Replace roof
            A lump sum has no unit prices, so this work is compared only as a whole.
              Adjuster row 2    Replace roof  lump sum   $9,000.00
              Contractor row 2  Replace roof  lump sum  $12,000.00

        2. +$1,830.00  Markup  Fee on total
            The adjuster has no markup by this name.
              Contractor row 5  Fee on total  10%  $1,830.00

        3. +$1,000.00  Lump sum  Kitchen: Cabinets
            A lump sum has no unit prices, so this work is compared only as a whole.
              Adjuster row 3    Cabinets  lump sum          $5,000.00
              Contractor row 3  Cabinets  30 LF at $200.00  $6,000.00

        4. +$200.00  Lump sum  Den: Paint
            A lump sum has no unit prices, so this work is compared only as a whole.
              Adjuster row 4    Paint  100 SF at $1.00  $100.00
              Contractor row 4  Paint  lump sum         $300.00

        ROOMS

        Adjuster  Contractor
        Roof      Roof
        Kitchen   Kitchen
        Den       Den
        """)
    },
  )
}
