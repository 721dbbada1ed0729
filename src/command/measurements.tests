// Whose prices value a measurement.
import server/scenarios
import ../main { expect_next_sheet, expect_sheet, with_estimates }
import ../samples { agreed_csv, example_json }

test "more paint isn't valued as more of a ceiling" with scenarios {
  with_estimates(["Den,Replace ceiling,180,SF,5.60,"], ["Den,Paint,600,SF,1.05,"], () => {
    expect_sheet("""
      NEGOTIATION SHEET

      Adjuster's estimate    $1,008.00
      Contractor's estimate    $630.00
      Gap                     -$378.00

      A plus means that the contractor is higher, and a minus that the adjuster is.

      WHERE THE GAP COMES FROM

      Omitted work     $0.00
      Measurement   +$441.00
      Unit price       $0.00
      Markup           $0.00
      Bundle scope  -$819.00
      Total         -$378.00

      DIFFERENCES, LARGEST FIRST

      1. -$819.00  Bundle scope  Den: Replace ceiling
          At the adjuster's quantities, the contractor's prices come to $189.00, against the
          adjuster's $1,008.00.
          That mixes scope and price, since the tasks in a bundle have no prices of their own.
          The adjuster's bundle also includes: Drywall, Primer.
            Adjuster row 2    Replace ceiling  180 SF at $5.60  $1,008.00
            Contractor row 2  Paint            600 SF at $1.05    $630.00

      2. +$441.00  Measurement  Den: Replace ceiling
          Paint: the adjuster has 180 SF, and the contractor 600 SF.
          Valued at the contractor's prices.
          The lines are under item 1.

      ROOMS

      Adjuster  Contractor
      Den       Den
      """)
  })
}

test "a bundle with more work in it gives way only where it would be stretched" with scenarios {
  with_estimates(
    ["Roof,Replace roof,24,SQ,410,", "Den,Replace ceiling,180,SF,5.60,", "Den,Paint,100,SF,1.00,"],
    [
      "Roof,Tear off,26,SQ,85,",
      "Roof,Shingles,26,SQ,345,",
      "Den,Drywall,180,SF,3.00,",
      "Den,Paint,480,SF,1.05,",
    ],
    () => {
      expect_sheet("""
        NEGOTIATION SHEET

        Adjuster's estimate    $10,948.00
        Contractor's estimate  $12,224.00
        Gap                    +$1,276.00

        A plus means that the contractor is higher, and a minus that the adjuster is.

        WHERE THE GAP COMES FROM

        Omitted work       $0.00
        Measurement   +$1,060.00
        Unit price         $0.00
        Markup             $0.00
        Bundle scope    +$216.00
        Total         +$1,276.00

        DIFFERENCES, LARGEST FIRST

        1. +$860.00  Measurement  Roof: Replace roof
            Tear off, Shingles: the adjuster has 24 SQ, and the contractor 26 SQ.
            Valued at the contractor's prices.
            The adjuster's bundle also includes: Felt.
              Adjuster row 2    Replace roof  24 SQ at $410.00  $9,840.00
              Contractor row 2  Tear off      26 SQ at $85.00   $2,210.00
              Contractor row 3  Shingles      26 SQ at $345.00  $8,970.00

        2. +$480.00  Bundle scope  Roof: Replace roof
            At the adjuster's quantities, the contractor's prices come to $10,320.00, against the
            adjuster's $9,840.00.
            That mixes scope and price, since the tasks in a bundle have no prices of their own.
            The lines are under item 1.

        3. -$264.00  Bundle scope  Den: Replace ceiling
            At the contractor's quantities, the adjuster's prices come to $1,308.00, against the
            contractor's $1,044.00.
            That mixes scope and price, since the tasks in a bundle have no prices of their own.
            The adjuster's bundle also includes: Primer.
            The adjuster has this both in a bundle and on its own: Paint.
              Adjuster row 3    Replace ceiling  180 SF at $5.60  $1,008.00
              Adjuster row 4    Paint            100 SF at $1.00    $100.00
              Contractor row 4  Drywall          180 SF at $3.00    $540.00
              Contractor row 5  Paint            480 SF at $1.05    $504.00

        4. +$200.00  Measurement  Den: Replace ceiling
            Paint: the adjuster has 280 SF, and the contractor 480 SF.
            Valued at the adjuster's prices.
            The lines are under item 3.

        ROOMS

        Adjuster  Contractor
        Roof      Roof
        Den       Den
        """)
    },
  )
}

test "rooms that General joins are valued at an average, and the sheet says so" with scenarios {
  with_estimates(
    ["Den,Paint,100,SF,1.00,", "Hall,Paint,100,SF,2.00,", "General,Paint,10,SF,1.00,"],
    ["Den,Paint,300,SF,1.00,", "Hall,Paint,100,SF,2.00,", "General,Paint,10,SF,1.00,"],
    () => {
      expect_sheet("""
        NEGOTIATION SHEET

        Adjuster's estimate     $310.00
        Contractor's estimate   $510.00
        Gap                    +$200.00

        A plus means that the contractor is higher, and a minus that the adjuster is.

        WHERE THE GAP COMES FROM

        Omitted work     $0.00
        Measurement   +$295.24
        Unit price     -$95.24
        Markup           $0.00
        Total         +$200.00

        DIFFERENCES, LARGEST FIRST

        1. +$295.24  Measurement  Den, Hall, General: Paint
            Paint: the adjuster has 210 SF, and the contractor 410 SF.
            Valued at the adjuster's average prices.
              Adjuster row 2    Paint  100 SF at $1.00  $100.00
              Adjuster row 3    Paint  100 SF at $2.00  $200.00
              Adjuster row 4    Paint  10 SF at $1.00    $10.00
              Contractor row 2  Paint  300 SF at $1.00  $300.00
              Contractor row 3  Paint  100 SF at $2.00  $200.00
              Contractor row 4  Paint  10 SF at $1.00    $10.00

        2. -$95.24  Unit price  Den, Hall, General: Paint
            At the contractor's quantities, the adjuster's prices come to $605.24, against the
            contractor's $510.00.
            The lines are under item 1.

        ROOMS

        Adjuster  Contractor
        Den       Den
        Hall      Hall
        General   General
        """)
    },
  )
}

test "a smaller roof costs less, though it's part bundled and part itemized" with scenarios {
  adjuster = [
    "Roof,Replace roof,6,SQ,600,",
    "Roof,Shingle removal,24,SQ,85,",
    "Roof,Roofing felt,24,SQ,35,",
    "Roof,Shingles,24,SQ,290,",
  ]
  contractor = ["Roof,Replace roof,29,SQ,600,"]
  with_estimates(adjuster, contractor, example_json, () => {
    expect_sheet("""
      NEGOTIATION SHEET

      Adjuster's estimate    $13,440.00
      Contractor's estimate  $17,400.00
      Gap                    +$3,960.00

      A plus means that the contractor is higher, and a minus that the adjuster is.

      WHERE THE GAP COMES FROM

      Omitted work       $0.00
      Measurement     -$448.00
      Unit price    +$4,408.00
      Markup             $0.00
      Total         +$3,960.00

      DIFFERENCES, LARGEST FIRST

      1. +$4,408.00  Unit price  Roof: Replace roof
          At the contractor's quantities, the adjuster's prices come to $12,992.00, against the
          contractor's $17,400.00.
          The adjuster has this both in a bundle and on its own: Shingle removal, Roofing felt,
          Shingles.
            Adjuster row 2    Replace roof     6 SQ at $600.00    $3,600.00
            Adjuster row 3    Shingle removal  24 SQ at $85.00    $2,040.00
            Adjuster row 4    Roofing felt     24 SQ at $35.00      $840.00
            Adjuster row 5    Shingles         24 SQ at $290.00   $6,960.00
            Contractor row 2  Replace roof     29 SQ at $600.00  $17,400.00

      2. -$448.00  Measurement  Roof: Replace roof
          Shingle removal, Roofing felt, Shingles: the adjuster has 30 SQ, and the contractor 29
          SQ.
          Valued at the adjuster's average prices.
          The lines are under item 1.

      ROOMS

      Adjuster  Contractor
      Roof      Roof
      """)

    expect_next_sheet(agreed_csv(["Adjuster row 2,contractor quantities"]), """
      NEGOTIATION SHEET

                             As written         Now
      Adjuster's estimate    $13,440.00  $12,992.00
      Contractor's estimate  $17,400.00  $17,400.00
      Gap                    +$3,960.00  +$4,408.00

      A plus means that the contractor is higher, and a minus that the adjuster is.

      WHERE THE GAP COMES FROM

      Omitted work       $0.00
      Measurement        $0.00
      Unit price    +$4,408.00
      Markup             $0.00
      Total         +$4,408.00

      DIFFERENCES, LARGEST FIRST

      1. +$4,408.00  Unit price  Roof: Replace roof
          Agreed: the contractor's quantities.
          The adjuster is now at $12,992.00, and the contractor at $17,400.00.
          The adjuster has this both in a bundle and on its own: Shingle removal, Roofing felt,
          Shingles.
            Adjuster row 2    Replace roof     6 SQ at $600.00    $3,600.00
            Adjuster row 3    Shingle removal  24 SQ at $85.00    $2,040.00
            Adjuster row 4    Roofing felt     24 SQ at $35.00      $840.00
            Adjuster row 5    Shingles         24 SQ at $290.00   $6,960.00
            Contractor row 2  Replace roof     29 SQ at $600.00  $17,400.00

      ROOMS

      Adjuster  Contractor
      Roof      Roof
      """)
  })
}
