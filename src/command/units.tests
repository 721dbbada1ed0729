// How units are spelled and converted.
import server/scenarios { write_file }
import ../main { expect_next_sheet, expect_sheet, with_estimates }
import ../samples { agreed_csv, house_catalog }

test "dotted units convert and print as the plain ones do" with scenarios {
  with_estimates(
    ["Den,Paint,100,SF,1.00,", "Roof,Gutters,50,LF,8.00,", "Roof,Tear off,20,SQ,60.00,"],
    ["Den,Paint,12,S.Y.,13.50,", "Roof,Gutters,60,l. f.,8.00,", "Roof,Tear off,1,L/S,1500,"],
    () => {
      write_file("catalog.json", house_catalog().replace(`"SF"`, `"S.F."`))
      expect_sheet("""
        NEGOTIATION SHEET

        Adjuster's estimate    $1,700.00
        Contractor's estimate  $2,142.00
        Gap                     +$442.00

        A plus means that the contractor is higher, and a minus that the adjuster is.

        WHERE THE GAP COMES FROM

        Omitted work     $0.00
        Measurement    +$88.00
        Unit price     +$54.00
        Markup           $0.00
        Lump sum      +$300.00
        Total         +$442.00

        DIFFERENCES, LARGEST FIRST

        1. +$300.00  Lump sum  Roof: Tear off
            A lump sum has no unit prices, so this work is compared only as a whole.
              Adjuster row 4    Tear off  20 SQ at $60.00  $1,200.00
              Contractor row 4  Tear off  lump sum         $1,500.00

        2. +$80.00  Measurement  Roof: Gutters
            Gutters: the adjuster has 50 LF, and the contractor 60 LF.
            Valued at the adjuster's prices.
              Adjuster row 3    Gutters  50 LF at $8.00  $400.00
              Contractor row 3  Gutters  60 LF at $8.00  $480.00

        3. +$54.00  Unit price  Den: Paint
            At the contractor's quantities, the adjuster's prices come to $108.00, against the
            contractor's $162.00.
              Adjuster row 2    Paint  100 SF at $1.00  $100.00
              Contractor row 2  Paint  12 SY at $13.50  $162.00

        4. +$8.00  Measurement  Den: Paint
            Paint: the adjuster has 100 SF, and the contractor 108 SF.
            Valued at the adjuster's prices.
            The lines are under item 3.

        ROOMS

        Adjuster  Contractor
        Den       Den
        Roof      Roof
        """)
    },
  )
}

const in_catalog_units: List<Str> = [
  "Den,Paint,400,SF,1,", "Hall,Primer,101,SF,0.61,", "Roof,Felt,24,SQ,35,",
]

const in_other_units: List<Str> = [
  "Den,Paint,9,HR,55,", "Hall,Primer,50.5,SF,0.61,", "Hall,Primer,50.5,SF,0.61,",
  "Roof,Felt,6.5,roll,150,",
]

test "rolls convert by the catalog, hours aren't separable, and rounded cents stand apart"
    with scenarios {
  with_estimates(in_catalog_units, in_other_units, () => {
    expect_sheet("""
      NEGOTIATION SHEET

      Adjuster's estimate    $1,301.61
      Contractor's estimate  $1,531.62
      Gap                     +$230.01

      A plus means that the contractor is higher, and a minus that the adjuster is.

      WHERE THE GAP COMES FROM

      Omitted work      $0.00
      Measurement     +$70.00
      Unit price      +$65.00
      Markup            $0.00
      Not separable   +$95.00
      Rounding         +$0.01
      Total          +$230.01

      DIFFERENCES, LARGEST FIRST

      1. +$95.00  Not separable  Den: Paint
          Paint: the adjuster has 400 SF, and the contractor 9 HR.
          These quantities can't be lined up, so this work is compared only as a whole.
            Adjuster row 2    Paint  400 SF at $1.00  $400.00
            Contractor row 2  Paint  9 HR at $55.00   $495.00

      2. +$70.00  Measurement  Roof: Felt
          Felt: the adjuster has 24 SQ, and the contractor 26 SQ.
          Valued at the adjuster's prices.
            Adjuster row 4    Felt  24 SQ at $35.00      $840.00
            Contractor row 5  Felt  6.5 ROLL at $150.00  $975.00

      3. +$65.00  Unit price  Roof: Felt
          At the contractor's quantities, the adjuster's prices come to $910.00, against the
          contractor's $975.00.
          The lines are under item 2.

      4. +$0.01  Rounding  Hall: Primer
          The quantities and prices agree, but the lines were rounded differently.
            Adjuster row 3    Primer  101 SF at $0.61   $61.61
            Contractor row 3  Primer  50.5 SF at $0.61  $30.81
            Contractor row 4  Primer  50.5 SF at $0.61  $30.81

      ROOMS

      Adjuster  Contractor
      Den       Den
      Hall      Hall
      Roof      Roof
      """)
  })
}

test "an amount settles units that don't convert, and agreed quantities leave rounded cents"
    with scenarios {
  with_estimates(in_catalog_units + [",O&P,10,%,,"], in_other_units + [",O&P,20,%,,"], () => {
    agreed = agreed_csv([
      "Adjuster row 2,450",
      "Adjuster row 3,contractor quantities",
      "Adjuster row 5,contractor",
    ])
    expect_next_sheet(agreed, """
      NEGOTIATION SHEET

                             As written        Now
      Adjuster's estimate     $1,431.77  $1,621.93
      Contractor's estimate   $1,837.94  $1,783.94
      Gap                      +$406.17   +$162.01

      A plus means that the contractor is higher, and a minus that the adjuster is.

      WHERE THE GAP COMES FROM

      Omitted work     $0.00
      Measurement    +$70.00
      Unit price     +$65.00
      Markup         +$27.00
      Rounding        +$0.01
      Total         +$162.01

      DIFFERENCES, LARGEST FIRST

      1. +$70.00  Measurement  Roof: Felt
          Felt: the adjuster has 24 SQ, and the contractor 26 SQ.
          Valued at the adjuster's prices.
            Adjuster row 4    Felt  24 SQ at $35.00      $840.00
            Contractor row 5  Felt  6.5 ROLL at $150.00  $975.00

      2. +$65.00  Unit price  Roof: Felt
          At the contractor's quantities, the adjuster's prices come to $910.00, against the
          contractor's $975.00.
          The lines are under item 1.

      3. +$27.00  Markup  O&P
          Agreed: the contractor's figures.
          The adjuster is now at $270.32, and the contractor at $297.32.
            Adjuster row 5    O&P  10%  $130.16
            Contractor row 6  O&P  20%  $306.32

      4. +$0.01  Rounding  Hall: Primer
          Agreed: the contractor's quantities.
          The adjuster is now at $61.61, and the contractor at $61.62.
            Adjuster row 3    Primer  101 SF at $0.61   $61.61
            Contractor row 3  Primer  50.5 SF at $0.61  $30.81
            Contractor row 4  Primer  50.5 SF at $0.61  $30.81

      AGREED

      Den: Paint
          Agreed: $450.00.
          Both are now at $450.00.
            Adjuster row 2    Paint  400 SF at $1.00  $400.00
            Contractor row 2  Paint  9 HR at $55.00   $495.00

      ROOMS

      Adjuster  Contractor
      Den       Den
      Hall      Hall
      Roof      Roof
      """)
  })
}
