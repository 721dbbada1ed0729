// How units are spelled and converted.
import server/scenarios { write_file }
import ../main { expect_sheet, with_estimates }
import ../samples { house_catalog }

test "dotted units convert and print as the plain ones do" with scenarios {
  with_estimates(
    ["Den,Paint,100,SF,1.00,", "Roof,Gutters,50,LF,8.00,", "Roof,Tear off,20,SQ,60.00,"],
    ["Den,Paint,12,S.Y.,13.50,", "Roof,Gutters,60,l. f.,8.00,", "Roof,Tear off,1,L/S,1500,"],
    () => {
      write_file("catalog.json", house_catalog().replace(`"SF"`, `"S.F."`))
      expect_sheet("""
        NEGOTIATION SHEET

        Adjuster's estimate    $1,700.00
        Contractor's estimate  $2,142.00
        Gap                     +$442.00

        A plus means that the contractor is higher, and a minus that the adjuster is.

        WHERE THE GAP COMES FROM

        Omitted work     $0.00
        Measurement    +$88.00
        Unit price     +$54.00
        Markup           $0.00
        Lump sum      +$300.00
        Total         +$442.00

        DIFFERENCES, LARGEST FIRST

        1. +$300.00  Lump sum  Roof: Tear off
            A lump sum has no unit prices, so this work is compared only as a whole.
              Adjuster row 4    Tear off  20 SQ at $60.00  $1,200.00
              Contractor row 4  Tear off  lump sum         $1,500.00

        2. +$80.00  Measurement  Roof: Gutters
            Gutters: the adjuster has 50 LF, and the contractor 60 LF.
            Valued at the adjuster's prices.
              Adjuster row 3    Gutters  50 LF at $8.00  $400.00
              Contractor row 3  Gutters  60 LF at $8.00  $480.00

        3. +$54.00  Unit price  Den: Paint
            At the contractor's quantities, the adjuster's prices come to $108.00, against the
            contractor's $162.00.
              Adjuster row 2    Paint  100 SF at $1.00  $100.00
              Contractor row 2  Paint  12 SY at $13.50  $162.00

        4. +$8.00  Measurement  Den: Paint
            Paint: the adjuster has 100 SF, and the contractor 108 SF.
            Valued at the adjuster's prices.
            The lines are under item 3.

        ROOMS

        Adjuster  Contractor
        Den       Den
        Roof      Roof
        """)
    },
  )
}
