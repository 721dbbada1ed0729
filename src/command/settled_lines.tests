// A settled line is no longer a reason to clarify other work.
import server/scenarios
import ../main { expect_next_sheet, with_estimates }
import ../samples { agreed_csv }

test "a settled line that isn't in the catalog no longer holds back omitted work" with scenarios {
  with_estimates(
    [
      "Roof,Shingles,24,SQ,400,",
      "Roof,Gutters,50,LF,9,",
      "Front elevation,Window screen,2,EA,44.50,",
      ",O&P,20,%,,",
    ],
    ["Roof,Shingles,24,SQ,410,", "General,Project supervision,16,HR,75,", ",O&P,20,%,,"],
    () => {
      agreed = agreed_csv(["Contractor row 3,0"])
      expect_next_sheet(agreed, """
        NEGOTIATION SHEET

                               As written         Now
        Adjuster's estimate    $12,166.80  $12,166.80
        Contractor's estimate  $13,248.00  $11,808.00
        Gap                    +$1,081.20    -$358.80

        A plus means that the contractor is higher, and a minus that the adjuster is.

        WHERE THE GAP COMES FROM

        Omitted work  -$539.00
        Measurement      $0.00
        Unit price    +$240.00
        Markup         -$59.80
        Total         -$358.80

        DIFFERENCES, LARGEST FIRST

        1. -$450.00  Omitted work  Roof: Gutters
            The contractor doesn't have this work here.
              Adjuster row 3  Gutters  50 LF at $9.00  $450.00

        2. +$240.00  Unit price  Roof: Shingles
            At the contractor's quantities, the adjuster's prices come to $9,600.00, against the
            contractor's $9,840.00.
              Adjuster row 2    Shingles  24 SQ at $400.00  $9,600.00
              Contractor row 2  Shingles  24 SQ at $410.00  $9,840.00

        3. -$89.00  Omitted work  Front elevation: Window screen
            The contractor doesn't have this work here.
              Adjuster row 4  Window screen  2 EA at $44.50  $89.00

        4. -$59.80  Markup  O&P
            This is the adjuster's rate on the other differences, so it goes away as they're
            settled.
            The adjuster is now at $2,027.80, and the contractor at $1,968.00.
              Adjuster row 5    O&P  20%  $2,027.80
              Contractor row 4  O&P  20%  $2,208.00

        AGREED

        General: Project supervision
            Agreed: $0.00.
            Both are now at $0.00.
              Contractor row 3  Project supervision  16 HR at $75.00  $1,200.00

        ROOMS

        Adjuster         Contractor
        Roof             Roof
        Front elevation  -           only in the adjuster's estimate
        -                General     only in the contractor's estimate
        """)
    },
  )
}

test "once a cited line is settled, another that isn't settled is cited in its place"
    with scenarios {
  with_estimates(
    ["Den,Drywall,100,SF,3,", "Den,Baseboard,40,LF,4,"],
    [
      "Den,Drywall,100,SF,3,",
      "General,Emergency services,1,EA,700,",
      "General,Project supervision,16,HR,75,",
    ],
    () => {
      agreed = agreed_csv(["Contractor row 4,contractor"])
      expect_next_sheet(agreed, """
        NEGOTIATION SHEET

                               As written        Now
        Adjuster's estimate       $460.00  $1,660.00
        Contractor's estimate   $2,200.00  $2,200.00
        Gap                    +$1,740.00   +$540.00

        A plus means that the contractor is higher, and a minus that the adjuster is.

        WHERE THE GAP COMES FROM

        Omitted work     $0.00
        Measurement      $0.00
        Unit price       $0.00
        Markup           $0.00
        To clarify    +$540.00
        Total         +$540.00

        DIFFERENCES, LARGEST FIRST

        1. +$700.00  To clarify  General: Emergency services
            This isn't in the catalog, so the other estimate may have it in other words.
              Contractor row 3  Emergency services  1 EA at $700.00  $700.00

        2. -$160.00  To clarify  Den: Baseboard
            This may be part of the contractor's row 3 (General: Emergency services), which isn't in
            the catalog.
              Adjuster row 3  Baseboard  40 LF at $4.00  $160.00

        AGREED

        General: Project supervision
            Agreed: the contractor's figures.
            Both are now at $1,200.00.
              Contractor row 4  Project supervision  16 HR at $75.00  $1,200.00

        NO DIFFERENCE IN DOLLARS

        Den: Drywall
              Adjuster row 2    Drywall  100 SF at $3.00  $300.00
              Contractor row 2  Drywall  100 SF at $3.00  $300.00

        ROOMS

        Adjuster  Contractor
        Den       Den
        -         General     only in the contractor's estimate
        """)
    },
  )
}

test "work is omitted once the same work in another room is settled" with scenarios {
  with_estimates(
    ["Den,Drywall,100,SF,3,", "Den,Paint,400,SF,1,", "Hall,Baseboard,30,LF,4,"],
    ["Den,Drywall,100,SF,3,", "Hall,Baseboard,30,LF,4,", "Hall,Paint,200,SF,1.25,"],
    () => {
      agreed = agreed_csv(["Adjuster row 3,adjuster"])
      expect_next_sheet(agreed, """
        NEGOTIATION SHEET

                               As written        Now
        Adjuster's estimate       $820.00    $820.00
        Contractor's estimate     $670.00  $1,070.00
        Gap                      -$150.00   +$250.00

        A plus means that the contractor is higher, and a minus that the adjuster is.

        WHERE THE GAP COMES FROM

        Omitted work  +$250.00
        Measurement      $0.00
        Unit price       $0.00
        Markup           $0.00
        Total         +$250.00

        DIFFERENCES, LARGEST FIRST

        1. +$250.00  Omitted work  Hall: Paint
            The adjuster doesn't have this work here.
              Contractor row 4  Paint  200 SF at $1.25  $250.00

        AGREED

        Den: Paint
            Agreed: the adjuster's figures.
            Both are now at $400.00.
              Adjuster row 3  Paint  400 SF at $1.00  $400.00

        NO DIFFERENCE IN DOLLARS

        Den: Drywall
              Adjuster row 2    Drywall  100 SF at $3.00  $300.00
              Contractor row 2  Drywall  100 SF at $3.00  $300.00

        Hall: Baseboard
              Adjuster row 4    Baseboard  30 LF at $4.00  $120.00
              Contractor row 3  Baseboard  30 LF at $4.00  $120.00

        ROOMS

        Adjuster  Contractor
        Den       Den
        Hall      Hall
        """)
    },
  )
}

test "the reason and its line are chosen from those that aren't settled" with scenarios {
  with_estimates(
    [
      "Bedroom 2,Paint,132,SF,1,",
      "Bedroom 3,Paint,121,SF,1,",
      "Den,Carpet,200,SF,4,",
      "General,Haul debris,1,EA,90,",
    ],
    ["Kids room,Paint,132,SF,2,", "Office,Carpet,150,SF,4,"],
    () => {
      agreed = agreed_csv(["Adjuster row 3,contractor", "Adjuster row 4,500"])
      expect_next_sheet(agreed, """
        NEGOTIATION SHEET

                               As written        Now
        Adjuster's estimate     $1,143.00    $722.00
        Contractor's estimate     $864.00  $1,364.00
        Gap                      -$279.00   +$642.00

        A plus means that the contractor is higher, and a minus that the adjuster is.

        WHERE THE GAP COMES FROM

        Omitted work     $0.00
        Measurement      $0.00
        Unit price       $0.00
        Markup           $0.00
        To clarify    +$642.00
        Total         +$642.00

        DIFFERENCES, LARGEST FIRST

        1. +$600.00  To clarify  Office: Carpet
            This may be part of the adjuster's row 5 (General: Haul debris), which isn't in the
            catalog.
              Contractor row 3  Carpet  150 SF at $4.00  $600.00

        2. +$264.00  To clarify  Kids room: Paint
            This may be the same work as the adjuster's row 2 (Bedroom 2: Paint), under another
            room. If the rooms are the same, join them with --pair.
              Contractor row 2  Paint  132 SF at $2.00  $264.00

        3. -$132.00  To clarify  Bedroom 2: Paint
            This may be the same work as the contractor's row 2 (Kids room: Paint), under another
            room. If the rooms are the same, join them with --pair.
              Adjuster row 2  Paint  132 SF at $1.00  $132.00

        4. -$90.00  To clarify  General: Haul debris
            This isn't in the catalog, so the other estimate may have it in other words.
              Adjuster row 5  Haul debris  1 EA at $90.00  $90.00

        AGREED

        Bedroom 3: Paint
            Agreed: the contractor's figures.
            Both are now at $0.00.
              Adjuster row 3  Paint  121 SF at $1.00  $121.00

        Den: Carpet
            Agreed: $500.00.
            Both are now at $500.00.
              Adjuster row 4  Carpet  200 SF at $4.00  $800.00

        ROOMS

        Adjuster   Contractor
        Bedroom 2  -           only in the adjuster's estimate
        Bedroom 3  -           only in the adjuster's estimate
        Den        -           only in the adjuster's estimate
        General    -           only in the adjuster's estimate
        -          Kids room   only in the contractor's estimate
        -          Office      only in the contractor's estimate
        """)
    },
  )
}

test "work that isn't in the catalog stays to clarify until it's agreed itself" with scenarios {
  with_estimates(
    ["Roof,Shingles,24,SQ,400,", "Roof,Tarp,300,SF,1,"],
    ["Roof,Shingles,24,SQ,400,", "Garage,Tarp,200,SF,2,"],
    () => {
      agreed = agreed_csv(["Adjuster row 3,adjuster"])
      expect_next_sheet(agreed, """
        NEGOTIATION SHEET

                               As written         Now
        Adjuster's estimate     $9,900.00   $9,900.00
        Contractor's estimate  $10,000.00  $10,300.00
        Gap                      +$100.00    +$400.00

        A plus means that the contractor is higher, and a minus that the adjuster is.

        WHERE THE GAP COMES FROM

        Omitted work     $0.00
        Measurement      $0.00
        Unit price       $0.00
        Markup           $0.00
        To clarify    +$400.00
        Total         +$400.00

        DIFFERENCES, LARGEST FIRST

        1. +$400.00  To clarify  Garage: Tarp
            This isn't in the catalog, so the other estimate may have it in other words.
              Contractor row 3  Tarp  200 SF at $2.00  $400.00

        AGREED

        Roof: Tarp
            Agreed: the adjuster's figures.
            Both are now at $300.00.
              Adjuster row 3  Tarp  300 SF at $1.00  $300.00

        NO DIFFERENCE IN DOLLARS

        Roof: Shingles
              Adjuster row 2    Shingles  24 SQ at $400.00  $9,600.00
              Contractor row 2  Shingles  24 SQ at $400.00  $9,600.00

        ROOMS

        Adjuster  Contractor
        Roof      Roof
        -         Garage      only in the contractor's estimate
        """)
    },
  )
}
