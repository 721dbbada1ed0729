// When work is omitted, and when the other side's bundle or lump sum may have it.
import server/scenarios
import ../main { expect_sheet, with_estimates }
import ../samples { house_catalog }

test "a garage roof isn't omitted while the roof bundle has some to spare" with scenarios {
  with_estimates(
    ["Roof,Replace roof,30,SQ,400,", "Garage,Paint,100,SF,1,"],
    ["Roof,Replace roof,24,SQ,400,", "Garage,Replace roof,6,SQ,400,", "Garage,Paint,100,SF,1,"],
    house_catalog(:without_felt),
    () => {
      expect_sheet("""
        NEGOTIATION SHEET

        Adjuster's estimate    $12,100.00
        Contractor's estimate  $12,100.00
        Gap                         $0.00

        A plus means that the contractor is higher, and a minus that the adjuster is.

        WHERE THE GAP COMES FROM

        Omitted work       $0.00
        Measurement   -$2,400.00
        Unit price         $0.00
        Markup             $0.00
        To clarify    +$2,400.00
        Total              $0.00

        DIFFERENCES, LARGEST FIRST

        1. -$2,400.00  Measurement  Roof: Replace roof
            Tear off, Shingles: the adjuster has 30 SQ, and the contractor 24 SQ.
            Valued at the adjuster's prices.
              Adjuster row 2    Replace roof  30 SQ at $400.00  $12,000.00
              Contractor row 2  Replace roof  24 SQ at $400.00   $9,600.00

        2. +$2,400.00  To clarify  Garage: Replace roof
            This may be the same work as the adjuster's row 2 (Roof: Replace roof), under another
            room. If the rooms are the same, join them with --pair.
              Contractor row 3  Replace roof  6 SQ at $400.00  $2,400.00

        NO DIFFERENCE IN DOLLARS

        Garage: Paint
              Adjuster row 3    Paint  100 SF at $1.00  $100.00
              Contractor row 4  Paint  100 SF at $1.00  $100.00

        ROOMS

        Adjuster  Contractor
        Roof      Roof
        Garage    Garage
        """)
    },
  )
}

test "a garage roof is omitted if the roof bundle has nothing to spare" with scenarios {
  with_estimates(
    ["Roof,Replace roof,24,SQ,400,", "Garage,Paint,100,SF,1,"],
    ["Roof,Replace roof,24,SQ,400,", "Garage,Replace roof,6,SQ,400,", "Garage,Paint,100,SF,1,"],
    house_catalog(:without_felt),
    () => {
      expect_sheet("""
        NEGOTIATION SHEET

        Adjuster's estimate     $9,700.00
        Contractor's estimate  $12,100.00
        Gap                    +$2,400.00

        A plus means that the contractor is higher, and a minus that the adjuster is.

        WHERE THE GAP COMES FROM

        Omitted work  +$2,400.00
        Measurement        $0.00
        Unit price         $0.00
        Markup             $0.00
        Total         +$2,400.00

        DIFFERENCES, LARGEST FIRST

        1. +$2,400.00  Omitted work  Garage: Replace roof
            The adjuster doesn't have this work here.
              Contractor row 3  Replace roof  6 SQ at $400.00  $2,400.00

        NO DIFFERENCE IN DOLLARS

        Roof: Replace roof
              Adjuster row 2    Replace roof  24 SQ at $400.00  $9,600.00
              Contractor row 2  Replace roof  24 SQ at $400.00  $9,600.00

        Garage: Paint
              Adjuster row 3    Paint  100 SF at $1.00  $100.00
              Contractor row 4  Paint  100 SF at $1.00  $100.00

        ROOMS

        Adjuster  Contractor
        Roof      Roof
        Garage    Garage
        """)
    },
  )
}

test "a bundle that's a lump sum may have some to spare" with scenarios {
  with_estimates(
    ["Roof,Shingles,24,SQ,300,", "Garage,Shingles,6,SQ,300,", "Garage,Paint,100,SF,1,"],
    ["Roof,Replace roof,,LS,,14000", "Garage,Paint,100,SF,1,"],
    house_catalog(:without_felt),
    () => {
      expect_sheet("""
        NEGOTIATION SHEET

        Adjuster's estimate     $9,100.00
        Contractor's estimate  $14,100.00
        Gap                    +$5,000.00

        A plus means that the contractor is higher, and a minus that the adjuster is.

        WHERE THE GAP COMES FROM

        Omitted work       $0.00
        Measurement        $0.00
        Unit price         $0.00
        Markup             $0.00
        Lump sum      +$6,800.00
        To clarify    -$1,800.00
        Total         +$5,000.00

        DIFFERENCES, LARGEST FIRST

        1. +$6,800.00  Lump sum  Roof: Replace roof
            A lump sum has no unit prices, so this work is compared only as a whole.
            The contractor's bundle also includes: Tear off.
              Adjuster row 2    Shingles      24 SQ at $300.00   $7,200.00
              Contractor row 2  Replace roof  lump sum          $14,000.00

        2. -$1,800.00  To clarify  Garage: Shingles
            This may be the same work as the contractor's row 2 (Roof: Replace roof), under another
            room. If the rooms are the same, join them with --pair.
              Adjuster row 3  Shingles  6 SQ at $300.00  $1,800.00

        NO DIFFERENCE IN DOLLARS

        Garage: Paint
              Adjuster row 4    Paint  100 SF at $1.00  $100.00
              Contractor row 3  Paint  100 SF at $1.00  $100.00

        ROOMS

        Adjuster  Contractor
        Roof      Roof
        Garage    Garage
        """)
    },
  )
}

test "work isn't omitted in a room where the other side's lump sum is the larger" with scenarios {
  with_estimates(
    ["Den,Repairs,,LS,,5000", "Den,Drywall,100,SF,3.00,", "Roof,Tear off,20,SQ,60,"],
    [
      "Den,Repairs,,LS,,1000",
      "Den,Paint,1900,SF,2.00,",
      "Roof,Tear off,20,SQ,60,",
      "Roof,Gutters,50,LF,8,",
    ],
    () => {
      expect_sheet("""
        NEGOTIATION SHEET

        Adjuster's estimate    $6,500.00
        Contractor's estimate  $6,400.00
        Gap                     -$100.00

        A plus means that the contractor is higher, and a minus that the adjuster is.

        WHERE THE GAP COMES FROM

        Omitted work    +$100.00
        Measurement        $0.00
        Unit price         $0.00
        Markup             $0.00
        Lump sum      -$4,000.00
        To clarify    +$3,800.00
        Total           -$100.00

        DIFFERENCES, LARGEST FIRST

        1. -$4,000.00  Lump sum  Den: Repairs
            A lump sum has no unit prices, so this work is compared only as a whole.
              Adjuster row 2    Repairs  lump sum  $5,000.00
              Contractor row 2  Repairs  lump sum  $1,000.00

        2. +$3,800.00  To clarify  Den: Paint
            This may be part of the adjuster's row 2 (Den: Repairs), which isn't in the catalog.
              Contractor row 3  Paint  1,900 SF at $2.00  $3,800.00

        3. +$400.00  Omitted work  Roof: Gutters
            The adjuster doesn't have this work here.
              Contractor row 5  Gutters  50 LF at $8.00  $400.00

        4. -$300.00  Omitted work  Den: Drywall
            The contractor doesn't have this work here.
              Adjuster row 3  Drywall  100 SF at $3.00  $300.00

        NO DIFFERENCE IN DOLLARS

        Roof: Tear off
              Adjuster row 4    Tear off  20 SQ at $60.00  $1,200.00
              Contractor row 4  Tear off  20 SQ at $60.00  $1,200.00

        ROOMS

        Adjuster  Contractor
        Den       Den
        Roof      Roof
        """)
    },
  )
}

test "a permit fee doesn't blur the house, nor a lump sum for a task another room" with scenarios {
  with_estimates(
    ["General,Permit fee,,LS,,450", "Roof,Shingles,,LS,,9000"],
    ["General,Permit fee,,LS,,425", "Roof,Shingles,20,SQ,350,", "Garage,Shingles,6,SQ,350,"],
    () => {
      expect_sheet("""
        NEGOTIATION SHEET

        Adjuster's estimate    $9,450.00
        Contractor's estimate  $9,525.00
        Gap                      +$75.00

        A plus means that the contractor is higher, and a minus that the adjuster is.

        WHERE THE GAP COMES FROM

        Omitted work  +$2,100.00
        Measurement        $0.00
        Unit price         $0.00
        Markup             $0.00
        Lump sum      -$2,025.00
        Total            +$75.00

        DIFFERENCES, LARGEST FIRST

        1. +$2,100.00  Omitted work  Garage: Shingles
            The adjuster doesn't have this work here.
              Contractor row 4  Shingles  6 SQ at $350.00  $2,100.00

        2. -$2,000.00  Lump sum  Roof: Shingles
            A lump sum has no unit prices, so this work is compared only as a whole.
              Adjuster row 3    Shingles  lump sum          $9,000.00
              Contractor row 3  Shingles  20 SQ at $350.00  $7,000.00

        3. -$25.00  Lump sum  General: Permit fee
            A lump sum has no unit prices, so this work is compared only as a whole.
              Adjuster row 2    Permit fee  lump sum  $450.00
              Contractor row 2  Permit fee  lump sum  $425.00

        ROOMS

        Adjuster  Contractor
        General   General
        Roof      Roof
        -         Garage      only in the contractor's estimate
        """)
    },
  )
}
