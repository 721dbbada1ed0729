// A line with a quantity of 0 changes no other item.
import server/scenarios
import ../main { expect_next_sheet, expect_sheet, with_estimates }
import ../samples { agreed_csv, example_json, house_catalog }

test "a quantity of 0 is listed alone, and doesn't change a measurement" with scenarios {
  adjuster = ["Roof,Replace roof,24,SQ,410,"]
  contractor = ["Roof,Shingles,30,SQ,300,", "Roof,Felt,30,SQ,40,", "Roof,Drip edge,0,LF,3,"]
  with_estimates(adjuster, contractor, house_catalog(:with_some_drip_edge), () => {
    expect_sheet("""
      NEGOTIATION SHEET

      Adjuster's estimate     $9,840.00
      Contractor's estimate  $10,200.00
      Gap                      +$360.00

      A plus means that the contractor is higher, and a minus that the adjuster is.

      WHERE THE GAP COMES FROM

      Omitted work       $0.00
      Measurement   +$2,040.00
      Unit price         $0.00
      Markup             $0.00
      Bundle scope  -$1,680.00
      Total           +$360.00

      DIFFERENCES, LARGEST FIRST

      1. +$2,040.00  Measurement  Roof: Replace roof
          Shingles, Felt: the adjuster has 24 SQ, and the contractor 30 SQ.
          Valued at the contractor's prices.
          The adjuster's bundle also includes: Drip edge.
          The catalog doesn't say how much of this is in the bundle, so it isn't measured: Drip
          edge.
            Adjuster row 2    Replace roof  24 SQ at $410.00  $9,840.00
            Contractor row 2  Shingles      30 SQ at $300.00  $9,000.00
            Contractor row 3  Felt          30 SQ at $40.00   $1,200.00

      2. -$1,680.00  Bundle scope  Roof: Replace roof
          At the adjuster's quantities, the contractor's prices come to $8,160.00, against the
          adjuster's $9,840.00.
          That mixes scope and price, since the tasks in a bundle have no prices of their own.
          The lines are under item 1.

      NO DIFFERENCE IN DOLLARS

      Roof: Drip edge
            Contractor row 4  Drip edge  0 LF at $3.00  $0.00

      ROOMS

      Adjuster  Contractor
      Roof      Roof
      """)
  })
}

test "a zeroed bundle doesn't get an agreement refused" with scenarios {
  adjuster = [
    "Roof,Shingle removal,24,SQ,85,",
    "Roof,Roofing felt,24,SQ,35,",
    "Roof,Shingles,24,SQ,290,",
    "Roof,Replace roof,0,SQ,410,",
  ]
  contractor = ["Roof,Replace roof,30,SQ,600,"]
  with_estimates(adjuster, contractor, example_json, () => {
    expect_next_sheet(agreed_csv(["Adjuster row 2,contractor quantities"]), """
      NEGOTIATION SHEET

                             As written         Now
      Adjuster's estimate     $9,840.00  $12,300.00
      Contractor's estimate  $18,000.00  $18,000.00
      Gap                    +$8,160.00  +$5,700.00

      A plus means that the contractor is higher, and a minus that the adjuster is.

      WHERE THE GAP COMES FROM

      Omitted work       $0.00
      Measurement        $0.00
      Unit price    +$5,700.00
      Markup             $0.00
      Total         +$5,700.00

      DIFFERENCES, LARGEST FIRST

      1. +$5,700.00  Unit price  Roof: Replace roof
          Agreed: the contractor's quantities.
          The adjuster is now at $12,300.00, and the contractor at $18,000.00.
            Adjuster row 2    Shingle removal  24 SQ at $85.00    $2,040.00
            Adjuster row 3    Roofing felt     24 SQ at $35.00      $840.00
            Adjuster row 4    Shingles         24 SQ at $290.00   $6,960.00
            Contractor row 2  Replace roof     30 SQ at $600.00  $18,000.00

      NO DIFFERENCE IN DOLLARS

      Roof: Replace roof
            Adjuster row 5  Replace roof  0 SQ at $410.00  $0.00

      ROOMS

      Adjuster  Contractor
      Roof      Roof
      """)
  })
}
