// An agreement may be written in a few words, or as the sheet words it.
import server/scenarios
import ../main { expect_next_sheet, expect_refusal, next_round, with_estimates }
import ../samples { agreed_csv }

test "an agreement may be worded as the sheet words it" with scenarios {
  with_estimates(
    [
      "Roof,Shingles,24,SQ,400,", "Den,Paint,100,SF,1,", "Den,Drywall,100,SF,3,",
      "Den,Baseboard,40,LF,4,",
    ],
    [
      "Roof,Shingles,26,SQ,410,",
      "Den,Paint,300,SF,2,",
      "Den,Drywall,120,SF,3.50,",
      "Den,Wet vacuuming,2,HR,55,",
    ],
    () => {
      agreed = agreed_csv([
        "Adjuster row 2,Contractor's quantities",
        "Adjuster row 3,the adjuster's quantities",
        "Contractor row 3,The contractor’s prices.",
        "Adjuster row 4,the adjuster's figures",
      ])
      expect_next_sheet(agreed, """
        NEGOTIATION SHEET

                               As written         Now
        Adjuster's estimate    $10,160.00  $11,060.00
        Contractor's estimate  $11,790.00  $11,270.00
        Gap                    +$1,630.00    +$210.00

        A plus means that the contractor is higher, and a minus that the adjuster is.

        WHERE THE GAP COMES FROM

        Omitted work     $0.00
        Measurement      $0.00
        Unit price    +$260.00
        Markup           $0.00
        To clarify     -$50.00
        Total         +$210.00

        DIFFERENCES, LARGEST FIRST

        1. +$260.00  Unit price  Roof: Shingles
            Agreed: the contractor's quantities.
            The adjuster is now at $10,400.00, and the contractor at $10,660.00.
              Adjuster row 2    Shingles  24 SQ at $400.00   $9,600.00
              Contractor row 2  Shingles  26 SQ at $410.00  $10,660.00

        2. -$160.00  To clarify  Den: Baseboard
            This may be part of the contractor's row 5 (Den: Wet vacuuming), which isn't in the
            catalog.
              Adjuster row 5  Baseboard  40 LF at $4.00  $160.00

        3. +$110.00  To clarify  Den: Wet vacuuming
            This isn't in the catalog, so the other estimate may have it in other words.
              Contractor row 5  Wet vacuuming  2 HR at $55.00  $110.00

        AGREED

        Den: Paint
            Agreed: the adjuster's quantities and the contractor's prices.
            Both are now at $200.00.
              Adjuster row 3    Paint  100 SF at $1.00  $100.00
              Contractor row 3  Paint  300 SF at $2.00  $600.00

        Den: Drywall
            Agreed: the adjuster's figures.
            Both are now at $300.00.
              Adjuster row 4    Drywall  100 SF at $3.00  $300.00
              Contractor row 4  Drywall  120 SF at $3.50  $420.00

        ROOMS

        Adjuster  Contractor
        Roof      Roof
        Den       Den
        """)
    },
  )
}

test "a wording that's only like the sheet's is refused" with scenarios {
  with_estimates(
    ["Den,Paint,100,SF,1,", "Den,Drywall,100,SF,3,"],
    ["Den,Paint,300,SF,2,", "Den,Drywall,120,SF,3.50,"],
    () => {
      expect_refusal(
        ["Adjuster row 2,adjuster's prices", "Adjuster row 3,the adjuster's estimate"],
        `row 3: "the adjuster's estimate" isn't an amount in dollars and cents, or "adjuster" or `
          + `"contractor", which may be followed by "quantities" or "prices"`,
      )
    },
  )
}

test "both wordings of an agreement give the same sheet" with scenarios {
  side = each("adjuster", "contractor")
  (short, long) = each(("", "figures"), ("quantities", "quantities"), ("prices", "prices"))
  with_estimates(["Den,Paint,100,SF,1,"], ["Den,Paint,300,SF,2,"], () => {
    run = next_round(agreed_csv(["Adjuster row 2,{side} {short}"]))
    expect run.stdout.contains("Agreed: the {side}'s {long}.")
    expect next_round(agreed_csv(["Adjuster row 2,the {side}'s {long}."])) == run
  })
}
