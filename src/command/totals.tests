// A total row is checked or refused, and is never counted as work.
import server/scenarios { CommandResult, run_command }
import ../main { compare, expect_sheet, with_estimates }
import ../samples { house_catalog }

test "totals aren't counted, but work with total in its name is" with scenarios {
  with_estimates(
    [
      "Roof,Replace roof,24,SQ,400,",
      "Roof,Totals: Roof,,,,9600",
      "Den,Paint,100,SF,1,",
      "Den,Den total,,,,100",
      ",Overhead,10,%,,",
      ",Sub-total,,,,9700",
      ",Totals,,,,10670",
    ],
    [
      "Roof,Total roof,24,SQ,450,",
      "Roof,Sub total,,,,10800",
      "Den,Paint,100,SF,1,",
      "Den,Total den cleanup,,,,80",
    ],
    house_catalog().replace(`"Overhead", `, ""),  // This markup isn't in the catalog.
    () => {
      expect_sheet("""
        NEGOTIATION SHEET

        Adjuster's estimate    $10,670.00
        Contractor's estimate  $10,980.00
        Gap                      +$310.00

        A plus means that the contractor is higher, and a minus that the adjuster is.

        WHERE THE GAP COMES FROM

        Omitted work       $0.00
        Measurement        $0.00
        Unit price    +$1,200.00
        Markup          -$970.00
        To clarify       +$80.00
        Total           +$310.00

        DIFFERENCES, LARGEST FIRST

        1. +$1,200.00  Unit price  Roof: Replace roof
            At the contractor's quantities, the adjuster's prices come to $9,600.00, against the
            contractor's $10,800.00.
              Adjuster row 2    Replace roof  24 SQ at $400.00   $9,600.00
              Contractor row 2  Total roof    24 SQ at $450.00  $10,800.00

        2. -$970.00  Markup  Overhead
            The contractor has no markup by this name.
              Adjuster row 6  Overhead  10%  $970.00

        3. +$80.00  To clarify  Den: Total den cleanup
            This isn't in the catalog, so the other estimate may have it in other words.
              Contractor row 5  Total den cleanup  lump sum  $80.00

        NO DIFFERENCE IN DOLLARS

        Den: Paint
              Adjuster row 4    Paint  100 SF at $1.00  $100.00
              Contractor row 4  Paint  100 SF at $1.00  $100.00

        ROOMS

        Adjuster  Contractor
        Roof      Roof
        Den       Den
        """)
    },
  )
}

test "a total that names its room is checked" with scenarios {
  with_estimates(
    ["Roof,Replace roof,24,SQ,400,", "Roof,Roof total,,,,9500"],
    ["Roof,Replace roof,24,SQ,400,"],
    () => {
      expect run_command(compare) == CommandResult {
        exit_code: 1,
        stderr: "reconcile: a.csv: row 3: the total is $9,500.00, but its lines add up to $9,600.00\n",
      }
    },
  )
}

fn expect_taken_for_a_total(source: Str) {
  message = `this looks like a total, so remove it, call it "Total" `
    + "(with no room, if it's for the whole estimate), or add it to the catalog if it's work"
  expect run_command(compare)
    == CommandResult { exit_code: 1, stderr: "reconcile: {source}: {message}\n" }
}

test "an estimate's total in other words is refused" with scenarios {
  with_estimates(
    ["Den,Paint,100,SF,1.00,", "General,Estimate total,,,,100"],
    ["Den,Paint,100,SF,2.00,"],
    () => { expect_taken_for_a_total("a.csv: row 3") },
  )
}

test "a total that calls its room by another name is refused" with scenarios {
  with_estimates(
    ["MBR,Paint,100,SF,1.00,"],
    ["MBR,Paint,100,SF,2.00,", "MBR,Totals: Master bedroom,1,LS,200,"],
    () => { expect_taken_for_a_total("c.csv: row 3") },
  )
}
