// Which rooms are one room.
import server/scenarios { CommandResult, run_command, write_file }
import ../main { compare, expect_sheet, expect_sheet_with, with_estimates, with_example }
import ../samples { csv_of }

test "--pair joins two rooms" with scenarios {
  with_example(() => {
    write_file("a.csv", csv_of(["Den,Paint,10,SF,1,"]))
    write_file("c.csv", csv_of(["Study,Paint,10,SF,2,"]))
    printed = run_command("{compare} --pair den=study").stdout
    expect printed.contains("1. +$10.00  Unit price  Den: Paint")
    expect printed.ends_with("Den       Study       paired by --pair\n")
  })
}

test "a guess is marked, and --no-guess turns it off" with scenarios {
  with_example(() => {
    write_file("a.csv", csv_of(["Den,Prime and paint,10,SF,1,"]))
    write_file("c.csv", csv_of(["Study,Prime and paint,10,SF,2,"]))
    expect run_command(compare).stdout.ends_with("Den       Study       guessed from the work\n")
    expect run_command("{compare} --no-guess").stdout.contains("1. +$20.00  To clarify  Study:")
  })
}

const upstairs: List<Str> = ["Upstairs,Paint,500,SF,1,"]
const loft_and_landing: List<Str> = ["Loft,Paint,400,SF,1.25,", "Landing,Paint,150,SF,1.25,"]

test "a second --pair joins a third name to the room" with scenarios {
  with_estimates(upstairs, loft_and_landing, () => {
    expect_sheet_with(
      "--pair Upstairs=Loft --pair Loft=Landing",
      """
        NEGOTIATION SHEET

        Adjuster's estimate     $500.00
        Contractor's estimate   $687.50
        Gap                    +$187.50

        A plus means that the contractor is higher, and a minus that the adjuster is.

        WHERE THE GAP COMES FROM

        Omitted work     $0.00
        Measurement    +$50.00
        Unit price    +$137.50
        Markup           $0.00
        Total         +$187.50

        DIFFERENCES, LARGEST FIRST

        1. +$137.50  Unit price  Upstairs: Paint
            At the contractor's quantities, the adjuster's prices come to $550.00, against the
            contractor's $687.50.
              Adjuster row 2    Paint  500 SF at $1.00  $500.00
              Contractor row 2  Paint  400 SF at $1.25  $500.00
              Contractor row 3  Paint  150 SF at $1.25  $187.50

        2. +$50.00  Measurement  Upstairs: Paint
            Paint: the adjuster has 500 SF, and the contractor 550 SF.
            Valued at the adjuster's prices.
            The lines are under item 1.

        ROOMS

        Adjuster  Contractor
        Upstairs  Loft + Landing  paired by --pair
        """,
    )
  })
}

test "--pair is refused for a room that neither side has" with scenarios {
  with_estimates(upstairs, loft_and_landing, () => {
    expect run_command("{compare} --pair Upstairs=Attic") == CommandResult {
      exit_code: 2,
      stderr: "reconcile: --pair: neither estimate has a room \"Attic\"\n",
    }
  })
}

const roof_and_den: List<Str> = ["Roof,Shingles,24,SQ,300,", "Den,Prime and paint,200,SF,1.50,"]

const slopes_and_study: List<Str> = [
  "Roof front,Shingles,14,SQ,300,",
  "Roof back,Shingles,12,SQ,300,",
  "Study,Primer,200,SF,0.60,",
  "Study,Paint,200,SF,1.10,",
]

test "rooms are guessed from their names, and from their work" with scenarios {
  with_estimates(roof_and_den, slopes_and_study, () => {
    expect_sheet("""
      NEGOTIATION SHEET

      Adjuster's estimate    $7,500.00
      Contractor's estimate  $8,140.00
      Gap                     +$640.00

      A plus means that the contractor is higher, and a minus that the adjuster is.

      WHERE THE GAP COMES FROM

      Omitted work     $0.00
      Measurement   +$600.00
      Unit price     +$40.00
      Markup           $0.00
      Total         +$640.00

      DIFFERENCES, LARGEST FIRST

      1. +$600.00  Measurement  Roof: Shingles
          Shingles: the adjuster has 24 SQ, and the contractor 26 SQ.
          Valued at the adjuster's prices.
            Adjuster row 2    Shingles  24 SQ at $300.00  $7,200.00
            Contractor row 2  Shingles  14 SQ at $300.00  $4,200.00
            Contractor row 3  Shingles  12 SQ at $300.00  $3,600.00

      2. +$40.00  Unit price  Den: Prime and paint
          At the contractor's quantities, the adjuster's prices come to $300.00, against the
          contractor's $340.00.
            Adjuster row 3    Prime and paint  200 SF at $1.50  $300.00
            Contractor row 4  Primer           200 SF at $0.60  $120.00
            Contractor row 5  Paint            200 SF at $1.10  $220.00

      ROOMS

      Adjuster  Contractor
      Roof      Roof front + Roof back  guessed from the names
      Den       Study                   guessed from the work
      """)
  })
}

test "with --no-guess, the work in rooms that would be guessed is to clarify" with scenarios {
  with_estimates(roof_and_den, slopes_and_study, () => {
    expect_sheet_with(
      "--no-guess",
      """
        NEGOTIATION SHEET

        Adjuster's estimate    $7,500.00
        Contractor's estimate  $8,140.00
        Gap                     +$640.00

        A plus means that the contractor is higher, and a minus that the adjuster is.

        WHERE THE GAP COMES FROM

        Omitted work     $0.00
        Measurement      $0.00
        Unit price       $0.00
        Markup           $0.00
        To clarify    +$640.00
        Total         +$640.00

        DIFFERENCES, LARGEST FIRST

        1. -$7,200.00  To clarify  Roof: Shingles
            This may be the same work as the contractor's row 3 (Roof back: Shingles), under another
            room. If the rooms are the same, join them with --pair.
              Adjuster row 2  Shingles  24 SQ at $300.00  $7,200.00

        2. +$4,200.00  To clarify  Roof front: Shingles
            This may be the same work as the adjuster's row 2 (Roof: Shingles), under another room.
            If the rooms are the same, join them with --pair.
              Contractor row 2  Shingles  14 SQ at $300.00  $4,200.00

        3. +$3,600.00  To clarify  Roof back: Shingles
            This may be the same work as the adjuster's row 2 (Roof: Shingles), under another room.
            If the rooms are the same, join them with --pair.
              Contractor row 3  Shingles  12 SQ at $300.00  $3,600.00

        4. -$300.00  To clarify  Den: Prime and paint
            This may be the same work as the contractor's row 4 (Study: Primer), under another room.
            If the rooms are the same, join them with --pair.
              Adjuster row 3  Prime and paint  200 SF at $1.50  $300.00

        5. +$220.00  To clarify  Study: Paint
            This may be the same work as the adjuster's row 3 (Den: Prime and paint), under another
            room. If the rooms are the same, join them with --pair.
              Contractor row 5  Paint  200 SF at $1.10  $220.00

        6. +$120.00  To clarify  Study: Primer
            This may be the same work as the adjuster's row 3 (Den: Prime and paint), under another
            room. If the rooms are the same, join them with --pair.
              Contractor row 4  Primer  200 SF at $0.60  $120.00

        ROOMS

        Adjuster  Contractor
        Roof      -           only in the adjuster's estimate
        Den       -           only in the adjuster's estimate
        -         Roof front  only in the contractor's estimate
        -         Roof back   only in the contractor's estimate
        -         Study       only in the contractor's estimate
        """,
    )
  })
}
