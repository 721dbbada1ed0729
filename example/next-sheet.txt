NEGOTIATION SHEET

                       As written         Now
Adjuster's estimate    $21,120.00  $22,934.40
Contractor's estimate  $26,908.75  $27,308.75
Gap                    +$5,788.75  +$4,374.35

A plus means that the contractor is higher, and a minus that the adjuster is.

WHERE THE GAP COMES FROM

Omitted work    +$651.00
Measurement     +$550.00
Unit price    +$1,579.00
Markup        +$1,639.35
Bundle scope     -$45.00
Total         +$4,374.35

DIFFERENCES, LARGEST FIRST

1. +$1,495.00  Unit price  Roof: Replace roof
    Agreed: the contractor's quantities.
    The adjuster is now at $10,660.00, and the contractor at $12,155.00.
      Adjuster row 2    Replace roof                24 SQ at $410.00     $9,840.00
      Contractor row 2  Tear off shingles           26 SQ at $85.00      $2,210.00
      Contractor row 3  Felt underlayment           6.5 ROLL at $150.00    $975.00
      Contractor row 4  Install laminated shingles  2,600 SF at $3.45    $8,970.00

2. +$1,092.35  Markup  Overhead and profit
    The rates differ. This is what that comes to on the contractor's work.
    The adjuster is now at $3,822.40, and the contractor at $5,461.75.
      Adjuster row 10    Overhead  10%  $1,760.00
      Adjuster row 11    Profit    10%  $1,760.00
      Contractor row 15  O&P       25%  $5,381.75

3. +$651.00  Omitted work  Roof: Drip edge
    The adjuster doesn't have this work here.
      Contractor row 5  Drip edge  210 LF at $3.10  $651.00

4. +$550.00  Measurement  General: Dumpster
    Dumpster: the adjuster has 1 EA, and the contractor 2 EA.
    Valued at the adjuster's prices.
      Adjuster row 9     Dumpster       1 EA at $550.00    $550.00
      Contractor row 14  Dumpster load  2 EA at $550.00  $1,100.00

5. +$547.00  Markup  Overhead and profit
    This is the adjuster's rate on the other differences, so it goes away as they're
    settled.
    The lines are under item 2.

6. +$84.00  Unit price  Den: Prime and paint
    At the contractor's quantities, the adjuster's prices come to $609.00, against the
    contractor's $693.00.
      Adjuster row 6     Prime and paint   420 SF at $1.45  $609.00
      Contractor row 11  Seal and prime    420 SF at $0.60  $252.00
      Contractor row 12  Paint, two coats  420 SF at $1.05  $441.00

7. -$45.00  Bundle scope  Master bedroom: Replace ceiling
    At the contractor's quantities, the adjuster's prices come to $1,008.00, against the
    contractor's $963.00.
    That mixes scope and price, since the tasks in a bundle have no prices of their own.
    The adjuster's bundle also includes: Primer.
      Adjuster row 4    Replace ceiling          180 SF at $5.60  $1,008.00
      Contractor row 6  Tear out wet drywall     180 SF at $1.10    $198.00
      Contractor row 7  Hang and finish drywall  180 SF at $3.20    $576.00
      Contractor row 8  Paint, two coats         180 SF at $1.05    $189.00

AGREED

Kitchen: Cabinets and counters
    Agreed: $4,500.00.
    Both are now at $4,500.00.
      Adjuster row 7     Cabinets               14 LF at $210.00  $2,940.00
      Adjuster row 8     Countertop             14 LF at $62.00     $868.00
      Contractor row 13  Cabinets and counters  lump sum          $5,200.00

Roof: Gutters
    Agreed: the adjuster's figures.
    Both are now at $1,020.00.
      Adjuster row 3  Gutters  120 LF at $8.50  $1,020.00

NO DIFFERENCE IN DOLLARS

Master bedroom: Carpet and pad
      Adjuster row 5     Carpet and pad  20 SY at $38.25  $765.00
      Contractor row 9   Carpet          180 SF at $3.50  $630.00
      Contractor row 10  Carpet pad      180 SF at $0.75  $135.00

ROOMS

Adjuster        Contractor
Roof            Roof
Master bedroom  Primary bedroom
Den             Family room      guessed from the work
Kitchen         Kitchen
General         Job site
