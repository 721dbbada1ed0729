# Reviews

## 2027-01-07, after "Stop asking about lines that are settled"
I read the code and its claims, and ran the built program on:
- odd numbers, units, quotes, line endings, control characters and catalogs, a file cut short, a full disk, and the sheet piped back in
- 20,000 drawn pairs of estimates, each also shuffled, swapped, set against itself and given drawn agreements
- 40,000 draws of overlapping bundles, against a search for prices that fit
- 50,000 lines joined by General, 5,000 unpaired rooms a side, and bundles 2,000 deep, which each took under 2 s

Nothing panicked. On every drawn sheet of the first 20,000, the differences added up and no line was lost.

Rows below go under `room,item,quantity,unit,unit_price,amount`, with example/catalog.json unless another is named.

### Bugs, worst first
#### 1. Work deducted from a bundle is called omitted, and the same work shows two differences
    Adjuster:    Roof,Roofing felt,24,SQ,35,
                 Roof,Shingles,24,SQ,290,
    Contractor:  Roof,Replace roof,24,SQ,410,
                 Roof,Shingle removal,-24,SQ,85,

**Right:** no difference. Both have 24 SQ of felt and shingles and no removal, for $7,800.00, so rule 5 in NOTES.md applies. The program gives that answer if the adjuster adds `Roof,Shingle removal,0,SQ,85,`.

**It did:** `+$2,040.00 Bundle scope`, with the contractor at $9,840.00, and `-$2,040.00 Omitted work`, which says of the deduction that "The adjuster doesn't have this work here." Agreeing `Adjuster row 2,adjuster` then takes the contractor to $5,760.00, so the removal comes off twice.

It happens with no bundle too. If only one side has `Den,Carpet,200,SF,3,` and `Den,Carpet,-200,SF,3,`, each row is ranked as Omitted work, at +$600.00 and -$600.00.

#### 2. A measurement charges for drywall that only one side has
    Adjuster:    Den,Replace ceiling,180,SF,5.60,
    Contractor:  Den,Prime and paint,400,SF,1.65,
                 Den,Primer,200,SF,0.60,
                 Den,Paint,200,SF,1.05,

**Right:** +$693.00 Measurement and -$711.00 Bundle scope, by rule 7. The contractor has 600 SF of primer and paint, at $1.65 bundled or not, and 180 SF of that is $297.00. The program gives that answer if the 600 SF is all bundled, or all itemized.

**It did:** `+$2,352.00 Measurement`, "Valued at the adjuster's prices", and `-$2,370.00 Bundle scope`. README.md allows for this "where several bundles overlap", but each side has just one here, and rule 7 has no exception.

#### 3. The order of the rows changes the headings, and whether an agreement is accepted
This uses the catalog that's printed in README.md, where `Replace roof` has an unstated amount of drip edge.

    Adjuster:    Roof,Shingles,24,SQ,300,
                 Roof,Felt,24,SQ,40,
                 Roof,Drip edge,200,LF,3,
    Contractor:  Roof,Drip edge,40,LF,3,
                 Roof,Drip edge,4,EA,10,
                 Roof,Replace roof,30,SQ,365,

**Right:** the same in any order. With the bundle's row first, it's +$2,040.00 Measurement and +$310.00 Bundle scope, and `Adjuster row 2,contractor quantities` is accepted. That's what NOTES.md asks for, since such a task "isn't measured".

**It did:** `+$2,350.00 Not separable`, and it refused that agreement with "the adjuster's prices don't fit the contractor's quantities".

### For the owner to decide
Each of these is documented or looks deliberate, but could hurt a user. I ran them all.

1. **An agreement can settle at an average price, with no warning.** Both sides have 400 SF of den paint at $1, and a second line of it at $5, for 20 SF (adjuster) and 200 SF (contractor). No price differs, so the contractor's quantities at the adjuster's prices should be $1,400.00. The sheet says "Both are now at $714.29", and drops the first round's words "average prices".
2. **Agreed quantities skip a task that a bundle leaves unstated.** With README.md's catalog, both have the same roof bundle, plus drip edge at $3 for 100 LF (adjuster) and 300 LF. The same agreement settles at the adjuster's written amount, $600.00 short. The sheet does note that drip edge "isn't measured".
3. **Settling a lump sum can pay for work twice.** The adjuster has `Replace roof` at $9,840, and the contractor an unknown `New roof complete` at $12,000. Agreeing `contractor` for that line puts the adjuster at $21,840.00, and says that the contractor omitted the roof. The ticket asks for this, "whatever was agreed".
4. **A bundle that's settled at 0 still raises its question.** With the contractor's `Hall,Prime and paint` agreed at `0`, the adjuster's den paint "may be the same work" on every call. This is NOTES.md's open question, though nothing agreed at 0 can already pay for the work.
5. **A total in other words doubles an estimate.** `General,Total due`, `Den,Total for den` and `Total,All rooms` are each counted as work, despite rule 4. With no room, `Total due` is refused, but the message suggests General, which leads straight to this.
6. **A percentage of something else follows all the work.** `General,Hurricane deductible,-2,%,,-6000` becomes -$12,000.00 when an agreement doubles the work. README.md's example of this is only a tax.
7. **A revised estimate can move an agreement to other work.** Swapping two rows made `Adjuster row 2,0` cancel $7,200 of shingles instead of the gutters.
8. **Work that a lump sum may cover can be called omitted.** With `General,Repairs` at $500 (adjuster) and $12,000, the adjuster's roof is omitted. So is the adjuster's shingle removal against `Roof,Shingles` as a lump sum of $12,000, and the gutters against an unknown `Roof,Roof extras,10,%,,720`.
9. **`<` and `>` count as spaces in a name.** Three of `Tree removal < 12 in` at $300, against three of `Tree removal > 12 in` at $1,500, is +$3,600.00 of Unit price.
10. **One line of `Prime and paint` is enough to guess a room,** since it's two tasks. A kitchen of 200 SF and a garage of 900 SF became +$1,050.00 of Measurement. Only the last table says that it's a guess.
11. **The price on a line with a quantity of 0 isn't used.** Gutters of 0 LF at $8.50, against 120 LF at $10, are all Measurement, at the contractor's price, which hides $180.00 of Unit price. `contractor quantities` is refused. README.md gives neither rule.

## 2027-01-07, a second review of the same code
I read the code and the earlier tickets, and looked where the review above didn't. I ran the built program on:
- quantities on either side of equal, rows with a quantity of 0, and one bundle on top of another
- room aliases and `--pair` together with guesses, percentages of other markup, units that a catalog can't state exactly, and odd command lines
- 5,000 drawn pairs of estimates. Their summaries didn't change when lines were split in two, units were converted or the catalog was shuffled, and the order of a group's two agreements didn't matter
- 20,000 tied groups, 20,000 percentages a side, 20,000 rooms guessed to be one, 5,000 `--pair`s and an item of 1 MB, which each took under 2 s

Nothing panicked. The three bugs above are still open. Rows are written as they are there.

### Bugs, worst first
#### 1. Agreeing to a smaller roof raises the adjuster's estimate
    Adjuster:    Roof,Replace roof,6,SQ,600,
                 Roof,Shingle removal,24,SQ,85,
                 Roof,Roofing felt,24,SQ,35,
                 Roof,Shingles,24,SQ,290,
    Contractor:  Roof,Replace roof,29,SQ,600,

**Right:** a Measurement between -$410.00 and -$600.00, and the rest Unit price. The contractor has 1 SQ less of every task, and those are the adjuster's two prices for it. `Adjuster row 2,contractor quantities` should lower the adjuster's $13,440.00 by that much. With the contractor at 30 SQ, the program itself says +$4,560.00 Unit price, and that agreement leaves the adjuster at $13,440.00.

**It did:** `+$3,960.00 Measurement`, because "the adjuster has 30 SQ, and the contractor 29 SQ", and no Unit price. The agreement puts the roof under AGREED, with "Both are now at $17,400.00". So the adjuster pays $3,960.00 more for 29 SQ than for 30.

#### 2. A row with a quantity of 0 changes how other work is valued and agreed
This uses the catalog that's printed in README.md.

    Adjuster:    Roof,Replace roof,24,SQ,410,
    Contractor:  Roof,Shingles,30,SQ,300,
                 Roof,Felt,30,SQ,40,
                 Roof,Drip edge,0,LF,3,

**Right:** +$2,040.00 Measurement and -$1,680.00 Bundle scope, by rule 7, since only the adjuster has any drip edge. For the same reason, `Adjuster row 2,contractor quantities` should be refused. The program does both without the last row.

**It did:** `+$2,460.00 Measurement`, at a price that includes drip edge, and `-$2,100.00 Unit price`. It dropped "The adjuster's bundle also includes: Drip edge", and accepted the agreement.

It can also turn an agreement away. This uses example/catalog.json, and the adjuster has zeroed a bundle and itemized it instead.

    Adjuster:    Roof,Shingle removal,24,SQ,85,
                 Roof,Roofing felt,24,SQ,35,
                 Roof,Shingles,24,SQ,290,
                 Roof,Replace roof,0,SQ,410,
    Contractor:  Roof,Replace roof,30,SQ,600,

**Right:** +$2,460.00 Measurement at the adjuster's prices, and the same agreement takes the adjuster to $12,300.00, as it does without the row of 0.

**It did:** `+$3,600.00 Measurement` at the contractor's prices, and it refused the agreement with "the adjuster's prices don't fit the contractor's quantities". It also said that the adjuster has the work "both in a bundle and on its own".

#### 3. Prices that fit exactly are said not to fit
    Adjuster:    Roof,Replace roof,24,SQ,410,
                 Roof,Shingle removal,6,SQ,85,
                 Roof,Roofing felt,6,SQ,35,
                 Roof,Shingles,6,SQ,290,
    Contractor:  Roof,Shingle removal,22,SQ,100,
                 Roof,Roofing felt,22,SQ,50,
                 Roof,Shingles,22,SQ,450,

**Right:** -$3,280.00 Measurement and +$4,180.00 Unit price. README.md values a measurement at the adjuster's prices if the bundle fits, and they're $410 a square, bundled or not. Its limit on "several bundles" doesn't apply, since there's just one. `Adjuster row 2,contractor quantities` should take the adjuster to $9,020.00.

**It did:** `-$4,800.00 Measurement` at the contractor's prices, and `+$5,700.00 Unit price`. It refused the agreement with "the adjuster's prices don't fit the contractor's quantities".

#### 4. Work on top of a bundle is called Unit price, if it's bundled too
This uses README.md's catalog with another task, `Starter` in LF, of which `Replace roof` has an unstated amount. Another bundle, `Roof edging` in LF, has 1 each of `Drip edge` and `Starter`.

    Adjuster:    Roof,Replace roof,24,SQ,410,
    Contractor:  Roof,Replace roof,24,SQ,410,
                 Roof,Roof edging,200,LF,5,

**Right:** +$1,000.00 Bundle scope. NOTES.md says so of an unstated task "if a side charges for it on top of that bundle". The program gives that answer if the edging is itemized.

**It did:** `+$1,000.00 Unit price`, though no price differs, and it didn't say that the contractor has those tasks twice.

#### 5. The order of the rows decides whether a room is guessed
    Adjuster:    Porch,Shingles,4,SQ,300,
                 Roof front,Shingles,10,SQ,300,
    Contractor:  Roof,Shingles,14,SQ,300,

**Right:** with `--pair "Roof front=Porch"`, the same in either order. With the adjuster's rows swapped, that room is guessed to be Roof, and there's no difference.

**It did:** no guess, and three items "To clarify", at +$4,200.00, -$3,000.00 and -$1,200.00.

It happens with aliases too, and no `--pair`. An adjuster's room that's written as both `MBR` and `Master bedroom` is guessed to be the contractor's `Bedroom` only if `Master bedroom` comes first.

### For the owner to decide
Each of these is documented or could have been wanted, but could hurt a user. I ran them all.

1. **A second `--agreed` replaces the first, with no warning.** With a file for each call, `--agreed call1.csv --agreed call2.csv` prints totals that leave out all of the first call.
2. **Agreeing prices can cancel work.** With README.md's catalog, both have the same roof bundle, and the contractor adds $600 of drip edge. `adjuster prices` settles the roof without the $600, though each side is meant to keep its own quantities. The first review's item 2 is the same gap, for quantities.
3. **A percentage's written amount is never questioned.** `,O&P,20,%,,9168`, a slip for 1968, is accepted on $9,840 of work, though that's 93% of it.
4. **A markup's total is counted as more markup.** `,O&P total,20,%,,1968`, below Overhead and Profit at 10% each, adds $1,968.00 to the estimate, despite rule 4.
5. **An amount column that's headed `total` is ignored.** `,Sales tax,7,%,,350` under it becomes $688.80, with no warning.
6. **`4.500` is read as $4.50,** though NOTES.md allows an amount two decimal places. It's one key away from `4,500`. An estimate's `5.200` is likewise $5.20, while `5.201` is refused.
7. **A tax that's charged on O&P doesn't follow it.** After $1,968 of O&P is agreed at `0`, the contractor's 10% tax on it stays in the gap, as +$196.80.
8. **A deductible counts as work.** `General,Deductible,,LS,,-2500` takes $500 off a 20% O&P. It also turns the contractor's omitted carpet into "To clarify", as work that "may be part of" the deductible.
9. **A catalog can't say that 3 bundles of shingles make a square,** if the task's unit is SQ. With `{"bundle": 0.333333}`, an itemized roof with 72 bundles, against `Replace roof` of 24 SQ, is a Measurement of a cent: "the adjuster has 24 SQ, and the contractor 24 SQ". `adjuster prices` is then refused.
10. **Spare work that isn't bundled doesn't hold back "Omitted work".** 30 SQ of shingles under Roof, against 24 under Roof and 6 under `Roof back`, all at $300, is -$1,800.00 Measurement and +$1,800.00 Omitted work.
11. **Different numbered rooms are guessed to be one.** `Unit 1 Bedroom 2` is paired with `Unit 2 Bedroom 1`, or with `Unit 1 Bedroom 1`, if both are painted.
12. **"Both in a bundle and on its own" can suggest double billing where there's none.** It's said of a deduction from the bundle, and of a bundle in the den and paint in the hall, if General joins them.
13. **Some everyday units aren't known.** `1 flat` and `1 allow` are given a Unit price. `sq feet`, `sq yds` and `ft²` are "Not separable" from SF.
