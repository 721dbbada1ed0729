# Reviews

## 2027-01-07, after "Stop asking about lines that are settled"
I read the code and its claims, and ran the built program on:
- odd numbers, units, quotes, line endings, control characters and catalogs, a file cut short, a full disk, and the sheet piped back in
- 20,000 drawn pairs of estimates, each also shuffled, swapped, set against itself and given drawn agreements
- 40,000 draws of overlapping bundles, against a search for prices that fit
- 50,000 lines joined by General, 5,000 unpaired rooms a side, and bundles 2,000 deep, which each took under 2 s

Nothing panicked. On every drawn sheet of the first 20,000, the differences added up and no line was lost.

Rows below go under `room,item,quantity,unit,unit_price,amount`, with example/catalog.json unless another is named.

### Bugs, worst first
#### 1. Work deducted from a bundle is called omitted, and the same work shows two differences
    Adjuster:    Roof,Roofing felt,24,SQ,35,
                 Roof,Shingles,24,SQ,290,
    Contractor:  Roof,Replace roof,24,SQ,410,
                 Roof,Shingle removal,-24,SQ,85,

**Right:** no difference. Both have 24 SQ of felt and shingles and no removal, for $7,800.00, so rule 5 in NOTES.md applies. The program gives that answer if the adjuster adds `Roof,Shingle removal,0,SQ,85,`.

**It did:** `+$2,040.00 Bundle scope`, with the contractor at $9,840.00, and `-$2,040.00 Omitted work`, which says of the deduction that "The adjuster doesn't have this work here." Agreeing `Adjuster row 2,adjuster` then takes the contractor to $5,760.00, so the removal comes off twice.

It happens with no bundle too. If only one side has `Den,Carpet,200,SF,3,` and `Den,Carpet,-200,SF,3,`, each row is ranked as Omitted work, at +$600.00 and -$600.00.

#### 2. A measurement charges for drywall that only one side has
    Adjuster:    Den,Replace ceiling,180,SF,5.60,
    Contractor:  Den,Prime and paint,400,SF,1.65,
                 Den,Primer,200,SF,0.60,
                 Den,Paint,200,SF,1.05,

**Right:** +$693.00 Measurement and -$711.00 Bundle scope, by rule 7. The contractor has 600 SF of primer and paint, at $1.65 bundled or not, and 180 SF of that is $297.00. The program gives that answer if the 600 SF is all bundled, or all itemized.

**It did:** `+$2,352.00 Measurement`, "Valued at the adjuster's prices", and `-$2,370.00 Bundle scope`. README.md allows for this "where several bundles overlap", but each side has just one here, and rule 7 has no exception.

#### 3. The order of the rows changes the headings, and whether an agreement is accepted
This uses the catalog that's printed in README.md, where `Replace roof` has an unstated amount of drip edge.

    Adjuster:    Roof,Shingles,24,SQ,300,
                 Roof,Felt,24,SQ,40,
                 Roof,Drip edge,200,LF,3,
    Contractor:  Roof,Drip edge,40,LF,3,
                 Roof,Drip edge,4,EA,10,
                 Roof,Replace roof,30,SQ,365,

**Right:** the same in any order. With the bundle's row first, it's +$2,040.00 Measurement and +$310.00 Bundle scope, and `Adjuster row 2,contractor quantities` is accepted. That's what NOTES.md asks for, since such a task "isn't measured".

**It did:** `+$2,350.00 Not separable`, and it refused that agreement with "the adjuster's prices don't fit the contractor's quantities".

### For the owner to decide
Each of these is documented or looks deliberate, but could hurt a user. I ran them all.

1. **An agreement can settle at an average price, with no warning.** Both sides have 400 SF of den paint at $1, and a second line of it at $5, for 20 SF (adjuster) and 200 SF (contractor). No price differs, so the contractor's quantities at the adjuster's prices should be $1,400.00. The sheet says "Both are now at $714.29", and drops the first round's words "average prices".
2. **Agreed quantities skip a task that a bundle leaves unstated.** With README.md's catalog, both have the same roof bundle, plus drip edge at $3 for 100 LF (adjuster) and 300 LF. The same agreement settles at the adjuster's written amount, $600.00 short. The sheet does note that drip edge "isn't measured".
3. **Settling a lump sum can pay for work twice.** The adjuster has `Replace roof` at $9,840, and the contractor an unknown `New roof complete` at $12,000. Agreeing `contractor` for that line puts the adjuster at $21,840.00, and says that the contractor omitted the roof. The ticket asks for this, "whatever was agreed".
4. **A bundle that's settled at 0 still raises its question.** With the contractor's `Hall,Prime and paint` agreed at `0`, the adjuster's den paint "may be the same work" on every call. This is NOTES.md's open question, though nothing agreed at 0 can already pay for the work.
5. **A total in other words doubles an estimate.** `General,Total due`, `Den,Total for den` and `Total,All rooms` are each counted as work, despite rule 4. With no room, `Total due` is refused, but the message suggests General, which leads straight to this.
6. **A percentage of something else follows all the work.** `General,Hurricane deductible,-2,%,,-6000` becomes -$12,000.00 when an agreement doubles the work. README.md's example of this is only a tax.
7. **A revised estimate can move an agreement to other work.** Swapping two rows made `Adjuster row 2,0` cancel $7,200 of shingles instead of the gutters.
8. **Work that a lump sum may cover can be called omitted.** With `General,Repairs` at $500 (adjuster) and $12,000, the adjuster's roof is omitted. So is the adjuster's shingle removal against `Roof,Shingles` as a lump sum of $12,000, and the gutters against an unknown `Roof,Roof extras,10,%,,720`.
9. **`<` and `>` count as spaces in a name.** Three of `Tree removal < 12 in` at $300, against three of `Tree removal > 12 in` at $1,500, is +$3,600.00 of Unit price.
10. **One line of `Prime and paint` is enough to guess a room,** since it's two tasks. A kitchen of 200 SF and a garage of 900 SF became +$1,050.00 of Measurement. Only the last table says that it's a guess.
11. **The price on a line with a quantity of 0 isn't used.** Gutters of 0 LF at $8.50, against 120 LF at $10, are all Measurement, at the contractor's price, which hides $180.00 of Unit price. `contractor quantities` is refused. README.md gives neither rule.
