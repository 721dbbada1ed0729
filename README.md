# Adjuster Against Contractor

After a storm, an insurance adjuster and a contractor each price the repairs to the same house, and their totals differ. It's hard to see why, because one may write a single line for a roof while the other lists its parts in other units.

`reconcile` is a command that lines up the two estimates and prints a negotiation sheet. The sheet ranks the differences by dollars, and says whether each comes from omitted work, a measurement, a unit price or markup. The differences add up to the gap between the estimates, to the cent.

Start with the example below, and then read how to write [an estimate](#writing-an-estimate) and [a catalog](#writing-a-catalog). Before you rely on a sheet, read [the limits](#limits) and [what's proved](#whats-proved-and-whats-tested).

## A first comparison
Build the program from the top of this project:

    stet release -o out/reconcile

Save the adjuster's estimate as `adjuster.csv`:

    room,item,quantity,unit,unit_price,amount
    Roof,Replace roof,24,SQ,410.00,
    Roof,Gutters,120,LF,8.50,
    ,Total,,,,"10,860.00"

Save the contractor's estimate as `contractor.csv`:

    room,item,quantity,unit,unit_price,amount
    Roof,Laminated shingles,2600,SF,4.30,
    Roof,Felt,6.5,roll,150.00,
    ,O&P,10,%,,

A catalog tells the program that those lines are about the same work. It lists *tasks*, such as felt, and *bundles*, which include several tasks at one price. An SQ is a roofer's square, or 100 square feet (SF). Save this as `catalog.json`:

    {
      "tasks": [
        {"name": "Shingles", "unit": "SQ", "aliases": ["Laminated shingles"]},
        {"name": "Felt", "unit": "SQ", "other_units": {"roll": 4}},
        {"name": "Gutters", "unit": "LF"}
      ],
      "bundles": [
        {"name": "Replace roof", "unit": "SQ", "includes": [
          {"item": "Shingles", "quantity": 1}, {"item": "Felt", "quantity": 1}
        ]}
      ],
      "rooms": [{"name": "Primary bedroom", "aliases": ["MBR"]}],
      "markups": [{"name": "Overhead and profit", "aliases": ["O&P", "Overhead", "Profit"]}]
    }

Then compare them:

    out/reconcile adjuster.csv contractor.csv --catalog catalog.json

That prints this sheet:

    NEGOTIATION SHEET

    Adjuster's estimate    $10,860.00
    Contractor's estimate  $13,370.50
    Gap                    +$2,510.50

    A plus means that the contractor is higher, and a minus that the adjuster is.

    WHERE THE GAP COMES FROM

    Omitted work  -$1,020.00
    Measurement     +$820.00
    Unit price    +$1,495.00
    Markup        +$1,215.50
    Total         +$2,510.50

    DIFFERENCES, LARGEST FIRST

    1. +$1,495.00  Unit price  Roof: Replace roof
        At the contractor's quantities, the adjuster's prices come to $10,660.00, against the
        contractor's $12,155.00.
          Adjuster row 2    Replace roof        24 SQ at $410.00      $9,840.00
          Contractor row 2  Laminated shingles  2,600 SF at $4.30    $11,180.00
          Contractor row 3  Felt                6.5 ROLL at $150.00     $975.00

    2. +$1,215.50  Markup  Overhead and profit
        The adjuster has no markup by this name.
          Contractor row 4  O&P  10%  $1,215.50

    3. -$1,020.00  Omitted work  Roof: Gutters
        The contractor doesn't have this work here.
          Adjuster row 3  Gutters  120 LF at $8.50  $1,020.00

    4. +$820.00  Measurement  Roof: Replace roof
        Shingles, Felt: the adjuster has 24 SQ, and the contractor 26 SQ.
        Valued at the adjuster's prices.
        The lines are under item 1.

    ROOMS

    Adjuster  Contractor
    Roof      Roof

The folder example/ has a whole house. This command prints [example/sheet.txt](example/sheet.txt):

    out/reconcile example/adjuster.csv example/contractor.csv --catalog example/catalog.json

### Options and exit codes
The adjuster's estimate always comes first, and the contractor's second.

| Option | Meaning |
|-|-|
| `-c`, `--catalog FILE` | This file lists the tasks and bundles. It's required. |
| `--agreed FILE` | This file says what's been agreed so far, for [the next round's sheet](#the-next-round). |
| `--pair "Den=Family room"` | These two names are one room. Repeat it to join more. |
| `--no-guess` | Don't guess which of the leftover rooms are the same. |

A second `--agreed` or `--catalog` is refused, so keep every call's agreements in one file.

It exits with 0 if it printed the sheet, 1 for a mistake in an estimate, the catalog or what's agreed, 2 for a wrong command line or a file that can't be read as UTF-8, and 3 if the sheet couldn't be written.

## Writing an estimate
An estimate is a CSV file with the columns shown above, in any order. `amount` may be left out, and other columns are ignored. A measured line has a quantity, a unit and a unit price, and the program works out its amount.

- A line with no unit price, or whose unit is `LS`, is a lump sum, as in `Kitchen,Cabinets,,LS,,5200`. `Lump` and `L. sum` are spellings of `LS`, and so are `Lump sum`, `Lot`, `Job`, `Allowance` and `Bid`, and their plurals.
- The room `General` is the whole house. Its work is compared with the same work in any room.
- A line whose unit is `%`, or that the catalog lists as a markup, is a markup. A percentage is of all the work, unless the line gives its own amount.
- A total row is checked and not counted. Whatever its case and punctuation, its item is `Total`, `Totals`, `Grand total`, `Subtotal`, `Subtotals`, `Sub total` or `Sub totals`. With a room, it's that room's total, with or without any markup that's written under the room. With none, the four "sub" spellings are the work before markup, and the others are the whole estimate.
- A total may also have its own room just before or after it, as that row writes the room: `Roof total` or `Totals: Roof`. But that's work if the catalog lists it as a task or a bundle.
- Any other lump sum that isn't in the catalog is refused if it looks like a total, whatever its room and amount. That means its item's last word is `total`, `totals`, `subtotal` or `subtotals`, or its first word is one of the last three, as in `Estimate total`. Remove it, call it `Total`, or add it to the catalog if it's work.
- SF, SY and SQ convert to each other, and so do CF and CY. Any other unit matches itself.
- A unit that's written as single letters with punctuation or spaces between them, such as `L.S.`, `L/S` or `s. f.`, is those letters together. That goes for the catalog too.

## Writing a catalog
A catalog is a JSON file like the one above, and has no prices. [example/catalog.json](example/catalog.json) is a fuller one. Each task, bundle, room and markup has a `name`, and may have `aliases`, which are the other names that an estimate might use for it.

A bundle may include tasks and other bundles. Each `quantity` is in the included item's unit, for one unit of the bundle, and is left out if it varies, as in `{"item": "Drip edge"}`. That quantity is then *unstated*. In the example, `other_units` says that a roll of felt is 4 SQ.

Names match whatever their case, and punctuation counts as a space. So `Tear-off` is `tear off`, but `Tearoff` needs an alias, as `Owners suite` does to be `Owner's suite`.

## Reading the sheet
A plus means that the contractor is higher. The last table shows how the rooms were paired, and marks each guess, so check it first.

Lines of the two estimates are compared together, as a *group*, if they share a task and are in the same room, or either is under General. Each group's gap is one item on the sheet, or is divided between two.

| Heading | Meaning |
|-|-|
| Omitted work | One side has this work in a room, and the other has none of it there. |
| Measurement | The quantities differ. That's valued at the adjuster's prices if [they fit](#valuing-a-measurement), and otherwise at the contractor's. |
| Unit price | This is what's left once the quantities are made equal. A bundle's price is never shared out among its tasks. |
| Markup | The rates differ, the same rate is on a different subtotal, or one side lacks the markup. |
| Bundle scope | This is like Unit price, but one side's bundle includes more, so scope and price are mixed. |
| Lump sum | A lump sum, and all the work that it overlaps, is compared as a whole. |
| Not separable | The units don't convert or the bundles don't line up, so the work is compared as a whole. |
| To clarify | It may be omitted, but it isn't in the catalog, or the other side may have it under another room, in a bundle with some to spare, or in a line that the catalog doesn't know. To clear it, add an alias or a `--pair`, or [settle the line that it cites](#settled-lines). Or else it [deducts more work than there is](#deductions). |
| Rounding | The lines agree, but were rounded to different cents. |

## The next round
After a call, write down what was agreed, and add `--agreed FILE`. It's CSV, read as an estimate is, with the columns `line` and `agreed`. This is [example/agreed.csv](example/agreed.csv):

    line,agreed,note
    Contractor row 13,"$4,500.00",met on site
    Adjuster row 2,contractor quantities,measured again
    Adjuster row 3,adjuster,

Pass it along with the same estimates:

    out/reconcile example/adjuster.csv example/contractor.csv -c example/catalog.json --agreed example/agreed.csv

That prints [example/next-sheet.txt](example/next-sheet.txt), which has:

                           As written         Now
    Adjuster's estimate    $21,120.00  $22,934.40
    Contractor's estimate  $26,908.75  $27,308.75
    Gap                    +$5,788.75  +$4,374.35

    1. +$1,495.00  Unit price  Roof: Replace roof
        Agreed: the contractor's quantities.
        The adjuster is now at $10,660.00, and the contractor at $12,155.00.

The summary and the ranked items account for the gap now, and the tables still show the lines as written. A named group goes under AGREED if both sides are now equal, in the order first named. Otherwise it's one ranked item, under the heading of what's still open. Other markup is compared on the work now, and says where both sides are if it has moved.

A `line` names its whole group. Case doesn't matter in words, and punctuation counts as a space.

| `agreed` | Meaning |
|-|-|
| `adjuster` or `contractor` | Both sides use that side's lines for the group, or nothing if it has none. |
| An amount | Both sides are at that amount. It counts as work, unless the group has a markup. |
| `adjuster quantities` or `contractor quantities` | Both use those quantities, each at its own prices. |
| `adjuster prices` or `contractor prices` | Both use those prices, each at its own quantities. |

The sheet's own wording is read too, with or without `the` before it. `adjuster's figures`, `adjuster's quantities` and `adjuster's prices` mean `adjuster`, `adjuster quantities` and `adjuster prices`, and likewise for the contractor.

A group may have two rows only if one agrees quantities and the other prices. One side's prices at the other's quantities come to that side's own amount, moved by the Measurement as the sheet would value it at those prices. So for 100 SF at $1 against 300 SF at $2, the adjuster's quantities at the contractor's prices are $200.

Quantities and prices are refused for a group that has a lump sum, a markup or a task that one side lacks, or if the prices needed don't fit the quantities. So is any other value, any other repeat, and a `line` that isn't on the sheet.

Prices are also refused where a side has a stated quantity of a task on top of a bundle that leaves it unstated, such as 200 LF of drip edge beside a roof that includes some. That work isn't measured, so agreeing prices would add or cancel it. Such a group can be agreed only as a whole, or by quantities alone, which leave that work as it's written.

A percentage follows the work of the side that uses it. A percentage of all the work is worked out again on the work now. Any other is multiplied by the work now, over its own estimate's written work. Either kind keeps its amount if those two are equal, and markup in dollars never follows.

### Settled lines
A line is settled if its group is under AGREED, whatever was agreed for it. It's then no longer a reason to clarify other work, so settling the cited line is one more way to clear a "To clarify" item. The item becomes "Omitted work", unless it has another reason, which is then chosen from the lines that aren't settled. Only its heading and reason change, and its dollars move to that heading in the summary.

Some work stays "To clarify" until it's agreed itself:
- Work that isn't in the catalog.
- Work that a settled bundle may include, or that a settled lump sum may cover if it's matched, isn't in the catalog, and its side came to more as written. What was agreed may already pay for that work, so it's never called omitted. The settled line is cited only if there's no other reason.

## The finer points
### Valuing a measurement
A side's prices *fit* if its lines can be made larger or smaller until they come to the other side's quantities. The measurement is what that adds or takes away, and the adjuster's prices are tried first.

More or less of a bundle is more or less of all its tasks. So if the adjuster's prices would value more or less of a bundle with a task that the contractor lacks in that group, the contractor's are used. A $5.60 ceiling of 180 SF, against 600 SF of paint at $1.05, is +$441 of Measurement and -$819 of Bundle scope. If the contractor's prices don't fit, or do the same thing the other way round, each side's other lines are tried, the adjuster's first, with such bundles left as they are. A bundle's whole price is [the last resort](#measurements).

If one side has the same work both bundled and itemized, the other has it just one way, and every shared quantity differs in the same proportion, the first side's prices fit, as "average prices". So 30 SQ for $13,440, part bundled and part itemized, against a bundle of 29 SQ is -$448 of Measurement. If the bundle has a task that the other side lacks, that average is a last resort too.

In any group, prices don't fit if they'd make less work cost more, or more work cost less. Less means that some quantity that both sides measure is smaller, and none is larger.

If the side that values a measurement has a task or a bundle in that group at more than one price, once units are converted and deductions aside, the sheet says "Valued at the adjuster's average prices" (or the contractor's).

### Work that the other side may have
The files can't say what a bundle was meant to cover. So work with no match in its room is "To clarify" whenever the other side has any of its tasks in a bundle elsewhere, and has, or may have, more of that task there than is matched. "May have" means a lump sum, an unstated quantity, or units that don't convert, even if both sides have the same number of that bundle. It doesn't matter whether the room is paired. If the bundle has nothing to spare, the work is still omitted.

A lump sum that isn't in the catalog, such as `Repairs`, may cover more on one side than on the other. So if it's matched, and its side comes to more in that group, the other side's unmatched work in its room is "To clarify". Paired rooms are one room, and here General is a room like any other, so a permit fee doesn't blur the whole house. Any other reason to clarify the work is given first. A lump sum for one of the catalog's tasks speaks only for that task in its own room.

### Deductions
A deduction is a line of work with a negative quantity. It's grouped with its own side's lines that share a task, in the same room or where either is under General. A task that nets to 0 in a group, and that the other side lacks, is 0 on both sides. So a roof bundle less all its removal is the same work as felt and shingles.

A group that only one side has is one item, at its net amount. It's omitted, unless there's a reason to clarify any of its work. If it, or a lone line, deducts more of a task than it has, it's "To clarify".

Work that nets to 0 still holds back the other side's work in another room. If the contractor adds and deducts the den's carpet, the adjuster's carpet in the hall is "To clarify", since the two rooms may be one.

A credit, which is a negative lump sum, isn't a deduction, and joins no lines together.

### A quantity of 0
A measured line of work with a quantity of 0 includes no work, even if it's a bundle. It's listed alone, under NO DIFFERENCE IN DOLLARS unless it's agreed. It still counts when rooms are paired or guessed. Everything else is then grouped, valued and agreed as without it, so work that faces only such a line can be omitted.

## Limits
### Reading the files
- A total in other words can count as work. `Total den cleanup` is work, and so a total that's worded like it, such as `Total due` or `Sub-total for den`, is counted too.
- A percentage such as `O&P total` counts as more markup, even if it only adds up the rows above it.
- A percentage's written amount is never checked against its rate.
- A deductible that's written as a lump sum counts as work, so it lowers a percentage of all the work.
- Trailing zeros aren't counted as decimal places, so `4.500` is $4.50.

### Groups and headings
- The files can't say which room General's work belongs to, so the rooms that it joins stay in one group. That's one Lump sum if it has a lump sum in it. If it's valued at average prices, part of a measurement can show as Unit price, even though no price differs. Move General's line to its room to avoid that.
- A deduction under General joins every room that has its task, so omitted work can show as Measurement.
- The program can't tell that a deduction is too large where the work is a lump sum, has an unstated quantity, or is in units that don't convert.
- A bundle on top of one that leaves its tasks unstated is called Unit price, though the same work would be Bundle scope if it were itemized.
- Row order can change the guess for a room with several names. It can also change the heading where a task has both mixed units and an unstated quantity.

### Measurements
- A measurement can include work that only one side has. If neither side's prices fit without such work, a bundle's whole price is used, and that's the adjuster's if it fits. Where several bundles overlap, not every way to fit them is tried.
- Where one quantity is smaller and another larger, no prices are ruled out for making less work cost more. A measurement, or agreed quantities, can then include what it costs to trade itemized work for a bundle, and can rise though most of the work shrinks. Agree an amount for such a group.

### Agreements
- Settling a lump sum that isn't in the catalog can leave the same work "omitted", and so pay for it twice. If the contractor's `New roof complete` is agreed, the adjuster's `Replace roof` is still on the sheet, as omitted work. Add an alias to the catalog first, so that they're one group.
- A tax on materials follows all the work. The files don't say which work is materials, so agreeing to more labor raises that tax too. Agree an amount for the tax if that matters.
- Revising an estimate can shift its rows. A `line` is only a row number, so it may then name another group, and nothing warns of that. Check the file against the new sheet.

## What's proved, and what's tested
The compiler proves that the differences add up to the gap, that no line is lost or counted twice, that work is never called omitted if the other side's bundle in that room includes it, and that a lump sum is compared only as a whole. Reading the files, pairing rooms, and dividing a gap between measurement and price are only tested.

### Proved
These hold whenever a sheet is made, for any catalog, estimates, pairing of rooms and agreements. "Now" means after what's been agreed.

**The gap**
- The differences add up to the gap between the two totals now, to the cent, and the largest comes first.
- Each group's gap now is one difference, or two that add up to it.
- With nothing agreed, both sides are now as written, on each group and in all.

**Agreements**
- A group that no row names stays at its written amounts, unless it has a percentage.
- If the same side's figures are agreed for every group, both estimates are now at that side's written total, to the cent.
- Beyond that, it's only tested that an agreement is applied to the group that it names, and comes to the right amount.

**The lines**
- Each row of an estimate makes exactly one line, and a total row makes none. A written amount is the line's amount.
- Each line is in exactly one group. That group has every line of the other estimate that shares a task with it, in the same room or for the whole house.
- A deduction's group also has every such line of its own estimate, so it's never compared or agreed apart from them.
- A measured line of work with a quantity of 0 has no tasks, and is listed with no other row.
- The sheet makes one table for each group, with a row for each of its lines that cites it and gives its amount.

**Omitted work**
- A bundle unpacks to all the tasks that it includes, at any depth, and to no others. Its aliases do the same.
- A line is never called omitted if it isn't in the catalog, or if the other estimate has:
  - any of its tasks, bundled or not, in the same room or for the whole house
  - any of its tasks unmatched in another room, unless that's on a settled line that isn't a bundle
  - any of its tasks in a bundle elsewhere, unless there's none to spare. That means the task's quantities in the bundle's room and General are all stated, are in one unit, and add up to no more on the bundle's side
  - unmatched work that isn't in the catalog and isn't settled, if the two are in the same room, either is for the whole house, or both are in unpaired rooms. A percentage is a markup, so it doesn't count here
  - a matched lump sum that isn't in the catalog, in the same room, if that estimate comes to more in the lump sum's group as written. One under General covers only other work under General
- Settled here means that the line's group has an agreement and no gap left. That it's then printed under AGREED is only tested.
- Those rules hold for every line of an omitted group, but look only at the other estimate. That a group which deducts too much isn't omitted is only tested.
- No `--pair` or guess splits a room, or stops General from being the whole house.

**Lump sums**
- A row that isn't a percentage is a lump sum if it has no unit price or has the unit `LS`, and no other row is. None of its tasks is given a quantity.
- A group with a lump sum in it is one difference, for the whole of its gap, and its quantities or prices are never agreed. It's never headed Measurement, Unit price or Bundle scope, and no sentence reprices it or compares its quantities.
- A lump sum's row in the table says "lump sum" where a quantity and a unit price would be.

### Where the proofs stop
They begin once the CSV and the JSON have been read, and end at the cells of each table and the text that holds them. So these steps are only tested:
- reading the files' cells and numbers, matching names, and recognizing a total, a row that looks like one, a deduction, a markup or a unit's spelling, such as `L.S.`
- working out an amount that isn't written, and how much of each task a line has, or that this isn't known
- which rooms are paired by an alias, a `--pair` or a guess, and which are left unpaired
- turning a table's cells into text, and writing dollars, each item's rank, heading and sentences (except as under "Lump sums"), the totals and the summary
- passing each step's answer to the next, in src/main.stet

### Only tested
The tests check these things on examples and on generated inputs, but no proof covers them:
- Work that really is omitted is called so, and a valid input isn't refused.
- Work under General counts only once across several rooms' bundles. The proof takes one room at a time.
- Settling a line clears the work that cited it, or has the right line cited instead. Both wordings of an agreement give the same sheet.
- The percentages come to the right amounts after an agreement, the right agreements are refused, and the groups under AGREED are in order.
- A group has only lines that are linked to each other, a task that nets to 0 is 0 on both sides, and a quantity of 0 changes no other item.
- Less work never costs a side more at its own prices. The program also checks that of each measurement before it uses it.
- A gap is divided rightly between measurement, price and markup, at the right side's prices, and the same work shows no difference.

### Checked at run time
Two answers from libraries aren't proved: the order in which bundles are unpacked, and the common factor that reduces a fraction. Each is checked on every use, and a wrong one would stop the program.

### Running the checks
Run `stet prove --thorough` for the proofs, and `stet test --thorough --scripts` for the tests. [NOTES.md](NOTES.md) has the rules that any change has to keep.

- Each module in src/ has its own tests beside it, and src/samples.tests has the helpers that they share.
- src/command/ runs the whole command, with a file for each subject. Its two files named drawn_ compare the sheet with the plain models in src/houses.tests and src/calls.tests, on generated catalogs, estimates, options and agreements.
- src/drawn/ tries single rules on generated estimates, such as that a quantity of 0 changes nothing else.
- The scripts in test/ run the built program on this page's examples, and on 50,000 lines. Those lines are run with nothing agreed, with every group named, with one side's unclear lines settled, and with deductions that join every room, and each run takes about a second.
