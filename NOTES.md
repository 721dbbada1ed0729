# Notes

## Rules that must always hold
1. The listed differences add up to the gap between the estimates, to the cent. With `--agreed`, that's the gap now.
2. Work included in a bundle is never called omitted, and nor is work that the other side's bundle may have some of to spare. Nor is work in a room where the other side has a matched lump sum that isn't in the catalog, and comes to more in that lump sum's group. This goes by the estimates as written, whatever is agreed, even if the bundle or the lump sum is settled at 0.
3. A lump sum is compared and agreed only as a whole, and is never given a unit price, however its unit's letters are punctuated.
4. No line of either estimate is left off the sheet, or counted twice. A total row never changes what an estimate comes to.
5. The same work, in the same amount and at the same price, shows no difference, however it's bundled and whatever its units, apart from the cents under "Rounding".
6. The largest difference comes first.
7. A measurement includes no price for work that only one side has, if either side's prices can value it without.
8. Taking one side on every group brings both estimates to that side's written total, to the cent.
9. An agreement moves only its own group and the percentages. If it settles a line, that changes only other items' headings and reasons, and never their dollars, groups or ranks.
10. Both wordings of an agreement give the same sheet.
11. Agreeing to less work, at a side's own prices, never raises its amount for that group.
12. A deduction is never compared or agreed apart from the work that it comes off.
13. Once rooms are paired, a quantity of 0 changes no other item.

## Other rules
### Reading the files
- A measured line's amount is its quantity times its unit price, with half a cent rounded away from zero. A written amount stands if it's within a cent of that, and is refused otherwise. A written total has to be exact.
- Numbers may have a `$`, commas between thousands, and a minus or parentheses on either side of the `$`. A decimal comma, as in `12,50` or `0,385`, is refused. An amount has at most two decimal places, and other numbers six, trailing zeros aside. They're never rounded as they're read. An amount that overflows 64 bits of cents is refused.
- A negative unit price on a measured line is refused, since it could mean a deduction or a credit.
- Every line of work needs a room. A blank one is refused, and isn't copied from the row above.
- The columns `item` and `quantity` may be headed `description` and `qty`. The headings are the first row that isn't empty. A file is refused if two of them could be one column that's read, as `Item #` and `Description` could.
- A percentage that names a room or has a unit price needs its own amount.
- Spaces and punctuation don't matter in the spellings of `LS`, or in the names of the units that convert, so `LSUM` is `LS` and `CUYD` is `CY`.
- A size in `other_units` serves for the units that convert to it, unless they have their own. If several could serve, the first does.
- The catalog is refused if it uses a name twice, has an unknown field, or has a bundle that's empty, includes itself or includes something unknown.

### Rooms
- Rooms pair by name or alias, then by `--pair`, and then by guess. Only rooms that one side has are guessed at, and never General.
- A room is guessed by name if its name has all the words of exactly one room on the other side, and they share a task. Several rooms may join one this way.
- Two rooms are guessed by work if they share at least two tasks, those are at least half of all their tasks, and neither has another such match.

### Headings
- A group with no difference in dollars is listed after the ranked items, with no number.
- A markup that isn't a percentage of all the work is compared as a whole.
- Work that isn't in the catalog is compared with a line that has the same words. If that line is a percentage, they're compared as a whole, under Markup.
- A task whose quantity the catalog leaves out of a bundle isn't measured, so it counts toward price. If a side itemizes it on top of that bundle, it's "Bundle scope".
- A cent that's written for a quantity of 0, or left by work and deductions that cancel exactly, is ranked under "Rounding", by rules 1 and 5.

### Omitted, or to clarify
- A whole bundle is omitted, at its written amount, if the other side has none of its work, or has it only in other rooms on settled lines that aren't bundles. Rule 2 doesn't cover that.
- Work that each side has in a room where the other doesn't is "To clarify" on both sides, and not omitted twice.
- What a bundle has to spare is worked out for its own room, even if General joins that room to others in one group. The other side's work under General matches what the rooms have left over, and counts once for all of them. If it falls short, any of those rooms may have the spare work.
- An unmatched line that isn't in the catalog turns the other side's omissions into "To clarify" in its room and in General. If it's in General, it does so everywhere, and if its room is unpaired, in the other side's unpaired rooms too.
- A group deducts more of a task than it has if it has none but credits, or if its work is all stated in one unit, and the deductions in that unit come to more. That reason is given before any other. Otherwise a group that one side has takes its first line's reason, with settled lines cited last.

### Measurements
- If every task that both sides measure comes to the same quantity in a group, none of its gap is measurement, however each side bundles it.
- Where a side has several lines for one task or bundle, their average price leaves out its deductions, unless they outweigh the work, and then it leaves out the work. Nor does a deduction count as having work both bundled and itemized.
- Prices that would make less work cost more, or more cost less, don't fit even if that's only by the cents that lines were rounded by.

### Agreements
- An agreed amount is written as an estimate's amount is, so it may be negative. A file of agreements with only its headings is accepted, and moves nothing.
- The sheet's wording of an agreement needs its `'s`, and only that wording may have `the`. So `the adjuster`, `adjuster figures` and `adjusters prices` are refused, and so are quantities and prices in one cell.
- A group's two rows are judged together. So its prices have to fit only if they're used at the other side's quantities, and any refusal of the pair gives the later row. A row that can't be read, isn't on the sheet or is a repeat is reported first.
- A group that only one side has can be agreed only as a whole, even if it nets to 0. So can a line with a quantity of 0.
- Work on top of a bundle that leaves it unstated rules out prices even if quantities are agreed too. That work may be a deduction or another bundle, even one that states no quantities, and may be anywhere in the group. A bundle in a unit that doesn't convert leaves all its tasks unstated.
- Once quantities are agreed, what's open is Unit price, Bundle scope or Rounding, by the same rules as any other group. Once prices are, it's Measurement. Once a side's percentage is, it's Markup.
- Whether a percentage is of all the work is decided for each line, from its estimate as written, and no agreement changes that. Each line is rounded by itself. Any other percentage keeps its amount if its estimate's written work is zero.
- Where one group has both work and a markup, the lines that a side uses count as what they are, and an agreed amount is all markup.
- A markup has moved if either side's total for its group has. If it has moved to the same amount on both sides and isn't named, it's not under AGREED.
