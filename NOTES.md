# Notes

## Rules that must always hold
1. The listed differences add up to the gap between the estimates, to the cent. With `--agreed`, that's the gap now.
2. Work included in a bundle is never called omitted, and nor is work that the other side's bundle may have some of to spare. Nor is work in a room where the other side has a matched lump sum that isn't in the catalog, and comes to more in that lump sum's group. This goes by the estimates as written, whatever is agreed, even if the bundle or the lump sum is settled at 0.
3. A lump sum is compared and agreed only as a whole, and is never given a unit price, however its unit's letters are punctuated.
4. No line of either estimate is left off the sheet, or counted twice. A total row never changes what an estimate comes to.
5. The same work, in the same amount and at the same price, shows no difference, however it's bundled and whatever its units, apart from the cents under "Rounding".
6. The largest difference comes first.
7. A measurement includes no price for work that only one side has, if either side's prices can value it without.
8. Taking one side on every group brings both estimates to that side's written total, to the cent.
9. An agreement moves only its own group and the percentages.
10. That a line is settled changes only other items' headings and reasons, and never their dollars, groups or ranks.
11. Both wordings of an agreement give the same sheet.
12. Agreeing to less work, at a side's own prices, never raises its amount for that group.
13. A deduction is never compared or agreed apart from the work that it comes off.
14. Once rooms are paired, a quantity of 0 changes no other item.

## Other rules
- A measured line's amount is its quantity times its unit price, with half a cent rounded away from zero. A written amount stands if it's within a cent of that, and is refused otherwise. A written total has to be exact.
- Numbers may have a `$`, commas between thousands, and a minus or parentheses on either side of the `$`. A decimal comma, as in `12,50` or `0,385`, is refused. An amount has at most two decimal places, and other numbers six. They're never rounded as they're read. An amount that overflows 64 bits of cents is refused.
- A deduction is a negative quantity, and a credit is a negative lump sum. A negative unit price on a measured line is refused, since it could mean either.
- Every line of work needs a room. A blank one is refused, and isn't copied from the row above.
- The columns `item` and `quantity` may be headed `description` and `qty`. The headings are the first row that isn't empty. A file is refused if two of them could be one column that's read, as `Item #` and `Description` could.
- A percentage that names a room or has a unit price needs its own amount. A markup that isn't a percentage of all the work is compared as a whole.
- A whole bundle is omitted, at its written amount, if the other side has none of its work, or has it only on settled lines in other rooms, which rule 2 doesn't cover.
- Work that isn't in the catalog is compared with a line that has the same words. If that line is a percentage, they're compared as a whole, under Markup.
- Rooms pair by name or alias, then by `--pair`, and then by guess. Only rooms that one side has are guessed at, and never General.
- A room is guessed by name if its name has all the words of exactly one room on the other side, and they share a task. Several rooms may join one this way.
- Two rooms are guessed by work if they share at least two tasks, those are at least half of all their tasks, and neither has another such match.
- Work that each side has in a room where the other doesn't is "To clarify" on both sides, and not omitted twice. Work that nets to 0 still holds back the other side's in that way. Once one side's is settled, the other's is omitted, unless rule 2 or another reason holds it back.
- What a bundle has to spare is worked out for its own room, even if General joins that room to others in one group. The other side's work under General matches what the rooms have left over, and counts once for all of them. If it falls short, any of those rooms may have the spare work.
- An unmatched line that isn't in the catalog turns the other side's omissions into "To clarify" in its room and in General. If it's in General, it does so everywhere, and if its room is unpaired, in the other side's unpaired rooms too. It stops once it's settled.
- If every task that both sides measure comes to the same quantity in a group, none of its gap is measurement, however each side bundles it.
- Where a side has several lines for one task or bundle, a measurement is valued at their average price. Deductions are left out of that average, unless they outweigh the work, and then the work is. A deduction doesn't make the sheet say "average prices".
- A deduction doesn't count as having work both bundled and itemized. The average of such work gives way to rule 7, so it's a last resort if the bundle has a task that the other side lacks.
- Prices that would make less work cost more, or more cost less, don't fit even if that's only by the cents that lines were rounded by.
- A markup with a negative quantity isn't a deduction.
- A group deducts more of a task than it has if it has none but credits, or if its work is all stated in one unit, and the deductions in that unit come to more. That reason is given before any other. Otherwise a group that one side has takes its first line's reason, with settled lines cited last.
- A group that only one side has can be agreed only as a whole, even if it nets to 0. So can a line with a quantity of 0.
- A line with a quantity of 0 whose amount is written as a cent is ranked under "Rounding", by rule 1. So are the cents left by work and deductions that cancel exactly, by rule 5.
- A lump sum or a markup is compared as usual, even if its quantity is 0.
- Spaces and punctuation don't matter in the spellings of `LS`, or in the names of the units that convert, so `LSUM` is `LS` and `CUYD` is `CY`.
- A size in `other_units` serves for the units that convert to it, unless they have their own. If several could serve, the first does.
- A task whose quantity the catalog leaves out of a bundle isn't measured, so it counts toward price. If a side charges for it on top of that bundle, it's "Bundle scope".
- A group with no difference in dollars is listed after the ranked items, with no number.
- The catalog is refused if it uses a name twice, has an unknown field, or has a bundle that's empty, includes itself or includes something unknown.
- An agreed amount is written as an estimate's amount is, so it may be negative. A file of agreements with only its headings is accepted, and moves nothing.
- A group's two rows are judged together. So its prices have to fit only if they're used at the other side's quantities, and any refusal of the pair gives the later row. A row that can't be read, isn't on the sheet or is a repeat is reported first.
- Work on top of a bundle that leaves it unstated rules out prices even if quantities are agreed too. That work may be a deduction or another bundle, even one that states no quantities, and may be anywhere in the group. A bundle in a unit that doesn't convert leaves all its tasks unstated.
- Whether a percentage is of all the work is decided for each line, from its estimate as written, and no agreement changes that. Each line is rounded by itself. Any other percentage keeps its amount if its estimate's written work is zero.
- Where one group has both work and a markup, the lines that a side uses count as what they are, and an agreed amount is all markup.
- Once quantities are agreed, what's open is Unit price, Bundle scope or Rounding, by the same rules as any other group. Once prices are, it's Measurement. Once a side's percentage is, it's Markup.
- A markup has moved if either side's total for its group has. If it has moved to the same amount on both sides and isn't named, it's not under AGREED.
- A line is settled if its group is under AGREED. One that's named but still differs isn't. A settled line is cited only if the work would otherwise be omitted against rule 2.
- The sheet's wording of an agreement needs its `'s`, and only that wording may have `the`. So `the adjuster`, `adjuster figures` and `adjusters prices` are refused, and so are quantities and prices in one cell.
