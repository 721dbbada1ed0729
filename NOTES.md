# Notes

## Open questions
- **Can a whole bundle be omitted?** "Work included in a bundle is never called omitted" is read as: work that the other estimate has inside a bundle is never called omitted. If one side prices a roof and the other has no roofing at all, that bundle is called omitted, at its written amount.
- **Whose prices value a measurement?** SPEC.md doesn't say. The adjuster's are used where they can be, which moves dollars between "measurement" and "unit price" but never changes their sum.

## Rules that must always hold
1. The listed differences add up to the gap between the estimates, to the cent.
2. Work included in a bundle is never called omitted.
3. A lump sum is compared only as a whole, and is never given a unit price.
4. No line of either estimate is left off the sheet, or counted twice.
5. The same work, in the same amount and at the same price, shows no difference, however it's bundled and whatever its units.
6. The largest difference comes first.
