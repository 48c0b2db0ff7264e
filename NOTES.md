# Notes

## Open questions
- **May an estimate look at the list?** What rereading costs depends on the keys, and learning them costs reads. So an estimate reads nothing: it's the worst case for the list's size and layout, which the caller can tighten by saying how many different keys there are. A list that's nearly in order can then be cheaper to scan than its estimate says, and so get another plan.
- **Is erasing an operation with a price?** The spec names only reads and writes, so only they are counted. A page's share of an erase belongs in the price of a write.
- **Does bookkeeping count as memory?** It does here. So exactly three pages can't hold a two-way merge, which also needs an index entry for each run.

## Rules that always hold
1. Whichever plan runs, I get the same list: every book once, in order of key, with equal keys in the order that I gave them.
2. No plan that fits in my memory has a lower estimate than the chosen one, and I'm refused only if none fits.
3. The scanning plan writes each output page once, and nothing else.
4. The actual energy in the report is exactly the reads and writes that the flash counted, at my prices.
5. The sort works in the memory that I lend it.
6. A sort never changes what was already on the flash, and one that's refused spends nothing.
7. A sort never costs more than its estimate, unless I understate the number of different keys.
8. A sort always ends, and I can get estimates for any list that the types allow, however large.

## Other rules
- Among plans with the same estimated energy, the one with the fewest writes is chosen, and then the one with the fewest reads.
- A plan always makes use of all the memory: regions are as small, and runs and merges as large, as will fit.
- Records don't cross pages. Bytes of a page that hold no record read as 0xff, like erased flash.
