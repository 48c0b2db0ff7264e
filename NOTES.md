# Notes

## Open questions
- **May an estimate look at the list?** What rereading costs depends on the keys, and learning them costs reads. So an estimate reads nothing: it's the worst case for the list's size and layout, which the caller can tighten by saying how many different keys there are. A list that's nearly in order can then be cheaper to scan than its estimate says, and so get another plan. With four 4 KB pages and writes at 40 reads, 100,000 8-byte books that are already in order are merged for 56,252, where a scan takes 8,232. The alternative is to spend one read of the list on learning its keys first.
- **Is erasing an operation with a price?** The spec names only reads and writes, so only they are counted. A page's share of an erase belongs in the price of a write.
- **Does bookkeeping count as memory?** It does here. So exactly three pages can't hold a two-way merge, which also needs an index entry for each run. With writes as cheap as reads, 10,000 128-byte books in three 4 KB pages are estimated at 11,252, and with 72 bytes more at 5,008.
- **Should a list whose pages were given up be refused?** It's refused only until the flash has that many pages again. Then it loads and sorts whatever they hold, with no warning. The alternative is for the flash to issue lists and recognize them, but then a caller couldn't describe one that's already there.
- **Should a page's wear outlast it?** `times_written` starts again when a page is given up, so a merge that makes 600 writes can leave only 300 to be seen page by page. `flash.writes` has them all. The alternative is to keep the count of every page that was ever used.
- **May a plan leave memory unused?** None does, so a little more memory can raise the lowest estimate, by under 2% in the sizes that were tried. The alternative is to estimate narrower passes too.

## Rules that always hold
1. Whichever plan runs, I get the same list: every book once, in order of key, with equal keys in the order that I gave them.
2. No plan that fits in my memory has a lower estimate than the chosen one, and I'm refused only if none fits.
3. The scanning plan writes each output page once, and nothing else.
4. The actual energy in the report is exactly the reads and writes that the flash counted, at my prices.
5. The sort works in the memory that I lend it.
6. A sort never changes what was already on the flash, and one that's refused spends nothing.
7. A sort never costs more than its estimate, unless I understate the number of different keys. An estimate allows for no more keys than the key's size can hold.
8. A sort always ends, and I can get estimates for any list that the types allow, however large.

## Other rules
- Among plans with the same estimated energy, the one with the fewest writes is chosen, and then the one with the fewest reads.
- A plan always makes use of all the memory: regions are as small, and runs and merges as large, as will fit.
- Records don't cross pages. Bytes of a page that hold no record read as 0xff, like erased flash.
