# Notes

## Rules that always hold
1. Whichever plan runs, I get the same list: every book once, in order of key, with equal keys in the order that I gave them. An update gives the list that sorting the kept books followed by the new ones would give.
2. No plan that fits in my memory has a lower estimate than the chosen one.
3. A sort or an update works in the memory that I lend it, and the positions to remove don't count against that. I'm refused for memory only if the plan that I named doesn't fit, or if I named none and none fits. The same call isn't refused in its advised memory, and if I named no plan, a mixture fits there.
4. The actual energy in a report, or in an update's failure, is exactly the reads and writes that the flash counted, at my prices.
5. A sort or an update never costs more than its estimate, unless I understate the number of different keys. An estimate allows for no more keys than the key's size can hold.
6. A sort or an update never changes the lists that I give it. Without a place, it changes nothing that was already on the flash, and leaves no new pages but its result. With a place, it leaves the flash with as many pages as it had, and changes only those that its result takes, or would have taken. A call that's refused spends nothing.
7. The scanning plan writes each output page once, and nothing else.
8. A sort or an update whose estimated writes are just its result's pages takes no temporary pages. Any other takes at most as many as the books being sorted have, which for an update are the new books. That holds at every moment, also of a call that fails.
9. An update that succeeds reads each page of the sorted list once, and writes its books only to the result.
10. An update fails at the first book of the sorted list whose key is smaller than the one before it, even if either is being removed.
11. An update that succeeds makes as many reads and writes with a place as without one. Estimates, the choice of plan and the least memory don't depend on the place.
12. A sort or an update always ends, and I can get estimates for any list that the types allow, however large, unless the update would be refused for its layouts, positions or size.

## Other rules
- An estimate reads nothing, so a list that's nearly in order may get another plan than the one that would have cost least.
- Erasing has no price. A page's share of an erase belongs in the price of a write.
- A plan's passes are sized to the memory and not to the prices, so a little more memory can cost a little more energy.
- Records don't cross pages. Bytes of a page that hold no record read as 0xff, like erased flash.
- Two lists with different page sizes can't be on one flash, so there's no estimate for updating one with the other.
- An empty list's layout and first page are checked like any other's. But it has no pages, so it's never in a result's way.
- The new books may be on the sorted list's own pages. Those are then read as new books too, besides the one reading of the sorted list.
- An update of an empty sorted list is a sort of the new books, with the same estimates, and the same least and advised memory.
- A place of no pages may begin just after the flash's last page, but no later, even for an empty result.
- A plan of three or more passes keeps runs on the result's pages before it writes the result. Those pages' wear then rises by more than one.
