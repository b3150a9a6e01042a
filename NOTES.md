# Notes

## Open questions
None.

## Rules that must always hold
1. I get back exactly the values that I added to a key and haven't removed, as one slice, in the order that I added them. A value that I replace in a sweep gives its position to its replacement.
2. Nothing that I do to one key changes another key's values.
3. A key is there exactly as long as it has a value.
4. The table compacts only when wasted space passes my threshold, and no call leaves it past that.
5. A key with one value takes no space in the shared array, and a list that has room after it grows without moving.
6. A list never holds on to more than twice the space that its values need.
7. A sweep asks me about everything exactly once, and afterwards each key has exactly the values that I kept or put in their place, in their old order.
8. A sweep compacts once at most, and only when the waste that it leaves would pass my threshold.
9. Straight after a trim, no list holds more cells than it has values.
10. A trim changes no key's values or their order.
11. Keys that I take from other maps' visits or sweeps are about as quick to add and to find as any others.
12. A visit or a sweep gives each key exactly once, with its own values in their order.

## Other rules
- Wasted space is the cells of the shared array that belong to no list, as a percentage of that array. The spare room at a list's end isn't waste, and has its own bound in rule 6.
- No call forces a compaction. A caller lowers the threshold instead.
- Values are plain data, and needn't be ordered. Keys may own memory, and a visit or a sweep gives them in their own type.
- No call takes the next key. A sweep of the keys is the way to empty a map entry by entry.
- A key must equal itself, and equal keys must have equal hashes. That's the caller's job, and no call checks it.
- A caller's hash is mixed by one multiplication and no more, however poor it is.
- Extending a key by no values doesn't add the key.
- A list that shrinks to one value goes back into its slot.
- `clear` frees the map's memory, and keeps its threshold, its seed and its count of compactions.
- A compaction frees the array's spare memory only once half of the array can be freed. A sweep's compaction frees it only if no list is left.
- When `reserve` grows the table, it also leaves room for about half as many keys as the map already has.
- The same calls with the same seed give the same order of keys on every run, even if the map has had to rearrange crowded keys. A map that was cleared orders its keys as a new one does.
- `shrink_to_fit` never compacts: it leaves the shared array's waste to the threshold.
- A trim turns the lists' spare room into waste, compacts once if the waste is then past the threshold and otherwise not at all, and frees all that `shrink_to_fit` does. It takes time in proportion to the table's size plus the shared array's.
- A trim's report counts just the spare room that the lists gave up, whether or not it compacts. Waste that was already there isn't counted.
- A trimmed list that grows gets spare room again, as any list does.
- The order of `entries` can change when a key is added, or at `reserve`, `shrink_to_fit` or a trim. A sweep leaves the remaining keys in their order.
- A sweep of the values asks about one key's values in a row, oldest first, and never about a replacement. It doesn't sort or merge values.
- A sweep reports how many values it removed and how many keys disappeared. A replacement isn't a removal.
- A sweep compacts after its last answer, if at all. One that removes nothing leaves the shared array's cells, waste and count of compactions as they were.
- A sweep copies no keys or lists, and takes time in proportion to the table's size plus the shared array's, at every threshold.
