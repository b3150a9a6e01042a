# Notes

## Open questions
- **What is "wasted space", and in what unit is the threshold?** Taken here as the cells of the shared array that belong to no run, as a percentage of that array. The spare room at a run's end isn't counted, since a low threshold would then make every append relocate a list. That room has its own bound, in rule 6.
- **May a caller force a compaction?** SPEC.md says "only when wasted space passes the caller's threshold", so there's no `compact` call. A caller lowers the threshold instead.
- **May values own memory?** Taken as no. Values are plain data, such as ids, so that runs move by copying memory. Keys may own memory, as Text does.
- **Should it be quick to take any key and remove it, over and over?** Taken as no, since SPEC.md doesn't ask for it. Through `entries` it's quadratic, which would be about ten minutes for a million keys. The alternative is a call that removes the next key and remembers where it stopped.
- **Should the table make up for a caller's poor hash?** Taken as only by one multiplication, to keep lookups short. With a bare id as the hash, 300,000 multiples of 832,040 take 40 s, though round strides such as 1,000 and 65,536 are fine. The alternative is a full mix in every lookup whose key isn't a Text.

## Rules that must always hold
1. I get back exactly the values that I added to a key and haven't removed, as one slice, in the order that I added them.
2. Nothing that I do to one key changes another key's values.
3. A key is there exactly as long as it has a value.
4. The table compacts only when wasted space passes my threshold, and no call leaves it past that.
5. A key with one value takes no space in the shared array, and a list that has room after it grows without moving.
6. A list never holds on to more than twice the space that its values need.

## Other rules
- Extending a key by no values doesn't add the key.
- A list that shrinks to one value goes back into its slot.
- `clear` frees the map's memory, and keeps its threshold, its seed and its count of compactions.
- A compaction frees the array's spare memory only once half of the array can be freed.
- When `reserve` grows the table, it also leaves room for about half as many keys as the map already has.
- `shrink_to_fit` never compacts: it leaves the shared array's waste to the threshold.
- The order of `entries` can change when a key is added, or at `reserve` or `shrink_to_fit`.
