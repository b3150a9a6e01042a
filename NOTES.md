# Notes

## Open questions
None.

## Rules that must always hold
1. A key has exactly the values that I added and haven't removed, as one slice, in the order that I added them, with any replacement from a sweep in its old value's position. A trim changes none of that, and a visit or a sweep gives me every key or value exactly once, with each key's own values in that order.
2. Nothing that I do to one key changes another key's values.
3. A key is there exactly as long as it has a value.
4. The map compacts only when wasted space passes my threshold, and no call leaves it past that. A sweep compacts once at most, going by the waste that it leaves.
5. A key with one value takes no space in the shared array, and a list that has room after it grows without moving.
6. A list never holds on to more than twice the space that its values need.
7. Straight after a trim, no list holds more cells than it has values.
8. Keys that I take from other maps' visits or sweeps are about as quick to add and to find as any others.

## Other rules
- Values needn't be ordered.
- Keys may own memory, and a visit or a sweep gives them in their own type.
- A caller's hash is mixed by one multiplication and no more, however poor it is.
- Extending a key by no values doesn't add the key.
- A compaction frees the shared array's spare memory only once half of the array can be freed.
- At most four fifths of the hash table's slots are used. A Text key's slot has a copy of up to 31 of its bytes, besides the Text's own allocation.
- A list that moves gets spare room of half its size.
- When `reserve` grows the table, it also leaves room for about half as many keys as the map already has.
- The same calls with the same seed give the same order of keys on every run, even if the map has had to rearrange crowded keys. A map that was cleared orders its keys as a new one does.
