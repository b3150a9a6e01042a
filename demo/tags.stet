import multimap { MultiMap }

fn main() {
  // Build an index from each tag to the ids of the items that have it.
  var index = MultiMap<Text, u32>.new()
  index.append("bird", 7)
  index.extend("bird", [3, 9])
  index.append("otter", 4)
  index.extend("river", [4, 9])

  // Read one tag's items, or visit every tag.
  Console.print("{index.get("bird")}")  // [7, 3, 9]
  for entry in index.entries() {
    if entry.values.size == 1 { Console.print(entry.key) }  // otter
  }

  // Take an item off one tag. A tag disappears with its last item.
  index.remove("otter", 4)
  Console.print("{index.has("otter")}")  // false

  // Delete item 9 everywhere, without knowing its tags.
  index.sweep_values((_, item) => if item == 9 { none } else { item })
  Console.print("{index.get("bird")} {index.get("river")}")  // [7, 3] [4]

  // Drop the tags that have only one item left.
  index.sweep_keys((_, items) => items.size > 1)
  Console.print("{index.key_count()}")  // 1
}
