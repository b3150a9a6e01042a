// What the tests of the map share.
import multimap { MultiMap, Percent }
import multimap/hashing { TableKey }

// The map's keys, in the order of a visit.
pub fn visited_keys<K: TableKey, V: Plain>(map: MultiMap<K, V>) -> List<K> {
  map.entries().map<K>(entry => entry.key)
}

// A line for each key and its values, in the order of the keys' names.
pub fn sorted_lines(map: MultiMap<Text, Int>) -> List<Text> {
  map.entries().map(entry => "{entry.key} {entry.values}").sorted()
}

// Gives each key below `count` a list of `size` values: the key, the key plus 10, and so on. A list
// of two values owns three cells, and one of three owns four.
pub fn short_lists(count: Size, size: Size, threshold: Percent) -> MultiMap<Int, Int> {
  var map = MultiMap<Int, Int>.new(threshold)
  for key in 0..count { map.extend(key, List.filled_by(size, at => key + 10 * at)) }
  map
}

// Which of the calls on the whole map a long run makes. Each hides states that other calls have to
// handle, so some runs leave it out. Sweeps keep cutting lists back, so that fewer grow long enough
// to need a record. Trims take away the spare room that appends and removals would meet, and leave
// a `shrink_to_fit` after them nothing to do.
pub table Mix      | has_sweeps: Bool | has_trims: Bool {
  neither          | false            | false
  sweeps           | true             | false
  sweeps_and_trims | true             | true
}
