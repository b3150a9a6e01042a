// Checks the answers of full-size maps, in a development build.
import multimap { MultiMap, Percent }
import random

import ./checks { halves_to_merge, verify, verify_has_both_halves }

const million = 1_000_000

// A million tags with one item, and a hundred with thousands, beside a Map of Lists.
fn tag_index(threshold: Percent) {
  var map = MultiMap<Text, Int>.new(threshold), plain = Map<Text, List<Int>>(), rng = random.new(1)
  for item in 0..2 * million {
    tag = if item % 2 == 0 { "tag/{item}" } else { "popular/{rng.below(100)}" }
    map.append(tag, item)
    plain.get_or_insert(tag, []).push(item)
  }

  verify_same(map, plain, threshold)
  for tag, edit items in plain {
    map.retain(tag, item => item % 5 == 0)
    items.retain(item => item % 5 == 0)
  }

  plain.retain((_, items) => not items.is_empty())
  verify_same(map, plain, threshold)
  map.shrink_to_fit()
  verify_same(map, plain, threshold)
}

// Items with three tags each come and go. The tags have 1 to 40 bytes, and a few are popular.
fn turnover() {
  count = 600_000
  var map = MultiMap<Text, Int>.new(), plain = Map<Text, List<Int>>(), rng = random.new(2)
  tags = List.filled_by<Text>(3 * count, _ => {
    number = rng.below([300, 100_000, 1_000_000_000][rng.below(3)])
    "{number}{"-".repeat(number % 32)}"
  })

  for item in 0..count {
    for tag in tags.chunk(item, 3) {
      map.append(tag, item)
      plain.get_or_insert(tag, []).push(item)
    }

    if item % 3 != 0 { continue }
    removed = rng.below(item + 1)
    for tag in tags.chunk(removed, 3) {
      at = plain[tag].find(removed)
      verify(map.remove(tag, removed) == (at is not none))
      if at is some(index) { plain[tag].remove(index) }
    }
  }

  plain.retain((_, items) => not items.is_empty())
  verify_same(map, plain, 25)
  verify(map.entries().count() == plain.size)
  verify(map.entries().all(entry => entry.values == plain[entry.key]))
}

fn verify_same(map: MultiMap<Text, Int>, plain: Map<Text, List<Int>>, threshold: Percent) {
  verify(map.key_count() == plain.size and plain.all((tag, items) => map.get(tag) == items))
  verify(map.space().wasted <= map.space().cells * threshold / 100)
}

// Every key has a list, which relocates, and then shrinks back into its slot.
fn many_short_lists() {
  var map = MultiMap<Int, Int>.new()
  for value in 0..5 * million { map.append(value % million, value) }
  for value in 0..4 * million { verify(map.remove(value % million, value)) }
  verify(map.space().cells == 0 and map.entries().count() == million)
  for key in 0..million { verify(map.get(key) == [4 * million + key]) }
}

// Two long lists are used as queues, which would take hours if a removal moved the whole list.
fn long_queues() {
  var map = MultiMap<Int, Int>.new()
  for value in 0..10 * million {
    map.append(value % 2, value)
    if value >= 2 * million { verify(map.remove_at(value % 2, 0) == value - 2 * million) }
  }

  verify(map.value_count == 2 * million and map.space().cells <= 4 * million)
}

fn merged_indexes() {
  var (merged, other) = halves_to_merge()
  for entry in other.entries() { merged.extend(entry.key, entry.values) }
  verify_has_both_halves(merged)
}

fn main() {
  for threshold in [0, 25, 100] { tag_index(threshold) }
  turnover()
  many_short_lists()
  long_queues()
  merged_indexes()
}
