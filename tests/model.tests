// Compares the package, as a user sees it, with a plain list of pairs.
import multimap { MultiMap, Percent, Space }
import random

// With few keys and values, steps often meet the same ones. There are more keys than one group of
// slots holds.
const key_count = 9

type Tag = Int where 0 <= it < key_count
type Item = Int where 0 <= it <= 12
type Position = Int where -1 <= it <= 12

type Step =
  | append(Tag, Item)
  | extend(Tag, List<Item>)
  | remove(Tag, Item)
  | remove_at(Tag, Position)
  | remove_key(Tag)
  | keep_below(Tag, Item)
  | reserve(Item)
  | shrink_to_fit

data Pair { key: Int, value: Int }
type Model { pairs: List<Pair> = [] }

fn Model.get(self, key: Int) -> List<Int> {
  @pairs.filter(pair => pair.key == key).map(pair => pair.value)
}

// Returns what the step's call should return, as a number.
fn Model.apply(edit self, step: Step) -> Int? {
  match step {
    :append(key, value) => @pairs.push(Pair { key, value })
    :extend(key, values) => for value in values { @pairs.push(Pair { key, value }) }
    :remove(key, value) => return @pairs.remove(try @pairs.find(Pair { key, value })).value
    :remove_at(key, index) => {
      positions = List.filled_by(@pairs.size, at => at).filter(at => @pairs[at].key == key)
      return @pairs.remove(try positions.get(index)).value
    }
    :remove_key(key) => {
      count = @get(key).size
      @pairs.retain(pair => pair.key != key)
      return count
    }
    :keep_below(key, limit) => @pairs.retain(pair => pair.key != key or pair.value < limit)
    :reserve(_) | :shrink_to_fit => {}
  }

  none
}

fn apply(edit map: MultiMap<Int, Int>, step: Step) -> Int? {
  match step {
    :append(key, value) => map.append(key, value)
    :extend(key, values) => map.extend(key, values.map(value => Int(value)))
    :remove(key, value) => if map.remove(key, value) { return value }
    :remove_at(key, index) => return map.remove_at(key, index)
    :remove_key(key) => return map.remove_key(key)
    :keep_below(key, limit) => map.retain(key, value => value < limit)
    :reserve(more) => map.reserve(more)
    :shrink_to_fit => map.shrink_to_fit()
  }

  none
}

fn expect_same_values(map: MultiMap<Int, Int>, model: Model) {
  keys = Set.of(model.pairs.map(pair => pair.key))
  for key in 0..key_count {
    expect map.get(key) == model.get(key) and map.has(key) == keys.has(key)
  }

  expect map.key_count() == keys.size and map.value_count == model.pairs.size
  expect map.entries().map(entry => Int(entry.key)).sorted() == keys.keys().sorted()
  expect map.entries().all(entry => entry.values == model.get(entry.key))

  listed = keys.map(key => model.get(key).size).filter(size => size > 1).sum()
  expect listed <= map.space().cells - map.space().wasted <= 2 * listed
}

// The space that a step should leave, given what it leaves in a copy that never compacts.
fn expected_space(map: MultiMap<Int, Int>, step: Step, threshold: Percent) -> Space {
  var uncompacted = map
  uncompacted.set_max_waste_percent(100)
  _ = apply(edit uncompacted, step)
  Space { cells, wasted, compactions } = uncompacted.space()
  expect compactions == map.space().compactions
  if wasted > cells * threshold / 100 {
    Space { cells: cells - wasted, wasted: 0, compactions: compactions + 1 }
  } else {
    Space { cells, wasted, compactions }
  }
}

fn check_steps(steps: [Step], threshold: Percent, seed: u64) {
  var map = MultiMap<Int, Int>.new(threshold, seed), model = Model {}
  for step in steps {
    space = expected_space(map, step, threshold)
    expect apply(edit map, step) == model.apply(step)
    expect map.space() == space
    expect_same_values(map, model)
  }
}

test "it agrees with a list of pairs" (steps: List<Step>, threshold: Percent, seed: u64) {
  check_steps(steps, threshold, seed)
}

test "it agrees when every key starts with a list" (steps: List<Step>, threshold: Percent) {
  filling = List.filled_by(4 * key_count, turn => Step.append(turn % key_count, turn % 13))
  check_steps(filling + steps, threshold, seed: 0)
}

// Generated lists of steps are short, so this makes lists grow long and drain again.
test "it agrees with a list of pairs over a long run" {
  threshold = each(0, 10, 25, 60, 100)
  var rng = random.new(threshold), steps = List<Step>()
  for turn in 0..1500 {
    if turn % 100 == 99 { steps.push(:shrink_to_fit) }
    key = rng.below(rng.below(key_count) + 1)
    is_growing = turn % 750 < 300
    steps.push(match rng.below(if is_growing { 20 } else { 5 }) {
      0 => :remove(key, rng.below(13))
      1 => :remove_at(key, rng.below(13))
      2 | 3 => :remove_at(key, 0)
      else => :append(key, rng.below(13))
    })
  }

  check_steps(steps, threshold, seed: 0)
}
