// Compares the package, as a user sees it, with a plain list of pairs.
import multimap { MultiMap, Percent, Removed, Space }
import random { Rng }

import ./helpers { Mix, visited_keys }

// With few keys and values, steps often meet the same ones. Many keys fill three groups of slots.
const few_keys = 9
const many_keys = 48

type Tag = Int where 0 <= it < many_keys
type Item = Int where 0 <= it <= 12
type Position = Int where -1 <= it <= 12

// The sizes on either side of those at which a list comes to own more than 255 cells, and so needs
// a record: when it's given spare room, and when it has used that up.
table Edge      | size: Int {
  given_255     | 170
  given_256     | 171
  fills_255     | 255
  overflows_255 | 256
}

// What a sweep's function answers. Each rule goes by both the key and the values.
data ValueRule { keep_below: Item, shift: Item, is_sparing: Bool }
data KeyRule { keep_below: Item }

fn ValueRule.answer(self, key: Int, value: Int) -> Int? {
  if @is_sparing and key % 3 != @shift % 3 { return value }
  if (key + value) % 12 < @keep_below { (value + @shift) % 13 } else { none }
}

fn KeyRule.keeps(self, key: Int, values: [Int]) -> Bool { (key + values.sum()) % 12 < @keep_below }

type Step =
  | append(Tag, Item)
  | extend(Tag, List<Item>)
  | extend_to(Tag, Edge)
  | remove(Tag, Item)
  | remove_at(Tag, Position)
  | remove_key(Tag)
  | keep_below(Tag, Item)
  | sweep_values(ValueRule)
  | sweep_keys(KeyRule)
  | reserve(Item)
  | shrink_to_fit
  | trim
  | set_threshold(Percent)
  | clear

// The same step, on one of the first few keys.
fn Step.among(self, key_count: Int) -> Step {
  match self {
    :append(key, value) => :append(key % key_count, value)
    :extend(key, values) => :extend(key % key_count, values)
    :extend_to(key, edge) => :extend_to(key % key_count, edge)
    :remove(key, value) => :remove(key % key_count, value)
    :remove_at(key, index) => :remove_at(key % key_count, index)
    :remove_key(key) => :remove_key(key % key_count)
    :keep_below(key, limit) => :keep_below(key % key_count, limit)
    :sweep_values(_) | :sweep_keys(_) => self
    :reserve(_) | :shrink_to_fit | :trim | :set_threshold(_) | :clear => self
  }
}

// The values that bring a list of this size up to an edge.
fn padding(key: Int, size: Int, edge: Edge) -> List<Int> {
  List.filled_by(max(edge.size - size, 0), at => (key + at + at / 13) % 13)
}

data Pair { key: Int, value: Int }
type Model { pairs: List<Pair> = [] }

fn Model.get(self, key: Int) -> List<Int> {
  @pairs.filter(pair => pair.key == key).map(pair => pair.value)
}

// Returns what the step's call should return, as a number.
fn Model.apply(edit self, step: Step) -> Int? {
  match step {
    :append(key, value) => @pairs.push(Pair { key, value })
    :extend(key, values) => for value in values { @pairs.push(Pair { key, value }) }
    :extend_to(key, edge) => {
      for value in padding(key, @get(key).size, edge) { @pairs.push(Pair { key, value }) }
    }
    :remove(key, value) => return @pairs.remove(try @pairs.find(Pair { key, value })).value
    :remove_at(key, index) => {
      positions = List.filled_by(@pairs.size, at => at).filter(at => @pairs[at].key == key)
      return @pairs.remove(try positions.get(index)).value
    }
    :remove_key(key) => {
      count = @get(key).size
      @pairs.retain(pair => pair.key != key)
      return count
    }
    :keep_below(key, limit) => @pairs.retain(pair => pair.key != key or pair.value < limit)
    :sweep_values(rule) => {
      @pairs = @pairs.filter_map(pair => {
        Pair { key: pair.key, value: try rule.answer(pair.key, pair.value) }
      })
    }
    :sweep_keys(rule) => {
      kept = Set.of(List.filled_by(many_keys, key => key).filter(key => rule.keeps(key, @get(key))))
      @pairs.retain(pair => kept.has(pair.key))
    }
    :clear => @pairs.clear()
    :reserve(_) | :shrink_to_fit | :trim | :set_threshold(_) => {}
  }

  none
}

fn apply(edit map: MultiMap<Int, Int>, step: Step) -> Int? {
  match step {
    :append(key, value) => map.append(key, value)
    :extend(key, values) => map.extend(key, values.map(value => Int(value)))
    :extend_to(key, edge) => map.extend(key, padding(key, map.get(key).size, edge))
    :remove(key, value) => if map.remove(key, value) { return value }
    :remove_at(key, index) => return map.remove_at(key, index)
    :remove_key(key) => return map.remove_key(key)
    :keep_below(key, limit) => map.retain(key, value => value < limit)
    :sweep_values(rule) => check_sweep_of_values(edit map, rule)
    :sweep_keys(rule) => check_sweep_of_keys(edit map, rule)
    :reserve(more) => map.reserve(more)
    :shrink_to_fit => map.shrink_to_fit()
    :trim => check_trim(edit map)
    :set_threshold(percent) => map.set_max_waste_percent(percent)
    :clear => map.clear()
  }

  none
}

fn cells_in_lists(map: MultiMap<Int, Int>) -> Int { map.space().cells - map.space().wasted }

// Each list needs a cell for each value, so if the totals agree then none has any more.
fn check_trim(edit map: MultiMap<Int, Int>) {
  held = cells_in_lists(map)
  filled = map.entries().map(entry => entry.values.size).filter(size => size > 1).sum()
  expect map.trim() == held - filled and cells_in_lists(map) == filled
}

data Listing { key: Int, values: List<Int> }

// The map's contents, in the order of a visit.
fn listings(map: MultiMap<Int, Int>) -> List<Listing> {
  map.entries().map(entry => Listing { key: entry.key, values: entry.values })
}

fn check_sweep_of_values(edit map: MultiMap<Int, Int>, rule: ValueRule) {
  before = copy map
  var asked = List<Pair>()
  removed = map.sweep_values((key, value) => {
    asked.push(Pair { key, value })
    rule.answer(key, value)
  })

  // A key whose values didn't come in a row would be here twice.
  rows = asked.chunks_by(pair => pair.key).map(row => {
    Listing { key: row[0].key, values: row.map(pair => pair.value) }
  })

  expect_swept(before, map, rows, removed)
}

fn check_sweep_of_keys(edit map: MultiMap<Int, Int>, rule: KeyRule) {
  before = copy map
  var asked = List<Listing>()
  removed = map.sweep_keys((key, values) => {
    asked.push(Listing { key, values })
    rule.keeps(key, values)
  })

  expect_swept(before, map, asked, removed)
}

// What either sweep owes, besides the values and the compaction that every step is checked for.
fn expect_swept(
  before: MultiMap<Int, Int>,
  after: MultiMap<Int, Int>,
  asked: [Listing],
  removed: Removed,
) {
  expect asked.sorted_by(row => row.key) == listings(before).sorted_by(row => row.key)
  expect removed.values == before.value_count - after.value_count
  expect removed.keys == before.key_count() - after.key_count()
  expect visited_keys(after) == visited_keys(before).filter(key => after.has(key))
  if removed.values == 0 { expect after.space() == before.space() }
}

fn expect_same_values(map: MultiMap<Int, Int>, model: Model) {
  var lists = List.filled(many_keys, List<Int>())
  for pair in model.pairs { lists[pair.key].push(pair.value) }
  keys = Set.of(model.pairs.map(pair => pair.key))
  for key, values in lists {
    expect map.get(key) == values and map.has(key) == keys.has(key)
  }

  expect map.key_count() == keys.size and map.value_count == model.pairs.size
  expect map.is_empty() == keys.is_empty()
  expect visited_keys(map).sorted() == keys.keys().sorted()
  expect map.entries().all(entry => entry.values == lists[entry.key])

  listed = lists.map(values => values.size).filter(size => size > 1).sum()
  expect listed <= cells_in_lists(map) <= 2 * listed
}

// The space that a step should leave, given what it leaves in a copy that never compacts.
fn expected_space(map: MultiMap<Int, Int>, step: Step, threshold: Percent) -> Space {
  var uncompacted = map
  uncompacted.set_max_waste_percent(100)
  if step is not :set_threshold(_) { _ = apply(edit uncompacted, step) }
  Space { cells, wasted, compactions } = uncompacted.space()
  expect compactions == map.space().compactions
  if wasted > cells * threshold / 100 {
    Space { cells: cells - wasted, wasted: 0, compactions: compactions + 1 }
  } else {
    Space { cells, wasted, compactions }
  }
}

fn check_steps(steps: [Step], first_threshold: Percent, seed: u64) {
  var threshold = first_threshold, map = MultiMap<Int, Int>.new(threshold, seed), model = Model {}
  for step in steps {
    if step is :set_threshold(percent) { threshold = percent }
    space = expected_space(map, step, threshold)
    expect apply(edit map, step) == model.apply(step)
    expect map.space() == space
    expect_same_values(map, model)
  }
}

test "it agrees with a list of pairs" (steps: List<Step>, threshold: Percent, seed: u64) {
  for key_count in [few_keys, many_keys] {
    check_steps(steps.map(step => step.among(key_count)), threshold, seed)
  }
}

test "it agrees when every key starts with a list" (steps: List<Step>, threshold: Percent) {
  for key_count in [few_keys, many_keys] {
    filling = List.filled_by(4 * key_count, turn => Step.append(turn % key_count, turn % 13))
    check_steps(filling + steps.map(step => step.among(key_count)), threshold, seed: 0)
  }
}

test "it agrees when lists are about to need a record" (
  edges: [Edge; 3],
  steps: List<Step>,
  threshold: Percent,
) {
  var filling = List.filled_by(3, key => Step.extend_to(key, :given_255))
  for key, edge in edges { filling.push(:extend_to(key, edge)) }
  check_steps(filling + steps.map(step => step.among(3)), threshold, seed: 0)
}

// Generated lists of steps are short, so this makes lists grow long and drain again.
test "it agrees with a list of pairs over a long run" {
  threshold = each(0, 10, 25, 60, 100)
  var rng = random.new(threshold), steps = List<Step>()
  for turn in 0..1500 {
    if turn % 100 == 99 { steps.push(:shrink_to_fit) }
    key = rng.below(rng.below(few_keys) + 1)
    is_growing = turn % 750 < 300
    steps.push(match rng.below(if is_growing { 20 } else { 5 }) {
      0 => :remove(key, rng.below(13))
      1 => :remove_at(key, rng.below(13))
      2 | 3 => :remove_at(key, 0)
      else => :append(key, rng.below(13))
    })
  }

  check_steps(steps, threshold, seed: 0)
}

fn random_sweep(edit rng: Rng) -> Step {
  keep_below = 12 - rng.below(rng.below(13) + 1)
  if rng.below(3) == 0 { return :sweep_keys(KeyRule { keep_below }) }
  :sweep_values(ValueRule { keep_below, shift: rng.below(13), is_sparing: rng.below(2) == 0 })
}

// Many keys come and go, while three lists gain and lose their records.
test "it agrees over a long run of every kind of step" {
  seed = each(0..6)
  mix = each(Mix.all)
  var rng = random.new(seed)
  steps = List.filled_by<Step>(1200, turn => {
    if turn == 800 { return :clear }
    key = rng.below(if turn % 2 == 0 { many_keys } else { 3 })
    if mix.has_sweeps and turn % 20 == 19 { return random_sweep(edit rng) }
    if mix.has_trims and rng.below(15) == 0 { return :trim }
    match rng.below(20) {
      0 | 1 => :extend_to(key % 3, Edge.all[rng.below(Edge.all.size)])
      2 | 3 => :extend(key, List.filled_by<Item>(rng.below(6), _ => rng.below(13)))
      4 | 5 => :remove(key, rng.below(13))
      6 | 7 => :remove_at(key, rng.below(3))
      8 | 9 => :remove_key(key)
      10 | 11 => :keep_below(key, rng.below(13))
      12 => :set_threshold([0, 10, 25, 60, 100][rng.below(5)])
      13 => if turn % 3 == 0 { :reserve(12) } else { :shrink_to_fit }
      else => :append(key, rng.below(13))
    }
  })

  check_steps(steps, first_threshold: 25, seed: u64(seed))
}
