// Times an index from tags to item ids through its whole life: it's built, searched, turned over,
// visited and freed. Run it with `int` or `text`, for the type of the tags. Each time is the best
// of five rounds.
import multimap { MultiMap }
import random { Rng }
import splitmix
import multimap/hashing { TableKey }

const item_count = 1_000_000
const tags_per_item = 3
const lookup_count = 10_000_000
const round_count = 5
const phase_count = 5

// Tags are numbered from the popular ones, through the middling ones, to those with one item.
const popular_tags = 200
const shared_tags = popular_tags + 100_000

// What to do, in terms of tags' numbers.
data Plan {
  item_tags: List<u32>,  // Three for each item, including those that are added later.
  lookups: List<u32>,
  removed_items: List<u32>,
  tag_count: Int,
}

fn make_plan(edit rng: Rng) -> Plan {
  var item_tags = List<u32>()
  for tag in 0..shared_tags { item_tags.grow_by(item_count_of(tag, edit rng), u32(tag)) }

  var tag_count = shared_tags
  while item_tags.size < item_count * tags_per_item {
    item_tags.push(u32(tag_count))
    tag_count += 1
  }

  rng.shuffle(edit item_tags)
  present = tag_count

  // A later item's tags are like an earlier one's, but its rare tags are new.
  for _ in 0..item_count / 5 * tags_per_item {
    tag = item_tags[rng.below(item_count * tags_per_item)]
    item_tags.push(if tag < shared_tags { tag } else { u32(tag_count) })
    tag_count += Int(tag >= shared_tags)
  }

  // A tenth of the lookups are for tags that aren't there yet, and a hundredth for popular ones.
  var lookups = List<u32>()
  for _ in 0..lookup_count {
    lookups.push(u32(match rng.below(100) {
      0..=9 => rng.between(present, tag_count - 1)
      10 => rng.below(popular_tags)
      else => rng.between(popular_tags, present - 1)
    }))
  }

  var items = List.filled_by(item_count, item => u32(item))
  rng.shuffle(edit items)
  Plan { item_tags, lookups, removed_items: copy items[..item_count / 5], tag_count }
}

// A popular tag has 300 to 30,000 items. A middling one has 2 to 100, and usually few.
fn item_count_of(tag: Int, edit rng: Rng) -> Int {
  count = if tag < popular_tags {
    300.0 * F64(100).pow(F64(tag) / F64(popular_tags - 1))
  } else {
    1.0 / (0.5 - 0.4901 * rng.float())
  }

  count.to_int() else panic("a count is finite")
}

// Makes a name of 5 to 30 letters, whose first five are the tag's own.
fn text_tag(tag: Int, edit rng: Rng) -> Text {
  var name = "", digits = tag * 7_654_321 % 26.pow(5)
  for at in 0..rng.between(5, 30) {
    name.push(u8(Int('a') + if at < 5 { digits % 26 } else { rng.below(26) }))
    digits /= 26
  }

  name
}

fn Plan.tags_of(self, item: Int) -> [u32] { @item_tags.chunk(item, tags_per_item) }

fn add_items<K: TableKey>(edit index: MultiMap<K, u32>, plan: Plan, tags: [K]) {
  for item in 0..item_count {
    for tag in plan.tags_of(item) { index.append(tags[tag].lookup(), u32(item)) }
  }
}

fn look_up<K: TableKey>(index: MultiMap<K, u32>, plan: Plan, tags: [K]) -> u32 {
  var checksum: u32 = 0
  for tag in plan.lookups {
    for item in index.get(tags[tag].lookup()) { checksum +%= item }
  }

  checksum
}

fn turn_over<K: TableKey>(edit index: MultiMap<K, u32>, plan: Plan, tags: [K]) {
  for turn, removed in plan.removed_items {
    for tag in plan.tags_of(removed) {
      if not index.remove(tags[tag].lookup(), removed) { panic("an item was lost") }
    }

    added = item_count + turn
    for tag in plan.tags_of(added) { index.append(tags[tag].lookup(), u32(added)) }
  }
}

fn visit<K: TableKey>(index: MultiMap<K, u32>, number_of: fn(K) -> Int) -> u32 {
  var checksum: u32 = 0
  for entry in index.entries() {
    checksum +%= u32.wrap(number_of(entry.key))
    for item in entry.values { checksum +%= item }
  }

  checksum
}

// The answers go to standard output and the times to the log, so that two builds can be compared.
fn run<K: TableKey>(plan: Plan, tags: [K], number_of: fn(K) -> Int) {
  var best = [1h; phase_count]
  for _ in 0..round_count {
    var index = MultiMap<K, u32>.new(), times = [Clock.monotonic(); phase_count + 1]
    add_items(edit index, plan, tags)
    times[1] = Clock.monotonic()
    found = look_up(index, plan, tags)
    times[2] = Clock.monotonic()
    turn_over(edit index, plan, tags)
    times[3] = Clock.monotonic()
    visited = visit(index, number_of)
    times[4] = Clock.monotonic()
    Console.print("{found} {visited} {index.key_count()} keys, {index.space()}")
    index.clear()
    times[5] = Clock.monotonic()
    for phase, edit time in best { time = min(time, times[phase + 1] - times[phase]) }
  }

  [add, find, turn, walk, free] = best.map(time => time.ms()) else panic("there are five phases")
  total = best.sum().ms()
  Log.line("{total} ms: add {add}, look up {find}, turn over {turn}, visit {walk}, free {free}")
}

fn main() -> u8 {
  var rng = random.new(1)
  plan = make_plan(edit rng)
  match Env.args() {
    ["int"] => {
      tags = List.filled_by(plan.tag_count, tag => Int.wrap(splitmix.mix(u64(tag))))
      run(plan, tags, tag => tag)
    }
    ["text"] => {
      tags = List.filled_by(plan.tag_count, tag => text_tag(tag, edit rng))
      run(plan, tags, tag => tag.size)
    }
    else => {
      Log.line("usage: tags int|text")
      return 2
    }
  }

  0
}
