// Times a trim of 200,000 lists of six values, and then two rounds of appends to some of them.
// `shrink` calls `shrink_to_fit` in its place, for comparison.
import multimap { MultiMap, Percent }

const list_count = 200_000

fn time(name: Str, edit index: MultiMap<Int, Int>, work: fn(edit MultiMap<Int, Int>)) {
  start = Clock.monotonic()
  work(edit index)
  Console.print("{name}: {(Clock.monotonic() - start).micros()} us, to {index.space()}")
}

fn usage() -> u8 {
  Log.line("usage: trim trim|shrink THRESHOLD LISTS_TO_GROW")
  2
}

fn main() -> u8 {
  [kind, percent, count] = Env.args() else return usage()
  threshold = Percent.of(percent.to_int() else return usage()) else return usage()
  grown = count.to_int() else return usage()
  var index = MultiMap<Int, Int>.new(threshold)
  for key in 0..list_count { index.extend(key, [1, 2, 3, 4, 5, 6]) }
  match kind {
    "trim" => time(kind, edit index, map => map.trim())
    "shrink" => time(kind, edit index, map => map.shrink_to_fit())
    else => return usage()
  }

  for round in ["first appends", "second appends"] {
    time(round, edit index, map => for key in 0..grown { map.append(key, 7) })
  }

  0
}
