// Tells when a table's keys crowd into some of its slots, so that it can give them other homes.
//
// A walk gives keys by their slots. So keys that were picked by their places in one table's walk
// have neighboring homes in every table that chooses homes in the same way.

import ./group { Group, lane_count }

// Bounds on how many slots past their homes new keys land, on average. It's 12 in a table that's as
// full as it gets, and up to about 80 for a while when all of another table is merged in.
const near = 16
const far = 96

// Keys are crowded once they've passed `near` by the limit and an allowance for each of the table's
// keys, or passed `far` by a multiple of the limit. All of those are counted in slots.
const first_limit = 2048
const near_allowance_per_key = 4
const far_limit_multiple = 4

const limit_growth = 4  // What each rearranging multiplies the limit by.

pub type Crowding {
  // How much further than `near` and `far` the latest keys have landed, in all.
  past_near: Int = 0,
  past_far: Int = 0,
  keys_since: Int = 0,  // How many keys have been added since those were brought up to date.
  limit: Int = first_limit,
  pub readonly is_past_limit: Bool = false,
}

pub fn Crowding.new() -> Crowding { Crowding {} }

// Counts a new key that landed this far from its home. Most are in the first group that's searched,
// and are taken to be at home, so that they take few instructions.
pub inline fn Crowding.count(edit self, distance: Int, key_count: Size) {
  @keys_since += 1
  if distance >= lane_count { @add_distance(distance, key_count) }
}

fn Crowding.add_distance(edit self, distance: Int, key_count: Size) {
  @past_near = max(@past_near - near * @keys_since, 0) + distance
  @past_far = max(@past_far - far * @keys_since, 0) + distance
  @keys_since = 0

  // Mild crowding has to last, since a merge's passes by itself and isn't worth a rebuild.
  @is_past_limit = @past_near > @limit + near_allowance_per_key * key_count
    or @past_far > far_limit_multiple * @limit
}

// New homes don't help keys that have the same hash. So the limit rises each time that they're
// tried, which keeps the rebuilds' cost in proportion to that of the searches.
pub fn Crowding.start_again(edit self) { self = Crowding { limit: limit_growth * @limit } }

// Evenly spread keys have a backlog of under 2 on average, and under 64 anywhere in a billion
// slots.
const max_mean_backlog = 4.0
const max_backlog = 128.0

// Whether a table's keys would crowd if it shrank to this share of its size. The backlog is how
// many keys from the groups so far would still be looking for a slot.
pub fn would_crowd(controls: [u8], share: F64) -> Bool {
  group_count = controls.size / lane_count
  var backlog = 0.0, total = 0.0
  for group in 0..group_count {
    key_count = Group.at(controls, group * lane_count).occupied().bits.count_ones()
    backlog = max(backlog + F64(key_count) - share * F64(lane_count), 0.0)
    if backlog > max_backlog { return true }
    total += backlog
  }

  total > max_mean_backlog * F64(group_count)
}
