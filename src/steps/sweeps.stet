// The private steps of the two sweeps.
//
// Both go in the order of `entries`, so that it's quick for the caller's function to add the keys
// to another map. They leave any compaction to `finish_sweep`.

part of multimap

inline fn MultiMap.ask_about_every_key(edit self, keep: fn(K, [V]) -> Bool) {
  spec was_valid = (old self).is_valid()

  var walk = Walk {}
  proof if was_valid { sweep_begins(self) }
  loop {
    invariant if was_valid { @is_sweeping(old self, walk) }
    invariant every key: K {
      if was_valid {
        ask_about_key<K, V>(key).calls.size
          == Int((old self).list(key).size > 0 and not @will_sweep(walk, key))
      }
    }

    invariant every ask_about_key<K, V>(key, shown) returned stays {
      if was_valid {
        not @will_sweep(walk, key)
          and identical(shown, (old self).list(key))
          and identical(@list(key), if stays { shown } else { [] })
      }
    }

    spec before = self
    spec earlier = walk
    at = @slots.next_position(edit walk) else break
    if not ask_about_key(@slots.key(at), @values_at(at), keep) { @remove_key_at(at) }
    proof if was_valid { one_key_is_swept(old self, before, self, earlier, walk, at) }
  }
}

inline fn MultiMap.ask_about_every_value(edit self, answer: fn(K, V) -> V?) {
  spec was_valid = (old self).is_valid()

  var walk = Walk {}
  proof if was_valid { sweep_begins(self) }
  loop {
    invariant if was_valid { @is_sweeping(old self, walk) }
    invariant if was_valid { @follows_answers(old self, walk, answers<K, V>()) }

    spec before = self
    spec earlier = walk
    spec answered = answers<K, V>()
    at = @slots.next_position(edit walk) else break
    @sweep_values_at(at, answer)
    proof if was_valid {
      one_key_is_swept(old self, before, self, earlier, walk, at)
      answers_are_followed(old self, before, self, earlier, walk, at, answered, answers<K, V>())
    }
  }
}

inline fn MultiMap.sweep_values_at(edit self, at: Int, answer: fn(K, V) -> V?) {
  spec swept = (old self).consistent_key_at(at)

  claim if swept is some(key) { @sweeps_only(old self, at, key) }
  claim if swept is some(key) {
    are_about(answers<K, V>(), key) and turn_into(answers<K, V>(), (old self).list(key), @list(key))
  } except [answer]

  match @slots.payload(at) {
    :lone([value]) => {
      if ask_about_value(@slots.key(at), value, answer).replacement is some(replacement) {
        @slots.payload(at) = :lone([replacement])
        proof if swept is some(key) {
          slots.payload_is_changed(old @slots, @slots, at)
          one_list_is_changed(old self, self, key)
        }
      } else {
        @remove_key_at(at)
      }
    }
    :run(before) => {
      var run = copy before
      @value_count -= @runs.rewrite(edit run, @slots.key(at), answer)
      @settle(at, run, proof_only(old self))
    }
  }
}

data Counts { values: Size, keys: Size }

inline fn MultiMap.counts(self) -> Counts { Counts { values: @value_count, keys: @key_count() } }

// Compacts if that's due, and reports what has gone since the sweep began with these counts.
fn MultiMap.finish_sweep(edit self, before: Counts) -> Removed {
  claim every first: MultiMap<K, V> {
    if (old self).is_swept_from(first) and before == first.counts() {
      @is_valid()
        and @keeps_lists(old self)
        and @has_lost(first, result)
        and @has_compacted_as_due(first)
    }
  } by {
    losses_are_kept(first, old self, self, first.slots.slot_count())
  }

  @compact_if_due(may_copy: false)
  Removed { values: before.values - @value_count, keys: before.keys - @key_count() }
}
