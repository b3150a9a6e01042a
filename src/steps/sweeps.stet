// The private steps of the two sweeps.

part of multimap

// It may leave a compaction due.
inline fn MultiMap.sweep_values_at(edit self, at: Int, answer: fn(K, V) -> V?) {
  spec swept = (old self).consistent_key_at(at)

  claim if swept is some(key) { @sweeps_only(old self, at, key) }
  claim if swept is some(key) {
    are_about(answers<K, V>(), key) and turn_into(answers<K, V>(), (old self).list(key), @list(key))
  } except [answer]

  match @slots.payload(at) {
    :lone([value]) => {
      if ask_about_value(@slots.key(at), value, answer).replacement is some(replacement) {
        @slots.payload(at) = :lone([replacement])
        proof if swept is some(key) {
          slots.payload_is_changed(old @slots, @slots, at)
          one_list_is_changed(old self, self, key)
        }
      } else {
        @remove_key_at(at)
      }
    }
    :run(before) => {
      var run = copy before
      @value_count -= @runs.rewrite(edit run, @slots.key(at), answer)
      @settle(at, run, proof_only(old self))
    }
  }
}

// Takes the counts from before the sweep.
fn MultiMap.finish_sweep(
  edit self,
  value_count: Size,
  key_count: Size,
  first: ProofOnly<MultiMap<K, V>>,
) -> Removed {
  spec was_swept = (old self).is_swept_from(first)
    and value_count == first.value_count
    and key_count == first.key_count()

  claim if was_swept { @is_valid() and @keeps_lists(old self) }
  claim if was_swept { @has_lost(first, result) and @has_compacted_as_due(first) }

  @compact_if_due(may_copy: false)
  proof if was_swept {
    losses_change(first, old self, self, -1, first.slots.slot_count())
  }

  Removed { values: value_count - @value_count, keys: key_count - @key_count() }
}
