// How a sweep asks its caller's function.
//
// A claim can't name the calls of a parameter, but it can name these functions' calls. So a sweep
// has to ask through them, and its claims then hold even if the caller's function has effects.

part terms/questions, proofs/questions

pub inline fn ask_about_key<K: Owned + Copy, V: Plain>(
  key: K,
  values: [V],
  keep: fn(K, [V]) -> Bool,
) -> Bool {
  keep(key, values)
}

// It includes the question, since a claim's list of calls only has their results.
pub data Answer<K, V> { key: ProofOnly<K>, value: V, replacement: V? }

pub inline fn ask_about_value<K: Owned + Copy, V: Plain>(
  key: K,
  value: V,
  answer: fn(K, V) -> V?,
) -> Answer<K, V> {
  Answer { key: proof_only(key), value, replacement: answer(key, value) }
}

// Asks about each value, moves the replacements to the front, and returns how many there are.
// `move_to_front`, in runs.stet, says why `retain` doesn't use this.
pub inline fn replace_values<K: Owned + Copy, V: Plain>(
  key: K,
  edit values: [V],
  answer: fn(K, V) -> V?,
) -> Size {
  claim result <= values.size
  claim are_about(answers<K, V>(), key) except [answer]
  claim turn_into(answers<K, V>(), old values, values[..result]) except [answer]

  var kept = 0
  for index in 0..values.size {
    invariant 0 <= kept <= index and identical(values[index..], (old values)[index..])
    invariant are_about(answers<K, V>(), key)
    invariant turn_into(answers<K, V>(), (old values)[..index], values[..kept])

    if ask_about_value(key, values[index], answer).replacement is some(replacement) {
      values[kept] = replacement
      kept += 1
    }
  }

  kept
}
