// The terms in which the claims about a sweep's answers are written. None of this is compiled.

part of questions

// Every answer about a value so far, in order.
pub spec fn answers<K: Owned + Copy, V: Plain>() -> [Answer<K, V>] {
  ask_about_value<K, V>.calls.filter_map(call => call.result)
}

pub spec fn answers_about<K: Owned + Copy, V: Plain>(key: K) -> [Answer<K, V>] {
  those_about(answers<K, V>(), key)
}

pub spec fn those_about<K: Owned + Copy, V: Plain>(
  answers: [Answer<K, V>],
  key: K,
) -> [Answer<K, V>] {
  opaque

  answers.filter(answer => identical(answer.key, key))
}

// Whether the answers are to just these questions, in order, and leave just these values.
pub spec fn turn_into<K: Owned + Copy, V: Plain>(
  answers: [Answer<K, V>],
  before: [V],
  after: [V],
) -> Bool {
  opaque

  identical(answers.map(answer => answer.value), before)
    and identical(answers.filter_map(answer => answer.replacement), after)
}

pub spec fn are_about<K: Owned + Copy, V: Plain>(answers: [Answer<K, V>], key: K) -> Bool {
  opaque

  every answer in answers { identical(answer.key, key) }
}
