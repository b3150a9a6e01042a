// Why the answers about one key leave those about the others alone.

part of questions

pub proof fn one_key_is_answered<K: Owned + Copy, V: Plain>(
  before: [Answer<K, V>],
  added: [Answer<K, V>],
  after: [Answer<K, V>],
  asked: K,
) {
  require identical(after, before + added), are_about(added, asked)
  claim identical(those_about(after, asked), those_about(before, asked) + added)
  claim every key: K {
    identical(key, asked) or identical(those_about(after, key), those_about(before, key))
  }
}
