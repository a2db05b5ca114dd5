// A lemma for the proofs that counts by an index's keys miss no row.

pub proof fn sizes_add_up<K: Key + Copy + Owned, V: Copy + Owned>(
  whole: SpecMap<K, V>,
  some_of: SpecMap<K, V>,
  rest: SpecMap<K, V>,
) {
  require every key: K {
    whole.has(key) == (some_of.has(key) or rest.has(key))
      and not (some_of.has(key) and rest.has(key))
  }

  claim whole.size() == some_of.size() + rest.size()
  decreases some_of.size()

  if some_of.keys().first() is some(key) {
    sizes_add_up(whole.without(key), some_of.without(key), rest)
  }
}
