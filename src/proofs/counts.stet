// A lemma for the proof that the roster's count of workers by machine misses none.
part of roster

proof fn sizes_add_up(
  whole: SpecMap<Name, Presence>,
  some_of: SpecMap<Name, Presence>,
  rest: SpecMap<Name, Presence>,
) {
  require every worker: Name {
    whole.has(worker) == (some_of.has(worker) or rest.has(worker))
      and not (some_of.has(worker) and rest.has(worker))
  }

  claim whole.size() == some_of.size() + rest.size()
  decreases some_of.size()

  if some_of.keys().first() is some(worker) {
    sizes_add_up(whole.without(worker), some_of.without(worker), rest)
  }
}
