// Whether a name is taken, for a person, a car, a kind or a part.

// `ids` are those of the rows whose names count as the same as the one that's wanted. A row doesn't
// stand in its own way, so it may take another spelling of the name that it has.
pub fn has_other(ids: [Text], own_id: Str) -> Bool {
  proved require ids.all_distinct(id => id)

  // `State.rules` counts those rows, so its proofs need this.
  claim if not result { ids.is_empty() or (ids.size == 1 and ids[0] == own_id) }

  ids.any(id => id != own_id)
}
