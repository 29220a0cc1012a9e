test "each piece of gear is at the position that's named for it" {
  expect [big_pot, small_pot, dome, slab, cobble].map(id => gear[id])
    == [:pot, :small_pot, :dome, :slab, :cobble]
}

test "each afternoon leads to the next, and the last to the first" {
  expect Afternoon.all.map(it => it.next()) == [:patchy, :windy, :early_front, :potatoes]
}
