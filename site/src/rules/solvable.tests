import ./classic { Classic }

// The proof says nothing about a call that panics, so this shows that real ones return.
expect is_solvable(Classic.all[each(0, 1)].garden())
