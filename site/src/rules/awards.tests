fn won(number: Int, medal: Medal, flips: Int) -> Award { Award { number, medal, flips } }

expect best([], :first) is none and best([won(2, :gold, 2)], :first) is none
expect best([won(1, :silver, 2), won(1, :gold, 2), won(1, :silver, 4)], :first) == won(1, :gold, 2)

expect best([won(1, :silver, 10), won(1, :silver, 9), won(2, :gold, 2)], :first)
  == won(1, :silver, 9)

test "it takes a gold in each of the twelve to have them all" {
  golds = Commission.all.map(it => won(it.number(), :gold, it.par))
  expect are_all_gold(golds)
  odd = golds[each(0..12)]
  others = golds.filter(award => award != odd)
  expect not are_all_gold(others + others + [Award { ..odd, medal: :silver }])
}
