import ./minutes
import ./verdict { judge }

test "every start is refused, and has the gardeners whom its wish names" {
  commission = Commission.all[each(0..12)]
  expect judge(survey(commission.start()).squares).outcome == :refused
  expect commission.wish.named().all(owner => commission.start().plot_of(owner) is not none)
}

test "the first four have one wish of each kind, with pars of 2 and 3" {
  expect Commission.all[..4].map(it => (minutes.wording(it.wish), it.par)) == [
    ("Any approved plan", 2),
    ("Walls of 104 × 105, either way round", 2),
    ("Ines has the largest plot", 3),
    ("Bram and Cleo share no fence (a corner isn’t one)", 3),
  ]
}

test "the other eight are two of each kind, with 10 to 13 plots and pars rising from 3 to 5" {
  others = Commission.all[4..]
  expect others.map(it => it.par) == [3, 3, 4, 4, 4, 5, 5, 5]
  expect others.all(it => 10 <= it.start().plots.size <= 13)
  for half in [others[..4], others[4..]] {
    expect half.map(it => it.wish) is [:approval, :walls(_, _), :largest(_), :apart(_, _)]
  }
}

expect Commission.numbered("1") == :first and Commission.numbered("12") == :twelfth
expect Commission.numbered(each("", "0", "13", "01", "+1", "weeds")) is none
expect Commission.first.next() == :second and Commission.twelfth.next() is none
