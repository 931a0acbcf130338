// The medals that commissions win, and which of them is a player's best.
import json { Json }
import ./commission { Commission }

pub table Medal | title: Str {
  gold          | "Gold"
  silver        | "Silver"
}

Medal is Json

// `number` is the commission's.
pub data Award { number: Int, medal: Medal, flips: Int }
Award is Json

pub fn Award.beats(self, other: Award) -> Bool {
  claim result == (rank(self) < rank(other))

  if @medal == other.medal { @flips < other.flips } else { @medal == :gold }
}

// Gold comes first, and then fewer flips.
spec fn rank(award: Award) -> (Bool, Int) { (award.medal != :gold, award.flips) }

pub fn best(awards: [Award], commission: Commission) -> Award? {
  claim (result is none) == every award in awards { award.number != commission.number() }
  claim if result is some(top) {
    awards.has(top) and top.number == commission.number() and every award in awards {
      if award.number == top.number { not award.beats(top) }
    }
  }

  awards
    .filter(award => award.number == commission.number())
    .min_by(award => (award.medal != :gold, award.flips))
}

// Whatever else is won, and in whatever order, a best result stays or is beaten.
pub proof fn never_worsens(before: [Award], after: [Award], commission: Commission) {
  require every award in before { after.has(award) }
  claim if best(before, commission) is some(was) {
    best(after, commission) is some(now) and (now == was or now.beats(was))
  }
}

pub fn are_all_gold(awards: [Award]) -> Bool {
  claim result == every commission in Commission.all {
    any award in awards { award.number == commission.number() and award.medal == :gold }
  }

  Commission.all.all(commission => best(awards, commission)?.medal == :gold)
}
