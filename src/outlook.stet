// What the gap between the comparison's two sides does in the long run.
import ./pass { Pass }
import ./polynomial { Polynomial }
import ./sequence { Sequence }

part proofs/outlook

pub type Outlook = level | apart

// It never changes once its early values are over.
pub spec fn stays_level(gap: Sequence) -> Bool {
  every pass: Pass {
    if pass.number >= gap.early.size { gap.at(pass.number) == gap.at(gap.early.size) }
  }
}

// From this pass on, every pass takes it further from zero, on the side that it's already on.
pub spec fn moves_away_from(gap: Sequence, first: Int) -> Bool {
  every pass: Pass {
    if pass.number >= first {
      0 < gap.at(pass.number) < gap.at(pass.number + 1)
        or 0 > gap.at(pass.number) > gap.at(pass.number + 1)
    }
  }
}

pub fn of(gap: Sequence) -> Outlook {
  claim if result is :level { stays_level(gap) }
  claim if result is :apart {
    any first: Pass { moves_away_from(gap, first.number) }
  }

  degree = gap.later.differences.find_last_where(difference => not difference.is_zero()) else 0
  if degree == 0 {
    proof constant_stays_level(gap)
    return :level
  }

  proof highest_power_wins(gap, degree)
  :apart
}
