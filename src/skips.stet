// What each skip of an equality test jumps between, and a comparison that would have caught it.
import big { Integer }
import ./comparisons { Jump, Remedy, Sides, sign_of }
import ./outline { Outline }
import ./sequence { Sequence }
import ./stopping { Ending, first_meets, has_sides, jumps_zero }

part proofs/skips

// They're the running loop's after n passes, and compare as they're said to.
pub spec fn are_sides_after(n: Int, sides: Sides, outline: Outline) -> Bool {
  has_sides(outline, n, sides.left.value(), sides.right.value())
    and sides.comparison.holds(sides.left.value(), sides.right.value())
}

// It goes from `<` to `>`, or from `>` to `<`, with the running loop's values.
pub spec fn is_skip(jump: Jump, outline: Outline) -> Bool {
  are_sides_after(jump.pass.value() - 1, jump.before, outline)
    and are_sides_after(jump.pass.value(), jump.after, outline)
    and (jump.before.comparison, jump.after.comparison) is (:less, :greater) | (:greater, :less)
}

pub fn jumps_of(ending: Ending, outline: ProofOnly<Outline>) -> List<Jump> {
  proved require ending.is_right(outline)
  claim result.size == ending.skips.size
  claim every i in 0..result.size {
    result[i].pass == ending.skips[i] and is_skip(result[i], outline)
  }

  List.filled_by(ending.skips.size, i => jump_at(ending.skips[i], ending, outline))
}

fn jump_at(pass: Integer, ending: Ending, outline: ProofOnly<Outline>) -> Jump {
  proved require ending.is_right(outline), pass.value() >= 1, jumps_zero(ending.gap, pass.value())
  claim result.pass == pass and is_skip(result, outline)

  Jump { pass, before: sides_at(pass.sub_int(1), ending), after: sides_at(pass, ending) }
}

fn sides_at(pass: Integer, ending: Ending) -> Sides {
  proved require pass.value() >= 0

  Sides.of(ending.left.value_at(pass), ending.right.value_at(pass))
}

// Returns none if nothing is skipped.
pub fn remedy_for(ending: Ending, outline: ProofOnly<Outline>) -> Remedy? {
  proved require ending.is_right(outline)
  claim result?.pass == ending.skips.first()
  claim if result is some(remedy) { first_meets(outline, remedy.stop, remedy.pass.value()) }

  // The sides haven't met or crossed before the first skip, so an inequality would stop there.
  pass = try ending.skips.first()
  prove every n in 0..pass.value() { sign_of(ending.gap.at(n)) == ending.stretches[0].sign } by {
    keeps_first_sign(ending, outline, n)
  }

  Remedy { pass, stop: if ending.stretches[0].sign is :negative { :at_least } else { :at_most } }
}
