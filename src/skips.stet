// What each skip of an equality test jumps between, and a comparison that would have caught it.
import big { Integer }
import ./polynomial { Pass }
import ./program { Comparison, Program }
import ./sequence { Sequence }
import ./signs { sign_of }
import ./stopping { Ending, first_meets, has_sides, jumps_zero }

part proofs/skips

// The comparison's two sides after some pass, as in `9 < 10`.
pub data Sides { left: Integer, comparison: Comparison, right: Integer }

pub data Jump { pass: Integer, before: Sides, after: Sides }

// A loop that stopped on `stop`, in place of its equality test, would stop after this pass.
pub data Remedy { pass: Integer, stop: Comparison }

// They're the running loop's after n passes, and compare as they're said to.
pub spec fn Sides.are_right(self, program: Program, n: Int) -> Bool {
  has_sides(program, n, @left.value(), @right.value())
    and @comparison.holds(@left.value(), @right.value())
}

// It goes from `<` to `>`, or from `>` to `<`, with the running loop's values.
pub spec fn Jump.is_right(self, program: Program) -> Bool {
  @before.are_right(program, @pass.value() - 1)
    and @after.are_right(program, @pass.value())
    and (@before.comparison, @after.comparison) is (:less, :greater) | (:greater, :less)
}

pub fn jumps_of(ending: Ending, program: ProofOnly<Program>) -> List<Jump> {
  proved require ending.is_right(program)
  claim result.size == ending.skips.size
  claim every i in 0..result.size {
    result[i].pass == ending.skips[i] and result[i].is_right(program)
  }

  List.filled_by(ending.skips.size, i => jump_at(ending.skips[i], ending, program))
}

fn jump_at(pass: Integer, ending: Ending, program: ProofOnly<Program>) -> Jump {
  proved require ending.is_right(program), pass.value() >= 1, jumps_zero(ending.gap, pass.value())
  claim result.pass == pass and result.is_right(program)

  Jump { pass, before: sides_at(pass.sub_int(1), ending), after: sides_at(pass, ending) }
}

fn sides_at(pass: Integer, ending: Ending) -> Sides {
  proved require pass.value() >= 0

  (left, right) = (ending.left.value_at(pass), ending.right.value_at(pass))
  Sides { left, comparison: if left.compare(right) < 0 { :less } else { :greater }, right }
}

// Returns none if nothing is skipped.
pub fn remedy_for(ending: Ending, program: ProofOnly<Program>) -> Remedy? {
  proved require ending.is_right(program)
  claim result?.pass == ending.skips.first()
  claim if result is some(remedy) { first_meets(program, remedy.stop, remedy.pass.value()) }

  // The sides haven't met or crossed before the first skip, so an inequality would stop there.
  pass = try ending.skips.first()
  prove every n in 0..pass.value() { sign_of(ending.gap.at(n)) == ending.stretches[0].sign } by {
    keeps_first_sign(ending, program, n)
  }

  Remedy { pass, stop: if ending.stretches[0].sign is :negative { :at_least } else { :at_most } }
}
