// A plan with the C module's measurements. They're all checked here, since a missing close pass
// could get someone hurt, and a wrong stride would mislead the arranger.
import ./drill { ClosePass, Drill }
import ./geometry { Length, Move, are_ever_close, pass_too_close }
import ./plan { FailedCheck, Plan, routes }
import ./rules { is_stride_of }

pub type Measured {
  pub readonly plan: Plan,
  pub readonly strides: List<Size>,
  pub readonly close_passes: List<ClosePass>,
}
  // A pair is listed exactly when there's a moment at which they're too close.
  claim every first in 0..@plan.spot_of.size {
    every second in first + 1..@plan.spot_of.size {
      @close_passes.any(pass => pass.first == first and pass.second == second)
        == are_ever_close(routes(@plan)[first], routes(@plan)[second], @plan.transition.clearance)
    }
  }

  claim @strides.size == @plan.spot_of.size and every player, stride in @strides {
    is_stride_of(routes(@plan)[player], stride, @plan.transition.counts)
  }

pub fn Measured.of(take plan: Plan) -> Measured {
  claim if succeeds { result.plan == old plan }

  moves = plan.moves()
  clearance = plan.transition.clearance
  counts = plan.transition.counts
  close_passes = Drill.close_passes(moves, clearance, counts)
  if close_passes.map(pass => (pass.first, pass.second)) != close_pairs(moves, clearance) {
    fail FailedCheck.wrong_passes
  }

  strides = Drill.strides(moves, counts)
  if strides.size != moves.size { fail FailedCheck.wrong_strides }
  for player, move in moves {
    if not move.has_stride(strides[player], counts) { fail FailedCheck.wrong_strides }
  }

  Measured { plan, strides, close_passes }
}

fn close_pairs(moves: [Move], clearance: Length) -> List<(Size, Size)> {
  claim every a in 0..moves.size {
    every b in a + 1..moves.size {
      result.has((a, b)) == are_ever_close(moves[a], moves[b], clearance)
    }
  }

  var pairs = List<(Size, Size)>()
  for first in 0..moves.size {
    for second in first + 1..moves.size {
      invariant every a in 0..moves.size {
        every b in a + 1..moves.size {
          pairs.has((a, b))
            == ((a < first or (a == first and b < second))
              and are_ever_close(moves[a], moves[b], clearance))
        }
      }

      if pass_too_close(moves[first], moves[second], clearance) { pairs.push((first, second)) }
    }
  }

  pairs
}
