// The search's rounds as the spec has them: every problem keeps in step, and one lane runs at a
// time.
import ./lane { Lane }
import ./problem { Problem }
import ./tree { Tree }
import ./valuation { Effort }

// Runs a round of 16 lanes and 50 steps, or fewer if they aren't left. Returns the steps that it
// took, and whether there can be another.
pub fn round(
  problems: [Problem],
  edit trees: List<Tree>,
  left: Int,
  effort: Effort,
) -> (Int, Bool) {
  open = min(trees.count(tree => not tree.is_finished()), 16)
  var turns = List<(Int, Lane)>()
  for index, edit tree in trees {
    if tree.is_finished() or turns.size >= 16 { continue }
    for lane in tree.deal(16 / open) { turns.push((index, lane)) }
  }

  var unshared = left, steps = 0
  for place, turn in turns {
    share = min(50, unshared.ceil_div(turns.size - place))
    unshared -= share
    var lane = turn.1
    steps += lane.run(problems[turn.0], share, effort)
    trees[turn.0].gather(lane)
  }

  for edit tree in trees { tree.share_cutoff() }
  (steps, turns.size > 0 and left >= turns.size * 50)
}
