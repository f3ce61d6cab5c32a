// The terms that the claims are written in. They read only the plan and its outcomes, and none of
// the counts that the code keeps. Nothing here is compiled.
//
// Each part builds on those before it:
// - meaning/plans.stet says what a plan asks of its nodes, and which plans are accepted.
// - meaning/reports.stet says what a run has been told, and how a call may change that.
// - meaning/trees.stet says which nodes survive, and the tree that they make.
// - meaning/demands.stet says which work is needed, on standby or pointless.
// - meaning/failures.stet says where a failure stops, and how an answer lists it.
part meaning/plans, meaning/reports, meaning/trees, meaning/demands, meaning/failures

import ./failure { Absorber, Failure }
import ./node { Branch, Node, Outcome }
import ./path { NodePath }
import ./plan { Plan, Rule }
import ./tree { Tree }
import ./work { Demand }

// A path of any length. `every path: [Text]` would leave out those too long for code to hold.
pub spec data AnyPath { names: List<Text> }

pub spec fn has_no_repeats(paths: [NodePath]) -> Bool {
  every j in 0..paths.size {
    every i in 0..j { paths[i] != paths[j] }
  }
}
