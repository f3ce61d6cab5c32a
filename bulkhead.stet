// Turns a tree of partly failed results into the largest usable answer. Each failure passes upward
// until an optional part, a fallback or a quorum absorbs it.

pub module

import ./core/deadline
import ./core/failure
import ./core/lemmas/containment { the_failures_explain_a_loss }
import ./core/lemmas/demand { a_report_moves_demands_on }
import ./core/lemmas/follow_ups { having, new_sources_complete_the_list }
import ./core/lemmas/futures { failures_leave_the_tree }
import ./core/lemmas/giving_up {
  giving_up_follows_its_route, giving_up_moves_demands_on, only_a_usable_node_survives,
}
import ./core/lemmas/lateness { a_deadline_settles_the_same_tree }
import ./core/lemmas/recording { a_change_is_recorded }
import ./core/lemmas/route { a_report_follows_its_route }
import ./core/lemmas/settled { a_settled_node_wants_nothing, an_unsettled_node_needs_a_source }
import ./core/lemmas/survival { largest_tree_lacks_nothing, status_is_exact }
import ./core/lemmas/unfinished {
  a_report_finishes_one_source, the_counts_find_unfinished_sources, unfinished_count,
}
import ./core/lemmas/updates { only_a_loss_promotes }
import ./core/meaning {
  AnyPath, are_well_formed, demand_at, demand_moves_on, demand_outside_moves_on, ends_alike,
  fails_just, has_true_kind, is_accurate, is_cut_short, is_dropped, is_error_at_deadline, is_fresh,
  is_recorded, is_unfinished, is_well_formed, lacks_nothing, largest_tree, lists_below,
  lists_changes, lists_demand, lists_each_once, lists_every_failure, node_at, outcome_at,
  still_matters, stops_at, survives,
}
import ./core/node { Node }
import ./core/path as paths
import ./core/plan as plans
import ./core/tree as trees
import ./core/work

pub type NodePath = paths.NodePath
pub type Plan = plans.Plan
pub type InvalidPlan = plans.InvalidPlan
pub type Flaw = plans.Flaw
pub type Outcome<Value: Owned, Error: Owned> = node.Outcome<Value, Error>
pub type Status = node.Status
pub type Refusal = node.Refusal
pub type Demand = work.Demand
pub type Tree<Value: Owned> = trees.Tree<Value>
pub type Content<Value: Owned> = trees.Content<Value>
pub type Failure<Error: Owned> = failure.Failure<Error>
pub type FailureKind = failure.FailureKind
pub type Stop = failure.Stop
pub type Absorber = failure.Absorber

// A piece of work, which succeeds with a value or fails with an error.
pub fn source(name: Str) -> Plan { plans.source(name) }

// A node that needs all of its children, apart from those that are marked `optional()`.
pub fn group(name: Str, take children: List<Plan>) -> Plan { plans.branch(name, :group, children) }

// A node that needs at least `minimum` of its children, including any that are marked `required()`.
// It keeps all the children that survive.
pub fn quorum(name: Str, minimum: Int, take children: List<Plan>) -> Plan {
  plans.branch(name, :quorum(minimum), children)
}

// A node that keeps the first alternative in the list that survives, however late it arrives. Each
// alternative that has a source must be able to fail, apart from the last.
pub fn fallback(name: Str, take alternatives: List<Plan>) -> Plan {
  plans.branch(name, :fallback, alternatives)
}

// Writes a path for people to read, as in "/reviews/stars". Names aren't escaped.
pub fn path_text(path: [Text]) -> Text { paths.path_text(path) }

// One run of a plan, which collects the outcomes of its sources.
pub type Assembly<Value: Owned, Error: Owned> { internal root: Node<Value, Error> }

pub fn Assembly.new(plan: Plan) -> Assembly<Value, Error> fails InvalidPlan {
  claim never panics except ["deep recursion"]
  claim succeeds == is_well_formed(plan)
  claim if succeeds { is_fresh(result.root, plan) }

  plans.validate(plan)
  Assembly { root: Node<Value, Error>.new(plan, required: true) }
}

pub data InvalidReport { path: NodePath, reason: Refusal }

InvalidReport is Shown {
  fn text(self) -> Text { "{path_text(@path)} {@reason.description}" }
}

// What one report or give-up changed. Over a whole run, each list names a source at most once.
pub data Update {
  // How far the loss of the source or node has spread so far. It spreads further if the quorum or
  // fallback that holds it runs out of children. This is none for a success, or for giving up on a
  // node that was already usable.
  stop: Stop?,
  // Sources that should now be started, which are new or were on standby.
  needed: List<NodePath>,
  // Unfinished sources that can now be canceled, or never started.
  pointless: List<NodePath>,
  // New sources that are on standby. Only a report with follow-ups has any.
  standby: List<NodePath> = [],
}

// Records how a source ended, whatever its demand. A report that's refused changes nothing.
pub fn Assembly.report(edit self, path: [Text], take outcome: Outcome<Value, Error>) -> Update
    fails InvalidReport {
  claim never panics except ["deep recursion"]
  claim succeeds == is_unfinished(old @root, path)
  claim if succeeds { is_recorded(old @root, @root, path, old outcome, none) }
  claim if fails { identical(self, old self) }

  // The update names just the work whose demand changed, and no other work is forgotten.
  claim if succeeds { lists_changes(old @root, @root, :needed, result.needed) }
  claim if succeeds {
    lists_changes(old @root, @root, :pointless, result.pointless)
  }

  claim if succeeds {
    every other: AnyPath { demand_moves_on(old @root, @root, path, other.names) }
  }

  claim if succeeds { result.standby.is_empty() }
  claim if succeeds { unfinished_count(@root) == unfinished_count(old @root) - 1 }
  claim if succeeds {
    every other in result.pointless { is_dropped(@root, other) }
  }

  // A failure, and only a failure, says where it has stopped.
  claim if succeeds { (result.stop is not none) == (old outcome is :failure(_)) }
  claim if succeeds and result.stop is some(stop) {
    stops_at(@root, path, stop.path, stop.absorbed_by)
  }

  spec earlier = @root
  route = @route_to(path, :source)
  has_failed = outcome is :failure(_)
  body: node.Body<Value, Error> = :source(outcome)
  spec new_body = body
  @root.end_source(path, body)
  proof a_change_is_recorded(earlier, @root, path, new_body, old outcome, none)
  proof a_report_follows_its_route(earlier, @root, path, new_body, old outcome, none, route)
  proof a_report_moves_demands_on(earlier, @root, path, old outcome, none)
  proof only_a_loss_promotes(earlier, @root, path, route)
  proof a_report_finishes_one_source(earlier, @root, path, old outcome)

  stop = if has_failed { failure.stop_of(@root, path) } else { none }
  @update_along(route, stop, proof_only(earlier))
}

// Records that a source succeeded with a value and more work, whatever its demand. The follow-ups
// become its children, and it survives as a group of them would. The update names each new source.
// The path is checked before the follow-ups, and a report that's refused changes nothing.
pub fn Assembly.report_with_follow_ups(
  edit self,
  path: [Text],
  take value: Value,
  take follow_ups: List<Plan>,
) -> Update fails InvalidReport | InvalidPlan {
  claim never panics except ["deep recursion"]
  claim succeeds == (is_unfinished(old @root, path) and are_well_formed(old follow_ups))
  claim if succeeds {
    is_recorded(old @root, @root, path, :success(old value), old follow_ups)
  }

  claim if fails { identical(self, old self) }

  // The update names each new source, and just the old ones whose demand changed.
  claim if succeeds { lists_changes(old @root, @root, :needed, result.needed) }
  claim if succeeds {
    lists_changes(old @root, @root, :pointless, result.pointless)
  }

  claim if succeeds { lists_changes(old @root, @root, :standby, result.standby) }
  claim if succeeds {
    every other: AnyPath {
      demand_at(old @root, other.names) is none
        or demand_moves_on(old @root, @root, path, other.names)
    }
  }

  claim if succeeds { result.stop is none }

  // A success never takes old work off standby, so all that it needs is new.
  claim if succeeds {
    every other in result.needed { demand_at(old @root, other) is none }
  }

  spec earlier = @root
  spec outcome: Outcome<Value, Error> = :success(value)
  route = @route_to(path, :source)
  plans.validate_follow_ups(path, follow_ups)
  body = node.with_follow_ups<Value, Error>(value, follow_ups)
  spec new_body = body
  @root.end_source(path, body)
  proof a_change_is_recorded(earlier, @root, path, new_body, outcome, follow_ups)
  proof a_report_follows_its_route(earlier, @root, path, new_body, outcome, follow_ups, route)
  proof a_report_moves_demands_on(earlier, @root, path, outcome, follow_ups)
  proof only_a_loss_promotes(earlier, @root, path, route)

  var update = @update_along(route, none, proof_only(earlier))
  added = work.unfinished_below(@root, path)
  proof new_sources_complete_the_list(earlier, @root, path, new_body, added, :needed, update.needed)
  proof new_sources_complete_the_list(
    earlier, @root, path, new_body, added, :pointless, update.pointless,
  )
  proof new_sources_complete_the_list(earlier, @root, path, new_body, added, :standby, [])
  @add_by_demand(edit update, added)
  update
}

// Adds each of these unfinished sources to the update's list for its demand.
inline fn Assembly.add_by_demand(self, edit update: Update, take sources: List<NodePath>) {
  spec start = update
  spec all = sources
  for at, source in take sources {
    invariant update.needed == start.needed + having(@root, :needed, all[..at])
    invariant update.pointless == start.pointless + having(@root, :pointless, all[..at])
    invariant update.standby == start.standby + having(@root, :standby, all[..at])

    match @demand(source) else panic("an unfinished source has a demand") {
      :needed => update.needed.push(source)
      :pointless => update.pointless.push(source)
      :standby => update.standby.push(source)
    }
  }
}

pub data GivenUp {
  // The sources that were unfinished and have now failed, in the plan's order. Cancel their tasks.
  ended: List<NodePath>,
  // The demand that each of those had in the whole run just before the call, in the same order. Go
  // by this when laying blame, since only a source that was needed was being waited for.
  demands: List<Demand>,
  // Where the node's loss has stopped, and what changed outside the node.
  update: Update,
}

// Fails every unfinished source at or below a path with this error, whatever its demand, as one
// change. That loses the node, unless it's already usable: its backups have then been called
// pointless, so it keeps what it has. A call that's refused changes nothing.
pub fn Assembly.give_up<Value: Owned, Error: Owned + Copy>(
  edit self,
  path: [Text],
  error: Error,
) -> GivenUp fails InvalidReport {
  claim never panics except ["deep recursion"]
  claim succeeds == any other: AnyPath {
    path.is_prefix_of(other.names) and is_unfinished(old @root, other.names)
  }

  claim if succeeds {
    lists_below(old @root, path, result.ended)
      and fails_just(old @root, @root, error, other => result.ended.has(other))
  }

  // Each ended source comes with what `demand` would have said of it just before the call.
  claim if succeeds {
    result.demands.size == result.ended.size
      and every at, source in result.ended { (old self).demand(source) == result.demands[at] }
  }

  claim if fails { identical(self, old self) }

  // Nothing outside the node ends, no outcome is replaced, and nothing that was sure to be kept
  // goes.
  claim every other: AnyPath {
    ends_alike(old @root, @root, other.names)
      or (path.is_prefix_of(other.names) and outcome_at(old @root, other.names) is none)
  }

  claim identical(largest_tree(@root), largest_tree(old @root))

  // The update names just the sources outside the node whose demand changed.
  claim if succeeds {
    lists_changes(old @root, @root, :needed, result.update.needed)
  }

  claim if succeeds {
    lists_changes(old @root, @root, :pointless, result.update.pointless)
  }

  claim if succeeds { result.update.standby.is_empty() }
  claim if succeeds {
    every other: AnyPath { demand_outside_moves_on(old @root, @root, path, other.names) }
  }

  // The node is lost unless it was usable, and then the update says where that has stopped.
  claim if succeeds {
    node_at(old @root, path) is some(was)
      and node_at(@root, path) is some(now)
      and survives(now, true) == survives(was, false)
      and (result.update.stop is none) == survives(was, false)
  }

  claim if succeeds and result.update.stop is some(stop) {
    stops_at(@root, path, stop.path, stop.absorbed_by)
  }

  spec earlier = @root
  proof the_counts_find_unfinished_sources(@root, path)
  route = @route_to(path, :whole_node)
  ended = work.unfinished_below(@root, path)
  demands = ended.map(source => @demand(source) else panic("an unfinished source has a demand"))
  deadline.fail_each(edit @root, ended, error)
  proof giving_up_follows_its_route(earlier, @root, path, error, route)
  proof giving_up_moves_demands_on(earlier, @root, path, error)
  proof only_a_usable_node_survives(earlier, @root, path, error)
  proof only_a_loss_promotes(earlier, @root, path, route)
  proof failures_leave_the_tree(earlier, @root)

  update = @update_along(route, failure.stop_of(@root, path), proof_only(earlier))
  GivenUp { ended, demands, update }
}

// Every change begins here. This refuses the path, or else notes how things stand along it.
inline fn Assembly.route_to(self, path: [Text], target: node.Target) -> List<work.Waypoint>
    fails InvalidReport {
  work.route_to(@root, path, target) catch reason { fail InvalidReport { path, reason } }
}

// Every change ends here. This names the sources of `earlier`, where the route was noted, whose
// demand has changed since.
inline fn Assembly.update_along(
  self,
  route: [work.Waypoint],
  take stop: Stop?,
  earlier: ProofOnly<Node<Value, Error>>,
) -> Update {
  // Only a loss takes work off standby.
  needed = if stop is none { [] } else { work.moved_into(@root, route, :needed, earlier) }
  Update {
    stop,
    needed: paths.into_paths(needed),
    pointless: paths.into_paths(work.moved_into(@root, route, :pointless, earlier)),
  }
}

// Says whether a node has what it needs, going by its own subtree alone. Returns none if the plan
// has no such node. Once the root, `[]`, is usable, the answer is sure to have a tree.
pub fn Assembly.status(self, path: [Text]) -> Status? {
  claim never panics except ["deep recursion"]
  claim if node_at(@root, path) is some(found) {
    (result == :usable) == survives(found, false)
      and (result == :lost) == not survives(found, true)
      and result is not none
  } else {
    result is none
  }

  proof status_is_exact(node_at(@root, path) else @root)
  (try @root.find(path)).status()
}

// Says how much an unfinished source is wanted. Returns none for any other path.
pub fn Assembly.demand(self, path: [Text]) -> Demand? {
  claim never panics except ["deep recursion"]
  claim result == demand_at(@root, path)
  claim (result == :pointless) == (is_unfinished(@root, path) and is_dropped(@root, path))

  work.demand(@root, path)
}

// Lists the unfinished sources that are in this demand, in the plan's order.
pub fn Assembly.sources(self, demand: Demand) -> List<NodePath> {
  claim never panics except ["deep recursion"]
  claim lists_demand(@root, demand, result)
  claim if demand is :pointless {
    every path in result { is_dropped(@root, path) }
  }

  paths.into_paths(work.unfinished(@root, demand)).filter(path => @demand(path) == demand)
}

// Whether the surviving tree is final, because any work that's left is pointless.
pub fn Assembly.is_settled(self) -> Bool {
  claim result == every path: AnyPath { demand_at(@root, path.names) != :needed }
  claim if result {
    every path: AnyPath { demand_at(@root, path.names) != :standby }
  }

  proof an_unsettled_node_needs_a_source(@root)
  proof a_settled_node_wants_nothing(@root)
  @root.is_settled()
}

pub data Answer<Value: Owned, Error: Owned> {
  // This is none if a failure reached the root.
  tree: Tree<Value>?,
  // Every failure that was reported or that a deadline added, in the plan's order.
  failures: List<Failure<Error>>,
}

pub data NotSettled {}

NotSettled is Shown {
  fn text(self) -> Text { "some work that could change the answer is unfinished" }
}

// Returns the surviving tree and the failures, once no unfinished work can change that tree.
pub fn Assembly.answer<Value: Owned + Copy, Error: Owned + Copy>(self) -> Answer<Value, Error>
    fails NotSettled {
  claim never panics except ["deep recursion"]
  claim succeeds == @is_settled()
  claim if succeeds { identical(result.tree, largest_tree(@root)) }
  claim if succeeds and result.tree is some(tree) { lacks_nothing(@root, tree) }
  claim if succeeds {
    lists_every_failure(@root, result.failures) and lists_each_once(result.failures)
  }

  claim if succeeds {
    every listed in result.failures { is_accurate(@root, listed) and listed.kind is :reported }
  }

  // The whole tree is never lost to failures that were absorbed.
  claim if succeeds {
    (result.tree is not none)
      == every listed in result.failures { listed.stop.absorbed_by is not :nothing }
  }

  proof largest_tree_lacks_nothing(@root)
  if not @is_settled() { fail NotSettled {} }
  failures = failure.failures(@root, _ => :reported)
  proof the_failures_explain_a_loss(@root, failures)
  Answer { tree: trees.surviving(@root), failures }
}

// Returns the answer as if every source that's needed or on standby had failed with `late`, as at a
// deadline. Their failures' kinds are `:late` and `:standby`. The assembly is left as it was, so a
// fuller answer can follow.
pub fn Assembly.answer_now<Value: Owned + Copy, Error: Owned + Copy>(
  self,
  late: Error,
) -> Answer<Value, Error> {
  claim never panics except ["deep recursion"]
  claim identical(result.tree, largest_tree(@root))
  claim if result.tree is some(tree) { lacks_nothing(@root, tree) }

  // Each reported failure and each source that still matters is listed once, with its own error.
  claim every path: AnyPath {
    (any listed in result.failures { listed.path == path.names })
      == (still_matters(@root, path.names) or outcome_at(@root, path.names) is some(:failure(_)))
  }

  claim lists_each_once(result.failures)
  claim every listed in result.failures {
    is_error_at_deadline(@root, late, listed.path, listed.error)
  }

  // A failure is called reported, late or standby exactly when its source was so at this call.
  claim every listed in result.failures { has_true_kind(@root, listed) }

  // Each stops where it would have if those sources had really failed.
  claim any ended: Node<Value, Error> {
    is_cut_short(@root, late, ended)
      and every listed in result.failures { is_accurate(ended, listed) }
  }

  // The tree is never missing without a failure that says why.
  claim (result.tree is not none)
    == every listed in result.failures { listed.stop.absorbed_by is not :nothing }

  proof largest_tree_lacks_nothing(@root)
  cut = deadline.cut_short(@root, late)
  failures = failure.failures(cut, path => deadline.kind_of(@root, path))
  proof a_deadline_settles_the_same_tree(@root, late, cut)
  proof the_failures_explain_a_loss(cut, failures)
  Answer { tree: trees.surviving(@root), failures }
}
