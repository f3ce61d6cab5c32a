// Laws about several calls. This file is only here for its proofs, and users can't import it.
import ./bulkhead { Assembly, NodePath, Outcome, Plan, Update, group }
import ./core/lemmas/alternatives { kept_alternatives_have_values }
import ./core/lemmas/demand { dropped_work_stays_dropped }
import ./core/lemmas/follow_ups { follow_ups_give_the_plan, the_same_nodes_are_kept }
import ./core/lemmas/futures { can_stay, changes_add_up, layouts_last, reports_last }
import ./core/lemmas/layout { a_fresh_node_has_its_layout }
import ./core/lemmas/lookup { choices_are_the_first_survivors, subtrees_are_the_kept_nodes }
import ./core/lemmas/order { reports_decide_the_state }
import ./core/lemmas/pointless { dropped_work_is_ignored }
import ./core/lemmas/running {
  a_running_source_is_unfinished, canceling_keeps_it_covered, covers_the_needed,
  giving_up_keeps_it_covered, starting_keeps_it_covered,
}
import ./core/lemmas/settled { settled_is_final }
import ./core/lemmas/unfinished { a_source_has_a_demand_until_it_ends, unfinished_count }
import ./core/meaning {
  AnyPath, are_well_formed, can_become, chosen_node, demand_at, ends_alike, fails_just, has_ended,
  is_dropped, is_planned_ahead, is_source, keeps_no_empty_alternative, kept_at, largest_tree,
  node_at, outcome_at,
}

pub type Run = Assembly<Text, Text>
pub type Ending = plain(Outcome<Text, Text>) | with_follow_ups(Text, List<Plan>)
pub data Report { path: NodePath, ending: Ending }

// Two runs that accept the same set of reports end in the very same state, so every method gives
// the same answer for both.
pub fn order_is_ignored(start: Run, first: [Report], second: [Report]) -> ProofOnly<Bool> {
  proved require every report in first { second.has(report) }
  proved require every report in second { first.has(report) }
  claim if succeeds { result }

  a = replay(start, first)
  b = replay(start, second)
  proof layouts_last(start.root, a.root)
  proof layouts_last(start.root, b.root)
  proof reports_decide_the_state(a.root, b.root)
  proof_only(identical(a, b))
}

// Two runs that differ only in work that was dropped at the start end with the same tree. Such work
// may succeed, fail or never be reported. Whatever the package calls pointless is dropped.
pub fn pointless_work_is_ignored(start: Run, first: [Report], second: [Report]) -> Bool {
  proved require every report in first { second.has(report) or is_dropped(start.root, report.path) }
  proved require every report in second { first.has(report) or is_dropped(start.root, report.path) }
  claim if succeeds { result }

  a = replay(start, first)
  b = replay(start, second)
  proof dropped_work_is_ignored(start.root, a.root, b.root)
  a.answer_now("late").tree == b.answer_now("late").tree
}

// A pointless source stays so until it ends, and all that ever follows from it is pointless too.
pub fn pointless_work_stays_pointless(
  start: Run,
  reports: [Report],
  path: [Text],
  below: [Text],
) -> Bool {
  proved require demand_at(start.root, path) == :pointless and path.is_prefix_of(below)
  claim if succeeds { result }

  later = replay(start, reports)
  proof dropped_work_stays_dropped(start.root, later.root, path, below)
  later.demand(below) is none | some(:pointless)
}

// Once there's an answer, no later reports change its tree.
pub fn an_answer_is_final(start: Run, reports: [Report]) -> Bool {
  claim if succeeds { result }

  answer = start.answer()
  later = replay(start, reports)
  proof settled_is_final(start.root, later.root)
  later.answer_now("late").tree == answer.tree
}

// In any run of a plan that's accepted, a fallback never keeps an alternative that has sources but
// gave no value, unless it's the last.
pub fn no_empty_alternative_hides_a_backup(plan: Plan, reports: [Report]) -> ProofOnly<Bool> {
  claim if succeeds { result }

  start = Run.new(plan)
  run = replay(start, reports)
  tree = run.answer_now("late").tree else return proof_only(true)
  proof a_fresh_node_has_its_layout(start.root, plan)
  proof layouts_last(start.root, run.root)
  proof kept_alternatives_have_values(plan, run.root, tree)
  proof_only(keeps_no_empty_alternative(plan, tree))
}

// The same holds of the fallbacks in any follow-ups that are accepted.
pub fn no_empty_follow_up_hides_a_backup(
  start: Run,
  path: [Text],
  value: Text,
  follow_ups: List<Plan>,
  reports: [Report],
) -> ProofOnly<Bool> {
  claim if succeeds { result }

  var grown = copy start
  _ = grown.report_with_follow_ups(path, value, follow_ups)
  run = replay(grown, reports)
  tree = run.answer_now("late").tree else return proof_only(true)
  found = tree.get(path) else return proof_only(true)
  plan = group("", follow_ups)
  proof reports_last(grown.root, run.root, path)
  proof follow_ups_give_the_plan(run.root, path, :success(value), follow_ups, plan)
  proof subtrees_are_the_kept_nodes(run.root, tree, path)
  proof kept_alternatives_have_values(plan, kept_at(run.root, path) else run.root, found)
  proof_only(keeps_no_empty_alternative(plan, found))
}

// A run keeps and loses just the nodes that it would if each source with follow-ups had been
// planned as a group of those and its own result. That holds at any point in the run.
pub fn follow_ups_act_as_if_planned(run: Run, planned: Run, path: [Text]) -> Bool {
  proved require is_planned_ahead(run.root, planned.root) and node_at(run.root, path) is not none
  claim result

  proof the_same_nodes_are_kept(run.root, planned.root, path)
  keeps(run, path) == keeps(planned, path)
}

fn keeps(run: Run, path: [Text]) -> Bool {
  claim result == (kept_at(run.root, path) is not none)

  tree = run.answer_now("late").tree else return false
  proof subtrees_are_the_kept_nodes(run.root, tree, path)
  tree.get(path) is not none
}

// Giving up leaves a run in the very state that reporting the failure of each source that it ends
// would, and those reports would all be accepted. So the laws above cover runs that give up too.
pub fn giving_up_is_reporting_each_failure(
  start: Run,
  path: [Text],
  error: Text,
) -> ProofOnly<Bool> {
  claim succeeds and result

  var run = copy start, by_hand = copy start
  given_up = run.give_up(path, error) catch _ { return proof_only(identical(run, start)) }
  ended = given_up.ended
  proof can_stay(start.root)
  for at, source in ended {
    invariant fails_just(start.root, by_hand.root, error, other => ended[..at].has(other))

    spec before = by_hand
    proof a_source_has_a_demand_until_it_ends(start.root, by_hand.root, source)
    _ = by_hand.report(source, :failure(error))
    proof changes_add_up(start.root, before.root, by_hand.root)
  }

  proof layouts_last(start.root, run.root)
  proof layouts_last(start.root, by_hand.root)
  proof reports_decide_the_state(run.root, by_hand.root)
  proof_only(identical(run, by_hand))
}

// Which running source ends next and how, unless the caller tries to give up on a path instead, and
// whether it then cancels what's pointless.
pub data Turn {
  pick: Size = 0,
  ending: Ending = :plain(:failure("down")),
  gives_up_on: NodePath? = none,
  cancels: Bool = false,
}

// A caller who starts only what `sources(:needed)` and the updates name never waits for ever. None
// of its reports is refused, its work runs out, and by then the run is settled. `turns` can
// describe any run whose follow-ups are valid and come to an end.
pub fn the_needed_work_is_enough(start: Run, turns: [Turn]) -> Bool {
  proved require every turn in turns { is_valid(turn.ending) }
  claim succeeds and result
  claim terminates
  claim never panics except ["deep recursion"]

  var run = copy start, running = start.sources(:needed), rest = turns.reversed()
  while not running.is_empty() {
    invariant covers_the_needed(run.root, running)
    invariant every turn in rest { is_valid(turn.ending) }
    decreases (rest.size, unfinished_count(run.root))

    turn = rest.pop() else Turn {}
    spec before = run.root
    update = if turn.gives_up_on is some(part) {
      given_up = run.give_up(part, "slow") catch _ { continue }
      proof giving_up_keeps_it_covered(
        before, run.root, running, part, given_up.ended, given_up.update.needed,
      )
      running = running.filter(path => not given_up.ended.has(path))
      given_up.update
    } else {
      at = turn.pick % running.size
      proof a_running_source_is_unfinished(before, running, at)
      sent = send(edit run, running[at], turn.ending)
      proof starting_keeps_it_covered(before, run.root, running, at, sent.needed)
      _ = running.remove(at)
      sent
    }

    running.extend(update.needed)
    if turn.cancels {
      proof canceling_keeps_it_covered(before, run.root, running, update.pointless)
      running = running.filter(path => not update.pointless.has(path))
    }
  }

  run.is_settled()
}

// In an answer's tree, `get` finds just the nodes that were kept, and `chosen` follows each
// fallback to its first survivor.
pub fn get_finds_what_was_kept(run: Run, path: [Text]) -> ProofOnly<Bool> {
  claim result
  claim never panics except ["deep recursion"]

  tree = run.answer_now("late").tree else return proof_only(kept_at(run.root, path) is none)
  proof subtrees_are_the_kept_nodes(run.root, tree, path)
  found = tree.get(path) else return proof_only(kept_at(run.root, path) is none)
  chosen = found.chosen()
  spec kept = kept_at(run.root, path) else run.root
  proof choices_are_the_first_survivors(kept)
  proof_only(
    kept_at(run.root, path) is not none
      and identical(largest_tree(kept), some(found))
      and identical(largest_tree(chosen_node(kept)), some(chosen))
  )
}

// `value` gives what was reported by the source that's kept or chosen at a path, or else none.
pub fn value_is_what_was_reported(run: Run, path: [Text]) -> Text? {
  claim never panics except ["deep recursion"]
  claim if kept_at(run.root, path) is some(kept)
      and outcome_at(chosen_node(kept), []) is some(:success(value)) {
    result == value
  } else {
    result is none
  }

  // A source's path never gives a value that the source didn't report.
  claim if node_at(run.root, path) is some(node) and is_source(node) and result is some(value) {
    outcome_at(node, []) == :success(value)
  }

  tree = try run.answer_now("late").tree
  proof subtrees_are_the_kept_nodes(run.root, tree, path)
  proof choices_are_the_first_survivors(kept_at(run.root, path) else run.root)
  tree.value(path)
}

inline fn send(edit run: Run, path: [Text], ending: Ending) -> Update {
  match ending {
    :plain(outcome) => run.report(path, outcome)
    :with_follow_ups(value, plans) => run.report_with_follow_ups(path, value, plans)
  }
}

spec fn is_valid(ending: Ending) -> Bool {
  if ending is :with_follow_ups(_, plans) { are_well_formed(plans) } else { true }
}

spec fn has_report(run: Run, report: Report) -> Bool {
  match report.ending {
    :plain(outcome) => has_ended(run.root, report.path, outcome, none)
    :with_follow_ups(value, plans) => has_ended(run.root, report.path, :success(value), plans)
  }
}

fn replay(start: Run, reports: [Report]) -> Run {
  claim if succeeds {
    can_become(start.root, result.root) and has_just(start, result, reports)
  }

  var run = copy start
  proof can_stay(start.root)
  for report in reports {
    spec before = run
    _ = send(edit run, report.path, report.ending)
    proof changes_add_up(start.root, before.root, run.root)
  }

  run
}

// Whether a run has the reports that it started with, those in the list, and no others.
spec fn has_just(start: Run, run: Run, reports: [Report]) -> Bool {
  (every report in reports { has_report(run, report) }) and every path: AnyPath {
    ends_alike(start.root, run.root, path.names)
      or any report in reports { report.path == path.names }
  }
}
