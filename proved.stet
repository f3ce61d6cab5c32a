// Laws about several calls. This file is only here for its proofs, and users can't import it.
import ./bulkhead { Assembly, NodePath, Outcome, Plan }
import ./core/lemmas/alternatives { kept_alternatives_have_values }
import ./core/lemmas/layout { layouts_last }
import ./core/lemmas/lookup { choices_are_the_first_survivors, subtrees_are_the_kept_nodes }
import ./core/lemmas/order { can_stay, changes_add_up, reports_decide_the_state }
import ./core/lemmas/pointless { dropped_work_is_ignored, settled_is_final }
import ./core/lemmas/progress { unfinished_count }
import ./core/lemmas/running {
  a_running_source_is_unfinished, canceling_keeps_it_covered, covers_the_needed,
  starting_keeps_it_covered,
}
import ./core/meaning {
  AnyPath, can_become, chosen_node, ends_alike, has_ended, is_dropped, is_source,
  keeps_no_empty_alternative, kept_at, largest_tree, node_at, outcome_at,
}

pub type Run = Assembly<Text, Text>
pub data Report { path: NodePath, outcome: Outcome<Text, Text> }

// Two runs that accept the same set of reports end in the very same state, so every method gives
// the same answer for both.
pub fn order_is_ignored(start: Run, first: [Report], second: [Report]) -> ProofOnly<Bool> {
  proved require every report in first { second.has(report) }
  proved require every report in second { first.has(report) }
  claim if succeeds { result }

  a = replay(start, first)
  b = replay(start, second)
  proof layouts_last(start.root, a.root)
  proof layouts_last(start.root, b.root)
  proof reports_decide_the_state(a.root, b.root)
  proof_only(identical(a, b))
}

// Two runs that differ only in work that was dropped at the start end with the same tree. Such work
// may succeed, fail or never be reported. Whatever the package calls pointless is dropped.
pub fn pointless_work_is_ignored(start: Run, first: [Report], second: [Report]) -> Bool {
  proved require every report in first { second.has(report) or is_dropped(start.root, report.path) }
  proved require every report in second { first.has(report) or is_dropped(start.root, report.path) }
  claim if succeeds { result }

  a = replay(start, first)
  b = replay(start, second)
  proof dropped_work_is_ignored(start.root, a.root, b.root)
  a.answer_now("late").tree == b.answer_now("late").tree
}

// Once there's an answer, no later reports change its tree.
pub fn an_answer_is_final(start: Run, reports: [Report]) -> Bool {
  claim if succeeds { result }

  answer = start.answer()
  later = replay(start, reports)
  proof settled_is_final(start.root, later.root)
  later.answer_now("late").tree == answer.tree
}

// In any run of a plan that's accepted, a fallback never keeps an alternative that has sources but
// gave no value, unless it's the last.
pub fn no_empty_alternative_hides_a_backup(plan: Plan, reports: [Report]) -> ProofOnly<Bool> {
  claim if succeeds { result }

  start = Run.new(plan)
  run = replay(start, reports)
  tree = run.answer_now("late").tree else return proof_only(true)
  proof kept_alternatives_have_values(plan, start.root, run.root, tree)
  proof_only(keeps_no_empty_alternative(plan, tree))
}

// Which running source ends next and how, and whether the caller then cancels what it's told to.
pub data Turn {
  pick: Size = 0,
  outcome: Outcome<Text, Text> = :failure("down"),
  cancels: Bool = false,
}

// A caller who starts only what `sources(:needed)` and the updates name never waits for ever. None
// of its reports is refused, its work runs out, and by then the run is settled. A run has only so
// many turns, so `turns` can describe any run.
pub fn the_needed_work_is_enough(start: Run, turns: [Turn]) -> Bool {
  claim succeeds and result
  claim terminates
  claim never panics except ["deep recursion"]

  var run = copy start, running = start.sources(:needed), rest = turns.reversed()
  while not running.is_empty() {
    invariant covers_the_needed(run.root, running)
    decreases unfinished_count(run.root)

    turn = rest.pop() else Turn {}
    at = turn.pick % running.size
    spec before = run.root
    proof a_running_source_is_unfinished(before, running, at)
    update = run.report(running[at], turn.outcome)
    proof starting_keeps_it_covered(before, run.root, running, at, update.needed)
    _ = running.remove(at)
    running.extend(update.needed)
    if turn.cancels {
      proof canceling_keeps_it_covered(before, run.root, running, update.pointless)
      running = running.filter(path => not update.pointless.has(path))
    }
  }

  run.is_settled()
}

// In an answer's tree, `get` finds just the nodes that were kept, and `chosen` follows each
// fallback to its first survivor.
pub fn get_finds_what_was_kept(run: Run, path: [Text]) -> ProofOnly<Bool> {
  claim result
  claim never panics except ["deep recursion"]

  tree = run.answer_now("late").tree else return proof_only(kept_at(run.root, path) is none)
  proof subtrees_are_the_kept_nodes(run.root, tree, path)
  found = tree.get(path) else return proof_only(kept_at(run.root, path) is none)
  chosen = found.chosen()
  spec kept = kept_at(run.root, path) else run.root
  proof choices_are_the_first_survivors(kept)
  proof_only(
    kept_at(run.root, path) is not none
      and identical(largest_tree(kept), some(found))
      and identical(largest_tree(chosen_node(kept)), some(chosen))
  )
}

// `value` gives what was reported by the source that's kept or chosen at a path, or else none.
pub fn value_is_what_was_reported(run: Run, path: [Text]) -> Text? {
  claim never panics except ["deep recursion"]
  claim if kept_at(run.root, path) is some(kept)
      and outcome_at(chosen_node(kept), []) is some(:success(value)) {
    result == value
  } else {
    result is none
  }

  // A source's path never gives a value that the source didn't report.
  claim if node_at(run.root, path) is some(node) and is_source(node) and result is some(value) {
    outcome_at(node, []) == :success(value)
  }

  tree = try run.answer_now("late").tree
  proof subtrees_are_the_kept_nodes(run.root, tree, path)
  proof choices_are_the_first_survivors(kept_at(run.root, path) else run.root)
  tree.value(path)
}

fn replay(start: Run, reports: [Report]) -> Run {
  claim if succeeds {
    can_become(start.root, result.root) and has_just(start, result, reports)
  }

  var run = copy start
  proof can_stay(start.root)
  for report in reports {
    spec before = run
    _ = run.report(report.path, report.outcome)
    proof changes_add_up(start.root, before.root, run.root)
  }

  run
}

// Whether a run has the outcomes that it started with, those in the reports, and no others.
spec fn has_just(start: Run, run: Run, reports: [Report]) -> Bool {
  (every report in reports { has_ended(run.root, report.path, report.outcome, none) })
    and every path: AnyPath {
      ends_alike(start.root, run.root, path.names)
        or any report in reports { report.path == path.names }
    }
}
