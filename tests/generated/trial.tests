// Drives a run of a drawn plan, and keeps what the model needs in order to judge it.
import bulkhead { GivenUp, NodePath, Plan, Update }
import random
import ../helpers { Page }
import ./model { Outcomes, Part, has_succeeded, outcome_of, value_of }

// `whole` is the model's plan, which has every follow-up that could come.
pub data Trial { page: Page, whole: Part, outcomes: Outcomes }

pub fn Trial.new(plan: Plan, take whole: Part) -> Trial {
  Trial { page: Page.new(plan), whole, outcomes: Outcomes() }
}

// The plan as far as the run knows it, without the follow-ups that haven't come.
pub fn Trial.so_far(self) -> Part { @whole.so_far(@outcomes) }

pub fn Trial.unfinished(self) -> List<NodePath> { @whole.unfinished(@outcomes) }

// Reports a source, with any follow-ups that the model has for it.
pub fn Trial.report(edit self, path: NodePath, succeeded: Bool) -> Update {
  outcome = outcome_of(path, succeeded)
  @outcomes[path] = outcome
  if succeeded and @whole.find(path).kind is :with_follow_ups(plans) {
    return @page.report_with_follow_ups(path, value_of(path), plans)
  }

  @page.report(path, outcome)
}

// The model works out for itself which sources this ends.
pub fn Trial.give_up(edit self, path: NodePath) -> GivenUp {
  error = "gave up on {path}"
  for ended in @whole.find(path).unfinished(copy @outcomes) { @outcomes[ended] = :failure(error) }
  @page.give_up(path, error)
}

// Reports all of these outcomes in a random order, in which each follow-up comes after its source.
pub fn play(
  edit rng: random.Rng,
  plan: Plan,
  whole: Part,
  outcomes: Outcomes,
  skips_pointless: Bool = false,
) -> Page {
  var trial = Trial.new(plan, whole), waiting = trial.unfinished()
  while not waiting.is_empty() {
    path = waiting.remove(rng.below(waiting.size))
    if skips_pointless and trial.page.demand(path) == :pointless { continue }
    succeeded = has_succeeded(outcomes, path)
    _ = trial.report(path, succeeded)
    if succeeded {
      waiting.append(whole.find(path).children.flat_map(child => child.unfinished(Outcomes())))
    }
  }

  trial.page
}
