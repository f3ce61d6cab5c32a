// The shape of a result tree, and what each of its nodes needs in order to survive.
import ./meaning {
  always_survives, are_well_formed, has_source, have_distinct_names, is_well_formed, needs_child,
}
import ./path { NodePath, path_text }

pub type Rule = group | quorum(Int) | fallback
internal type Mark = unmarked | required | optional
internal type Shape = source | branch(Rule, List<Plan>)

pub type Plan { internal name: Text, internal shape: Shape, internal mark: Mark = :unmarked }

pub fn source(name: Str) -> Plan { Plan { name, shape: :source } }

pub fn branch(name: Str, rule: Rule, take children: List<Plan>) -> Plan {
  Plan { name, shape: :branch(rule, children) }
}

// Lets a group survive without this node. A quorum or a fallback still needs enough survivors.
pub fn Plan.optional(take self) -> Plan { Plan { ..self, mark: :optional } }

// Makes the parent fail without this node. Only a quorum's children need this mark.
pub fn Plan.required(take self) -> Plan { Plan { ..self, mark: :required } }

internal table is_required(parent: Rule, mark: Mark) -> Bool {
  _      | :required => true
  :group | :unmarked => true
  _      | _         => false
}

// How many children have to survive, whichever they are.
internal fn Rule.minimum(self) -> Int {
  match self {
    :group => 0
    :quorum(minimum) => minimum
    :fallback => 1
  }
}

pub table Flaw           | description: Str {
  duplicate_name         | "has the same name as a sibling"
  negative_quorum        | "needs a negative number of children"
  // Such a node would be missing from every answer, with no error to say why.
  too_few_children       | "needs more children than it has"
  required_alternative   | "is required, but a fallback may leave any alternative out"
  // If its sources failed, the answer would keep it empty, even where a backup had succeeded.
  infallible_alternative | "can't fail, so the alternatives after it would never be used"
}

pub data InvalidPlan { path: NodePath, flaw: Flaw }

InvalidPlan is Shown {
  fn text(self) -> Text { "{path_text(@path)} {@flaw.description}" }
}

// Fails with the first flaw in the plan.
pub fn validate(plan: Plan) fails InvalidPlan {
  claim succeeds == is_well_formed(plan)

  var path = NodePath()
  _ = inspect(plan, edit path) catch flaw { fail InvalidPlan { path, flaw } }
}

// Fails with the first flaw in the follow-ups of the source at a path, and with its whole path.
pub fn validate_follow_ups(source_path: [Text], follow_ups: [Plan]) fails InvalidPlan {
  claim succeeds == are_well_formed(follow_ups)

  // The source is about to become a group of its follow-ups, so they're checked as one. That group
  // needs no name, since a flaw's path starts below it.
  validate(branch("", :group, follow_ups)) catch invalid {
    fail InvalidPlan { ..invalid, path: source_path + invalid.path }
  }
}

// What a parent needs to know of a valid child. It's passed up so that no node is visited twice.
data Summary { has_source: Bool, can_fail: Bool }

// If there's a flaw, this fails with the first, and extends `path` to the node that has it.
fn inspect(plan: Plan, edit path: NodePath) -> Summary fails Flaw {
  claim succeeds == is_well_formed(plan)
  claim if succeeds {
    result.has_source == has_source(plan) and result.can_fail == not always_survives(plan)
  }

  :branch(rule, children) = plan.shape else return Summary { has_source: true, can_fail: true }
  if rule.minimum() < 0 { fail :negative_quorum }
  if rule.minimum() > children.size { fail :too_few_children }

  var names = Set<Text>(), found_source = false, required_can_fail = false, sure_survivors = 0
  for at, child in children {
    invariant every name in names {
      any earlier in 0..at { children[earlier].name == name }
    }

    // The earlier children have no flaw.
    invariant every earlier in children[..at] { names.has(earlier.name) }
    invariant have_distinct_names(children[..at])
    invariant every earlier in children[..at] {
      is_well_formed(earlier) and not (rule is :fallback and earlier.mark is :required)
    }

    invariant rule is not :fallback or every earlier in 0..min(at, children.size - 1) {
      not (has_source(children[earlier]) and always_survives(children[earlier]))
    }

    // What's known of the earlier children, if all of their sources were to fail.
    invariant sure_survivors == children[..at].count(earlier => always_survives(earlier))
    invariant required_can_fail == any earlier in children[..at] {
      needs_child(rule, earlier) and not always_survives(earlier)
    }

    invariant found_source == any earlier in children[..at] { has_source(earlier) }

    path.push(child.name)
    if names.has(child.name) { fail :duplicate_name }
    names.add(child.name)
    if rule is :fallback and child.mark is :required { fail :required_alternative }

    inner = inspect(child, edit path)
    has_backup = rule is :fallback and at < children.size - 1
    if has_backup and inner.has_source and not inner.can_fail { fail :infallible_alternative }
    _ = path.pop()

    if inner.has_source { found_source = true }
    if inner.can_fail and is_required(rule, child.mark) { required_can_fail = true }
    if not inner.can_fail { sure_survivors += 1 }
  }

  Summary {
    has_source: found_source,
    can_fail: required_can_fail or sure_survivors < rule.minimum(),
  }
}
