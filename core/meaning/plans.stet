// What a plan asks of its nodes, and which plans are accepted.
part of meaning

pub spec fn is_enough(rule: Rule, survivors: Int) -> Bool {
  match rule {
    :group => true
    :quorum(minimum) => survivors >= minimum
    :fallback => survivors >= 1
  }
}

pub spec fn needs_child(rule: Rule, child: Plan) -> Bool {
  match rule {
    :group => child.mark is not :optional
    :quorum(_) => child.mark is :required
    :fallback => false
  }
}

pub spec fn has_source(plan: Plan) -> Bool {
  :branch(_, children) = plan.shape else return true
  any child in children { has_source(child) }
}

// Whether a plan would survive even if all of its sources failed.
pub spec fn always_survives(plan: Plan) -> Bool {
  :branch(rule, children) = plan.shape else return false
  is_enough(rule, children.count(child => always_survives(child)))
    and every child in children { not needs_child(rule, child) or always_survives(child) }
}

pub spec fn have_distinct_names(siblings: [Plan]) -> Bool {
  every j in 0..siblings.size {
    every i in 0..j { siblings[i].name != siblings[j].name }
  }
}

// Whether a plan has no flaw.
pub spec fn is_well_formed(plan: Plan) -> Bool {
  :branch(rule, children) = plan.shape else return true
  if not is_enough(rule, children.size) { return false }
  if rule is :quorum(minimum) and minimum < 0 { return false }
  (every child in children {
    is_well_formed(child) and not (rule is :fallback and child.mark is :required)
  })
    and (rule is not :fallback or every at in 0..children.size - 1 {
      not (has_source(children[at]) and always_survives(children[at]))
    })
    and have_distinct_names(children)
}

// Whether some plans would have no flaw as a group's children.
pub spec fn are_well_formed(plans: [Plan]) -> Bool {
  (every plan in plans { is_well_formed(plan) }) and have_distinct_names(plans)
}

// All that a run keeps of a plan. A source has no rule, and its follow-ups aren't part of it.
pub spec data Layout { name: Text, is_required: Bool, rule: Rule?, children: List<Layout> }

pub spec fn planned_layout(plan: Plan, is_required: Bool) -> Layout {
  :branch(rule, plans) = plan.shape
    else return Layout { name: plan.name, is_required, rule: none, children: [] }

  children = plans.map(child => planned_layout(child, needs_child(rule, child)))
  Layout { name: plan.name, is_required, rule, children }
}
