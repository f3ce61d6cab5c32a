// A new node has the layout of its plan, and a node's layout tells which plan it came from.
import ../meaning {
  follow_ups_at, is_fresh, is_source, layout_of, needs_child, outcome_at, planned_layout, survives,
}
import ../node { Node }
import ../plan { Plan }

pub proof fn a_fresh_node_has_its_layout<Value: Owned, Error: Owned>(
  node: Node<Value, Error>,
  plan: Plan,
) {
  require is_fresh(node, plan)
  claim layout_of(node) == planned_layout(plan, node.is_required)
  claim survives(node, true)

  if node.body is :branch(branch) and plan.shape is :branch(rule, plans) {
    prove every at, child in branch.children {
      layout_of(child) == planned_layout(plans[at], needs_child(rule, plans[at]))
        and survives(child, true)
    } by {
      a_fresh_node_has_its_layout(child, plans[at])
    }
  }
}

pub proof fn a_fresh_node_has_no_reports<Value: Owned, Error: Owned>(
  node: Node<Value, Error>,
  plan: Plan,
  path: [Text],
) {
  require is_fresh(node, plan)
  claim outcome_at(node, path) is none and follow_ups_at(node, path) is none

  if node.body is :branch(branch)
      and plan.shape is :branch(_, plans)
      and path.size > 0
      and branch.positions.get(path[0]) is some(at) {
    a_fresh_node_has_no_reports(branch.children[at], plans[at], path[1..])
  }
}

// Whether a node is what this plan has become. A source with follow-ups also has a group of them as
// its plan.
pub spec fn has_plan<Value: Owned, Error: Owned>(node: Node<Value, Error>, plan: Plan) -> Bool {
  :branch(rule, plans) = plan.shape else return is_source(node)
  node.body is :branch(branch)
    and branch.rule == rule
    and branch.children.size == plans.size
    and every at, child in branch.children {
      layout_of(child) == planned_layout(plans[at], needs_child(rule, plans[at]))
    }
}

pub proof fn a_layout_gives_the_plan<Value: Owned, Error: Owned>(
  node: Node<Value, Error>,
  plan: Plan,
  is_required: Bool,
) {
  require layout_of(node) == planned_layout(plan, is_required)
  claim has_plan(node, plan) and node.name == plan.name and node.is_required == is_required
}
