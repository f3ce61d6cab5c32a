// The shape of a result tree, and what each of its nodes needs in order to survive.
import ./meaning { is_enough }
import ./path { NodePath, path_text }

pub type Rule = group | quorum(Int) | fallback
internal type Mark = unmarked | required | optional
internal type Shape = source | branch(Rule, List<Plan>)

pub type Plan { internal name: Text, internal shape: Shape, internal mark: Mark = :unmarked }

pub fn source(name: Str) -> Plan { Plan { name, shape: :source } }

pub fn branch(name: Str, rule: Rule, take children: List<Plan>) -> Plan {
  Plan { name, shape: :branch(rule, children) }
}

// Lets a group survive without this node. A quorum or a fallback still needs enough survivors.
pub fn Plan.optional(take self) -> Plan { Plan { ..self, mark: :optional } }

// Makes the parent fail without this node. Only a quorum's children need this mark.
pub fn Plan.required(take self) -> Plan { Plan { ..self, mark: :required } }

internal table is_required(parent: Rule, mark: Mark) -> Bool {
  _      | :required => true
  :group | :unmarked => true
  _      | _         => false
}

// How many children have to survive, whichever they are.
internal fn Rule.minimum(self) -> Int {
  match self {
    :group => 0
    :quorum(minimum) => minimum
    :fallback => 1
  }
}

pub table Flaw         | description: Str {
  duplicate_name       | "has the same name as a sibling"
  negative_quorum      | "needs a negative number of children"
  // Such a node would be missing from every answer, with no error to say why.
  too_few_children     | "needs more children than it has"
  required_alternative | "is required, but a fallback may leave any alternative out"
}

pub data InvalidPlan { path: NodePath, flaw: Flaw }

InvalidPlan is Shown {
  fn text(self) -> Text { "{path_text(@path)} {@flaw.description}" }
}

// Fails with the first flaw in the plan.
pub fn validate(plan: Plan) fails InvalidPlan {
  claim succeeds == is_well_formed(plan)

  var path = NodePath()
  if first_flaw(plan, edit path) is some(flaw) { fail InvalidPlan { path, flaw } }
}

// If there's a flaw, this also extends `path` to the node that has it.
fn first_flaw(plan: Plan, edit path: NodePath) -> Flaw? {
  claim (result is none) == is_well_formed(plan)

  :branch(rule, children) = plan.shape else return none
  if rule.minimum() < 0 { return :negative_quorum }
  if rule.minimum() > children.size { return :too_few_children }

  var names = Set<Text>()
  for at, child in children {
    invariant every name in names {
      any earlier in 0..at { children[earlier].name == name }
    }

    path.push(child.name)
    if names.has(child.name) { return :duplicate_name }
    names.add(child.name)
    if rule is :fallback and child.mark is :required { return :required_alternative }
    if first_flaw(child, edit path) is some(flaw) { return flaw }
    _ = path.pop()
  }

  none
}

// Whether a plan has no flaw.
pub spec fn is_well_formed(plan: Plan) -> Bool {
  :branch(rule, children) = plan.shape else return true
  if not is_enough(rule, children.size) { return false }
  if rule is :quorum(minimum) and minimum < 0 { return false }
  (every child in children {
    is_well_formed(child) and not (rule is :fallback and child.mark is :required)
  })
    and every j in 0..children.size {
      every i in 0..j { children[i].name != children[j].name }
    }
}
