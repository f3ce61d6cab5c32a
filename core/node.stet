// A plan together with the outcomes that have been reported for it. Only this module changes one.
import ./lemmas/recording { changes_only, is_ending }
import ./meaning { are_fresh, are_well_formed, is_fresh, is_unfinished, is_well_formed, node_at }
import ./plan { Plan, Rule, is_required }

pub type Outcome<Value: Owned, Error: Owned> = success(Value) | failure(Error)

// Whether a node has what it needs, going by its own subtree alone. A node that's usable or lost
// stays so, whatever is reported later.
pub type Status = undecided | usable | lost

pub type Node<Value: Owned, Error: Owned> {
  pub readonly name: Text,
  pub readonly is_required: Bool,
  pub readonly body: Body<Value, Error>,
}

pub type Body<Value: Owned, Error: Owned> =
  | source(Outcome<Value, Error>?)
  | branch(Branch<Value, Error>)

// A group, a quorum or a fallback. A source that succeeds with follow-ups becomes a group of them.
pub type Branch<Value: Owned, Error: Owned> {
  pub readonly rule: Rule,
  // What the source returned, if that's what this branch was. The box keeps other nodes small.
  pub readonly own_value: Box<Value>?,
  pub readonly children: List<Node<Value, Error>>,
  pub readonly positions: Map<Text, Size>,
  pub readonly contenders: Contenders,
  tally: Tally,
}
  claim @rule.minimum() <= @children.size
  claim @own_value is none or @rule is :group
  claim @rule is not :fallback or every child in @children { not child.is_required }
  // The last three fields follow from the children, so they hold no trace of the reports' order.
  claim every name, at in @positions { at < @children.size and @children[at].name == name }
  claim every at, child in @children { @positions.get(child.name) == at }
  claim @positions.keys() == @children.map(child => child.name)
  claim @contenders.first
    == (@children.find_where(child => child.status() is not :lost) else @children.size)
  claim @contenders.last
    == (@children.find_where(child => child.status() is :usable) else @children.size)
  claim @contenders.is_first_settled
    == (@children.get(@contenders.first) is some(first) and first.is_settled())
  claim @tally.usable == @children.count(child => child.status() is :usable)
  claim @tally.lost == @children.count(child => child.status() is :lost)
  claim @tally.required_undecided
    == @children.count(child => child.is_required and child.status() is :undecided)
  claim @tally.required_lost
    == @children.count(child => child.is_required and child.status() is :lost)
  claim @tally.unsettled == @children.count(child => not child.is_settled())
  claim @tally.unfinished == @children.count(child => child.has_unfinished_source())

// The children that a fallback could still choose: from the first that isn't lost to the first
// that's usable. Where there's no such child, the position is one past the last.
pub data Contenders { first: Size = 0, last: Size, is_first_settled: Bool }

// Running counts of a branch's children, so that a report needn't look at its source's siblings.
data Tally {
  usable: Size = 0,
  lost: Size = 0,
  required_undecided: Size = 0,
  required_lost: Size = 0,
  unsettled: Size = 0,
  unfinished: Size = 0,
}

// What a Tally counts of one child.
data Standing { status: Status, is_required: Bool, is_settled: Bool, has_unfinished_source: Bool }

fn Node.standing(self) -> Standing {
  Standing {
    status: @status(),
    is_required: @is_required,
    is_settled: @is_settled(),
    has_unfinished_source: @has_unfinished_source(),
  }
}

fn Tally.add(edit self, child: Standing, amount: Int) {
  if not child.is_settled { @unsettled += amount }
  if child.has_unfinished_source { @unfinished += amount }
  match child.status {
    :undecided => if child.is_required { @required_undecided += amount }
    :usable => @usable += amount
    :lost => {
      @lost += amount
      if child.is_required { @required_lost += amount }
    }
  }
}

pub fn Node.new(plan: Plan, required: Bool) -> Node<Value, Error> {
  proved require is_well_formed(plan)
  claim is_fresh(result, plan) and result.name == plan.name and result.is_required == required

  body: Body<Value, Error> = match plan.shape {
    :source => :source(none)
    :branch(rule, plans) => :branch(Branch<Value, Error>.new(rule, none, new_children(rule, plans)))
  }

  Node { name: plan.name, is_required: required, body }
}

// The body of a source that has just succeeded with follow-ups.
pub fn with_follow_ups<Value: Owned, Error: Owned>(
  take value: Value,
  follow_ups: [Plan],
) -> Body<Value, Error> {
  proved require are_well_formed(follow_ups)
  claim is_ending(result, :success(old value), follow_ups)

  :branch(Branch<Value, Error>.new(:group, Box.of(value), new_children(:group, follow_ups)))
}

fn new_children<Value: Owned, Error: Owned>(rule: Rule, plans: [Plan]) -> List<Node<Value, Error>> {
  proved require every plan in plans { is_well_formed(plan) }
  proved require rule is not :fallback or every plan in plans { plan.mark is not :required }
  claim are_fresh(result, rule, plans)

  plans.map(plan => Node<Value, Error>.new(plan, is_required(rule, plan.mark)))
}

fn Branch.new(
  rule: Rule,
  take own_value: Box<Value>?,
  take children: List<Node<Value, Error>>,
) -> Branch<Value, Error> {
  proved require rule.minimum() <= children.size
  proved require own_value is none or rule is :group
  proved require rule is not :fallback or every child in children { not child.is_required }
  proved require every j in 0..children.size {
    every i in 0..j { children[i].name != children[j].name }
  }

  claim result.rule == rule and identical(result.children, old children)
  claim identical(result.own_value, old own_value)

  var positions = Map<Text, Size>(), tally = Tally {}
  for at, child in children {
    invariant positions.keys() == children[..at].map(earlier => earlier.name)

    positions[child.name] = at
    tally.add(child.standing(), 1)
  }

  first = children.find_where(child => child.status() is not :lost) else children.size
  last = children.find_where(child => child.status() is :usable) else children.size
  contenders = Contenders {
    first,
    last,
    is_first_settled: children.get(first)?.is_settled() == true,
  }

  Branch { rule, own_value, children, positions, contenders, tally }
}

pub fn Node.status(self) -> Status {
  match @body {
    :source(none) => :undecided
    :source(some(:success(_))) => :usable
    :source(some(:failure(_))) => :lost
    :branch(branch) => branch.status()
  }
}

pub fn Branch.status(self) -> Status {
  if @tally.required_lost > 0 or @falls_short() { return :lost }
  if @tally.required_undecided > 0 or @tally.usable < @rule.minimum() { return :undecided }
  :usable
}

// Whether too few children are left to meet the rule.
pub fn Branch.falls_short(self) -> Bool { @children.size - @tally.lost < @rule.minimum() }

// Whether no later report can change what survives of this node.
pub fn Node.is_settled(self) -> Bool {
  match @body {
    :source(outcome) => outcome is not none
    :branch(branch) if branch.status() is :lost => true
    :branch(branch) if branch.rule is :fallback => branch.contenders.is_first_settled
    :branch(branch) => branch.tally.unsettled == 0
  }
}

// Whether any source at or below this node has no outcome yet. Even a settled node may have one.
pub fn Node.has_unfinished_source(self) -> Bool {
  match @body {
    :source(outcome) => outcome is none
    :branch(branch) => branch.tally.unfinished > 0
  }
}

pub fn Node.find(self, path: [Text]) -> read Node<Value, Error>? {
  from self
  claim identical(result, node_at(self, path))

  [name, ..] = path else return self
  :branch(branch) = @body else return none
  branch.children[try branch.positions.get(name)].find(path[1..])
}

pub table Refusal  | description: Str {
  unknown_path     | "isn't in the plan"
  not_a_source     | "isn't a source"
  // Accepting a second outcome would let the order of the two decide the answer.
  already_reported | "already has an outcome"
}

// What a call ends: one source, as a report does, or all that's left of a node, as giving up does.
pub type Target = source | whole_node

// Says why a call can't end this node, or returns none if it can.
pub fn Node.refusal(self, target: Target) -> Refusal? {
  if target is :source and @body is :branch(branch) {
    // A source that has follow-ups has had its outcome, even if they haven't had theirs.
    return if branch.own_value is none { :not_a_source } else { :already_reported }
  }

  if @has_unfinished_source() { none } else { :already_reported }
}

// Gives the unfinished source at a path the body that it ended with.
pub inline fn Node.end_source(edit self, path: [Text], take new_body: Body<Value, Error>) {
  if not @record(path, new_body) { panic("an unfinished source takes a report") }
}

// If there's no unfinished source at the path, this changes nothing and returns false.
fn Node.record(edit self, path: [Text], take new_body: Body<Value, Error>) -> Bool {
  decreases (path.size, 1)
  claim result == is_unfinished(old self, path)
  claim if result {
    changes_only(old self, self, path, old new_body)
  } else {
    identical(self, old self)
  }

  claim (old self).status() is :undecided or @status() == (old self).status()

  if edit @body is :branch(branch) { return branch.record(path, new_body) }
  if not path.is_empty() or @body is not :source(none) { return false }
  @body = new_body
  true
}

fn Branch.record(edit self, path: [Text], take new_body: Body<Value, Error>) -> Bool {
  decreases (path.size, 0)
  claim if not result { identical(self, old self) }
  claim (old self).status() is :undecided or @status() == (old self).status()
  claim @rule == old @rule
    and identical(@own_value, old @own_value)
    and identical(@positions, old @positions)
    and @children.size == old @children.size
  claim if path.first() is some(next) and @positions.get(next) is some(place) {
    was = (old @children)[place]
    now = @children[place]
    identical(@children, (old @children).with_item_at(place, now))
      and result == is_unfinished(was, path[1..])
      and (not result or changes_only(was, now, path[1..], old new_body))
  } else {
    not result
  }

  [name, ..] = path else return false
  at = @positions.get(name) else return false
  edit child = @children[at]
  before = child.standing()
  if not child.record(path[1..], new_body) { return false }
  @tally.add(before, -1)
  @tally.add(child.standing(), 1)

  if child.status() is :usable { @contenders.last = min(@contenders.last, at) }
  while @children.get(@contenders.first) is some(first) and first.status() is :lost {
    @contenders.first += 1
  }

  @contenders.is_first_settled = @children.get(@contenders.first)?.is_settled() == true
  true
}
