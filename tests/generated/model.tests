// A slow model, written from SPEC.md and the tickets. It only judges runs in which every source has
// ended, and answers questions about other runs by trying each way that they could end.
import bulkhead { Answer, Content, Demand, Failure, NodePath, Outcome, Plan, Status, Stop, Tree }

// A source that has follow-ups holds the plans that it's reported with, and has them as children.
pub type Kind = source | with_follow_ups(List<Plan>) | group | quorum(Int) | fallback

pub data Part { name: Text, path: NodePath, kind: Kind, is_required: Bool, children: List<Part> }

// How each source ended, whether it was reported or given up on. An unfinished one isn't here.
pub type Outcomes = Map<NodePath, Outcome<Text, Text>>

pub fn has_succeeded(outcomes: Outcomes, path: NodePath) -> Bool {
  outcomes.get(path) is some(:success(_))
}

pub fn Part.all(self) -> List<Part> { [self] + @children.flat_map(child => child.all()) }

pub fn Part.find(self, path: NodePath) -> read Part {
  child =
    @children.first_where(child => child.path == path.first_items(child.path.size)) else return self
  child.find(path)
}

pub fn Part.sources(self) -> List<NodePath> {
  @all().filter(part => part.kind is :source).map(part => part.path)
}

// What a run knows of a part. Until a source has succeeded, nothing tells of its follow-ups.
pub fn Part.so_far(self, outcomes: Outcomes) -> Part {
  if @kind is :with_follow_ups(_) and not has_succeeded(outcomes, @path) {
    return Part { ..self, kind: :source, children: [] }
  }

  Part { ..self, children: @children.map(child => child.so_far(outcomes)) }
}

pub fn Part.unfinished(self, outcomes: Outcomes) -> List<NodePath> {
  @so_far(outcomes).sources().filter(path => not outcomes.has(path))
}

pub fn Part.is_source(self) -> Bool { @kind is :source | :with_follow_ups(_) }

fn Part.has_enough(self, outcomes: Outcomes) -> Bool {
  match @kind {
    :source | :with_follow_ups(_) => has_succeeded(outcomes, @path)
    :group => true
    :quorum(minimum) => @children.count(child => child.survives(outcomes)) >= minimum
    :fallback => @children.any(child => child.survives(outcomes))
  }
}

fn Part.survives(self, outcomes: Outcomes) -> Bool {
  @has_enough(outcomes)
    and @children.all(child => not child.is_required or child.survives(outcomes))
}

// Whether this has sources, and would survive even if all of them failed.
pub fn Part.survives_an_outage(self) -> Bool {
  sources = @unfinished(Outcomes())
  not sources.is_empty() and @survives(Map.of(sources, path => (path, outcome_of(path, false))))
}

// The alternatives that a plan is refused for, each after those that are inside it.
pub fn Part.refused_alternatives(self) -> List<NodePath> {
  var refused = List<NodePath>()
  for at, child in @children {
    refused.append(child.refused_alternatives())
    if @kind is :fallback and at < @children.size - 1 and child.survives_an_outage() {
      refused.push(child.path)
    }
  }

  refused
}

// Cousins share names, so a source's value and its error are made from its whole path.
pub fn value_of(path: NodePath) -> Text { "value of {path}" }

pub fn outcome_of(path: NodePath, succeeded: Bool) -> Outcome<Text, Text> {
  if succeeded { :success(value_of(path)) } else { :failure("error of {path}") }
}

expect value_of([]) != value_of([""]) and value_of(["a/a"]) != value_of(["a", "a"])

pub fn Part.tree(self, outcomes: Outcomes) -> Tree<Text>? {
  if not @survives(outcomes) { return none }
  survivors = @children.filter_map(child => child.tree(outcomes))
  content: Content<Text> = match @kind {
    :source => :value(value_of(@path))
    :with_follow_ups(_) => :with_follow_ups(value_of(@path), survivors)
    :group | :quorum(_) => :parts(survivors)
    :fallback => :choice(survivors[0])
  }

  Tree { name: @name, content }
}

// The parts that are in the tree.
pub fn Part.kept(self, outcomes: Outcomes) -> List<Part> {
  if not @survives(outcomes) { return [] }
  if @kind is :fallback { return [self] + @choice(outcomes).kept(outcomes) }
  [self] + @children.flat_map(child => child.kept(outcomes))
}

fn Part.choice(self, outcomes: Outcomes) -> Part {
  @children.filter(child => child.survives(outcomes))[0]
}

// The part that stands in for a surviving one, once every fallback has chosen.
pub fn Part.chosen(self, outcomes: Outcomes) -> Part {
  if @kind is :fallback { @choice(outcomes).chosen(outcomes) } else { self }
}

// Climbs from a failed source, or another part that's lost, to the first node that can do without
// it.
pub fn Part.stop(self, outcomes: Outcomes, failed: NodePath) -> Stop {
  line = @all().filter(part => part.path == failed.first_items(part.path.size))
  for depth in reverse 1..line.size {
    parent = line[depth - 1]
    child = line[depth]
    if child.is_required or not parent.has_enough(outcomes) { continue }
    if parent.kind is :group | :with_follow_ups(_) {
      return Stop { path: child.path, absorbed_by: :optional }
    }

    return Stop {
      path: parent.path,
      absorbed_by: if parent.kind is :fallback { :fallback } else { :quorum },
    }
  }

  Stop { path: [], absorbed_by: :nothing }
}

// Every way that a run could end. In the first, all its unfinished sources succeed.
pub fn Part.endings(self, outcomes: Outcomes) -> List<Outcomes> {
  var endings: List<Outcomes> = [outcomes]
  for path in @sources().filter(path => not outcomes.has(path)) {
    endings = endings.flat_map(ending => [ended(ending, path, true), ended(ending, path, false)])
  }

  endings
}

fn ended(take outcomes: Outcomes, path: NodePath, succeeded: Bool) -> Outcomes {
  outcomes[path] = outcome_of(path, succeeded)
  outcomes
}

pub fn Part.status(self, endings: [Outcomes]) -> Status {
  if endings.all(ending => @survives(ending)) { return :usable }
  if endings.any(ending => @survives(ending)) { :undecided } else { :lost }
}

// A source is pointless if its outcome changes the tree in no ending, and needed if it does so
// when nothing else fails.
fn Part.demand(self, endings: [Outcomes], path: NodePath) -> Demand {
  decisive = endings.find_where(
    ending => @tree(ended(ending, path, true)) != @tree(ended(ending, path, false))
  )
  match decisive {
    none => :pointless
    some(0) => :needed
    some(_) => :standby
  }
}

// The demand of each unfinished source, in the plan's order.
pub type Demands = Map<NodePath, Demand>

pub fn Part.demands(self, outcomes: Outcomes) -> Demands {
  endings = @endings(outcomes)
  Map.of(@unfinished(outcomes), path => (path, @demand(endings, path)))
}

pub fn having(demands: Demands, wanted: Demand) -> List<NodePath> {
  demands.keys().filter(path => demands.get(path) == wanted)
}

// The answer once each source that's needed or on standby has failed with "late".
pub fn Part.answer_at_deadline(self, outcomes: Outcomes, demands: Demands) -> Answer<Text, Text> {
  needed = having(demands, :needed)
  var cut_short = copy outcomes
  for path in needed + having(demands, :standby) { cut_short[path] = :failure("late") }
  ending = @endings(cut_short)[0]
  failures = @sources().filter_map(path => {
    :failure(error) = ending[path] else return none
    some(Failure<Text> {
      path,
      error,
      kind: if outcomes.has(path) {
        :reported
      } else if needed.has(path) {
        :late
      } else {
        :standby
      },
      stop: @stop(ending, path),
    })
  })

  Answer { tree: @tree(ending), failures }
}
