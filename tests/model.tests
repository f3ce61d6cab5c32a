// A slow model, written from SPEC.md and the tickets. It only judges runs in which every source has
// ended, and answers questions about other runs by trying each way that they could end.
import bulkhead { Content, Demand, NodePath, Plan, Status, Stop, Tree }

// A source that has follow-ups holds the plans that it's reported with, and has them as children.
pub type Kind = source | with_follow_ups(List<Plan>) | group | quorum(Int) | fallback

pub data Part { name: Text, path: NodePath, kind: Kind, is_required: Bool, children: List<Part> }

// Whether each source that has ended succeeded.
pub type Run = Map<NodePath, Bool>

pub fn Part.all(self) -> List<Part> { [self] + @children.flat_map(child => child.all()) }

pub fn Part.find(self, path: NodePath) -> read Part {
  child =
    @children.first_where(child => child.path == path.first_items(child.path.size)) else return self
  child.find(path)
}

pub fn Part.sources(self) -> List<NodePath> {
  @all().filter(part => part.kind is :source).map(part => part.path)
}

// What a run knows of a part. Until a source has succeeded, nothing tells of its follow-ups.
pub fn Part.so_far(self, run: Run) -> Part {
  if @kind is :with_follow_ups(_) and run.get(@path) != true {
    return Part { ..self, kind: :source, children: [] }
  }

  Part { ..self, children: @children.map(child => child.so_far(run)) }
}

pub fn Part.unfinished(self, run: Run) -> List<NodePath> {
  @so_far(run).sources().filter(path => not run.has(path))
}

pub fn Part.is_source(self) -> Bool { @kind is :source | :with_follow_ups(_) }

fn Part.has_enough(self, run: Run) -> Bool {
  match @kind {
    :source | :with_follow_ups(_) => run.get(@path) == true
    :group => true
    :quorum(minimum) => @children.count(child => child.survives(run)) >= minimum
    :fallback => @children.any(child => child.survives(run))
  }
}

fn Part.survives(self, run: Run) -> Bool {
  @has_enough(run) and @children.all(child => not child.is_required or child.survives(run))
}

// Whether this has sources, and would survive even if all of them failed.
pub fn Part.survives_an_outage(self) -> Bool {
  sources = @unfinished(Run())
  not sources.is_empty() and @survives(Map.of(sources, path => (path, false)))
}

// The alternatives that a plan is refused for, each after those that are inside it.
pub fn Part.refused_alternatives(self) -> List<NodePath> {
  var refused = List<NodePath>()
  for at, child in @children {
    refused.append(child.refused_alternatives())
    if @kind is :fallback and at < @children.size - 1 and child.survives_an_outage() {
      refused.push(child.path)
    }
  }

  refused
}

// Cousins share names, so a source's value and its error are made from its whole path.
pub fn value_of(path: NodePath) -> Text { "value of {path}" }
pub fn error_of(path: NodePath) -> Text { "error of {path}" }

expect value_of([]) != value_of([""]) and value_of(["a/a"]) != value_of(["a", "a"])

pub fn Part.tree(self, run: Run) -> Tree<Text>? {
  if not @survives(run) { return none }
  survivors = @children.filter_map(child => child.tree(run))
  content: Content<Text> = match @kind {
    :source => :value(value_of(@path))
    :with_follow_ups(_) => :with_follow_ups(value_of(@path), survivors)
    :group | :quorum(_) => :parts(survivors)
    :fallback => :choice(survivors[0])
  }

  Tree { name: @name, content }
}

// The parts that are in the tree.
pub fn Part.kept(self, run: Run) -> List<Part> {
  if not @survives(run) { return [] }
  if @kind is :fallback { return [self] + @choice(run).kept(run) }
  [self] + @children.flat_map(child => child.kept(run))
}

fn Part.choice(self, run: Run) -> Part { @children.filter(child => child.survives(run))[0] }

// The part that stands in for a surviving one, once every fallback has chosen.
pub fn Part.chosen(self, run: Run) -> Part {
  if @kind is :fallback { @choice(run).chosen(run) } else { self }
}

// Climbs from a failed source, or another part that's lost, to the first node that can do without
// it.
pub fn Part.stop(self, run: Run, failed: NodePath) -> Stop {
  line = @all().filter(part => part.path == failed.first_items(part.path.size))
  for depth in reverse 1..line.size {
    parent = line[depth - 1]
    child = line[depth]
    if child.is_required or not parent.has_enough(run) { continue }
    if parent.kind is :group | :with_follow_ups(_) {
      return Stop { path: child.path, absorbed_by: :optional }
    }

    return Stop {
      path: parent.path,
      absorbed_by: if parent.kind is :fallback { :fallback } else { :quorum },
    }
  }

  Stop { path: [], absorbed_by: :nothing }
}

// Every way that a run could end. In the first, all its unfinished sources succeed.
pub fn Part.endings(self, run: Run) -> List<Run> {
  var endings: List<Run> = [run]
  for path in @sources().filter(path => not run.has(path)) {
    endings = endings.flat_map(ending => [ended(ending, path, true), ended(ending, path, false)])
  }

  endings
}

fn ended(take run: Run, path: NodePath, succeeded: Bool) -> Run {
  run[path] = succeeded
  run
}

pub fn Part.status(self, endings: [Run]) -> Status {
  if endings.all(ending => @survives(ending)) { return :usable }
  if endings.any(ending => @survives(ending)) { :undecided } else { :lost }
}

// A source is pointless if its outcome changes the tree in no ending, and needed if it does so
// when nothing else fails.
pub fn Part.demand(self, endings: [Run], path: NodePath) -> Demand {
  match endings.find_where(run => @tree(ended(run, path, true)) != @tree(ended(run, path, false))) {
    none => :pointless
    some(0) => :needed
    some(_) => :standby
  }
}
