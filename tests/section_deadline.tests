// Runs the README's section with its own deadline, on real tasks.
import bulkhead { Answer, Assembly, NodePath, Outcome, fallback, group, path_text, source }
import sim
import tasks
import ./helpers { blame, outline }

// Says how long /tips/live/b takes.
port Slow {
  delay() -> Duration
}

shared type SlowService { takes: Duration }

SlowService is Slow {
  fn delay(self) -> Duration { @takes }
}

fn fetch(path: NodePath) -> Outcome<Text, Text>? {
  delay = match path_text(path) {
    "/title" => 300ms
    "/tips/live/b" => Slow.delay()
    else => 20ms
  }

  if tasks.sleep(delay) is :woke { :success(path_text(path)) } else { none }
}

shared port Page = Assembly<Text, Text> { answer, demand, give_up, report }

// Gives each source a task.
fn run(paths: [NodePath]) {
  tasks.each_index(paths.size, at => {
    if fetch(paths[at]) is some(outcome) { _ = Page.report(paths[at], outcome) }
  })
}

fn run_tips() {
  _ = tasks.within(100ms, () => run([["tips", "live", "a"], ["tips", "live", "b"]]))
  _ = Page.give_up(["tips", "live"], "slow") catch refused {
    // This reason means that the live tips all ended in time.
    if refused.reason is not :already_reported { fail refused }
  }

  if Page.demand(["tips", "cached"]) == :needed { run([["tips", "cached"]]) }
}

fn assemble() -> Answer<Text, Text> {
  tips = fallback("tips", [group("live", [source("a"), source("b")]), source("cached")])
  with Page = Assembly<Text, Text>.new(group("page", [source("title"), tips])) {
    _ = tasks.all(() => run_tips(), () => run([["title"]]))
    Page.answer()
  }
}

test "slow tips give way to the cached ones while the rest of the page goes on"
    with Slow = SlowService { takes: 5s } {
  sim.set_max_delay(0ms)
  started = Clock.monotonic()
  answer = assemble()
  expect Clock.monotonic() - started < 310ms
  expect outline(answer.tree) == "page(title tips>cached)"
  expect blame(answer) == ["/tips/live/b: slow, reported, fallback at /tips"]
}

test "tips that are in time are kept" with Slow = SlowService { takes: 50ms } {
  sim.set_max_delay(0ms)
  answer = assemble()
  expect outline(answer.tree) == "page(title tips>live(a b))" and answer.failures.is_empty()
}

test "a source that ends as the deadline passes is either kept or given up"
    with Slow = SlowService { takes: 100ms } {
  sim.set_max_delay(15ms)
  answer = simulate(() => assemble())
  expect outline(answer.tree)
    == if answer.failures.is_empty() {
      "page(title tips>live(a b))"
    } else {
      "page(title tips>cached)"
    }
}
