// Runs trees that are far wider and deeper than any page. A report that looked at all of its
// source's siblings would make this take minutes.
import bulkhead { Answer, Assembly, NodePath, Plan, Tree, fallback, group, quorum, source }

const width = 200_000
const depth = 1000

data WrongAnswer { plan: Text }

// Prints how long a run takes, or fails if it says that its answer is wrong.
fn timed<E>(name: Str, run: fn() -> Bool fails E) {
  started = Clock.monotonic()
  if not run() { fail WrongAnswer { plan: name } }
  Console.print("{name}: {(Clock.monotonic() - started).ms()} ms")
}

// Meets a deadline with nothing reported, and then reports each source as it becomes needed. Only
// the one that's named "good" succeeds.
fn run_reports(plan: Plan, failures: Int) -> Bool {
  var assembly = Assembly<Int, Text>.new(plan)
  if assembly.answer_now("late").failures.size != failures + 1 { return false }

  var waiting = assembly.sources(:needed)
  while not assembly.is_settled() {
    path = waiting.pop() else return false
    update =
      assembly.report(path, if path.last() == "good" { :success(1) } else { :failure("down") })
    waiting.append(update.needed)
  }

  answer = assembly.answer()
  answer.tree is not none and answer.failures.size == failures
}

// Each source succeeds with two optional follow-ups, of which the second fails.
fn run_follow_ups(count: Int) -> Bool {
  var assembly = Assembly<Int, Text>.new(group("root", List.filled_by(count, at => source("{at}"))))
  for path in assembly.sources(:needed) {
    update = assembly.report_with_follow_ups(path, 1, [
      source("good").optional(),
      source("bad").optional(),
    ])
    for next in update.needed {
      _ = assembly.report(next, if next.last() == "good" { :success(1) } else { :failure("down") })
    }
  }

  answer = assembly.answer()
  answer.tree.map(count_values) == 2 * count and answer.failures.size == count
}

// Each page of a feed names the next, until a deadline.
fn run_feed(pages: Int) -> Bool {
  var assembly = Assembly<Int, Text>.new(source("feed")), path = NodePath()
  for page in 0..pages {
    path = assembly.report_with_follow_ups(path, page, [source("next").optional()]).needed[0]
  }

  answer = assembly.answer_now("late")
  answer.tree.map(count_values) == pages and answer.failures.map(late => late.path) == [path]
}

// Gives up on each of these parts in turn, which between them have all the plan's sources.
fn run_giving_up(plan: Plan, parts: [NodePath], sources: Int) -> Bool {
  var assembly = Assembly<Int, Text>.new(plan), ended = 0
  for part in parts { ended += assembly.give_up(part, "slow").ended.size }
  ended == sources and assembly.answer().failures.size == sources
}

// Each source's task gives up on the same section, so all the calls but the first are refused.
fn run_refusals(parts: List<Plan>, sources: Int) -> Bool {
  var assembly = Assembly<Int, Text>.new(group("root", [group("sec", parts).optional()]))
  if assembly.give_up(["sec"], "slow").ended.size != sources { return false }
  for _ in 1..sources {
    _ = assembly.give_up(["sec"], "slow") catch refused {
      if refused.reason is :already_reported { continue }
      fail refused
    }

    return false
  }

  true
}

fn count_values(tree: Tree<Int>) -> Int {
  match tree.content {
    :value(_) => 1
    :with_follow_ups(_, parts) => 1 + parts.sum(count_values)
    :parts(parts) => parts.sum(count_values)
    :choice(chosen) => count_values(chosen)
  }
}

fn main() {
  sources = List.filled_by(width, at => source("bad {at}")) + [source("good")]
  wide_group = group("root", sources.map(plan => plan.optional()))
  wide_quorum = quorum("root", 1, sources)
  wide_fallback = fallback("root", sources)
  timed("wide group", () => run_reports(wide_group, width))
  timed("wide quorum", () => run_reports(wide_quorum, width))
  timed("wide fallback", () => run_reports(wide_fallback, width))

  var chain = source("good")
  for _ in 0..depth { chain = fallback("next", [source("bad"), chain]) }
  timed("deep fallbacks", () => run_reports(chain, depth))

  timed("wide follow-ups", () => run_follow_ups(50_000))
  timed("deep follow-ups", () => run_feed(depth))

  sections = List.filled_by(50_000, at => group("{at}", [source("a"), source("b")]).optional())
  each_section = List<NodePath>.filled_by(sections.size, at => ["{at}"])
  of_sections = group("root", sections)
  of_sources = group("root", sources[..100_000])
  timed("giving up on each section", () => run_giving_up(of_sections, each_section, 100_000))
  timed("giving up on a wide group", () => run_giving_up(of_sources, [[]], 100_000))
  timed("giving up on deep fallbacks", () => run_giving_up(chain, [[]], depth + 1))

  pairs = sections.map(section => section.required())
  timed("giving up again on a wide group", () => run_refusals(sources[..100_000], 100_000))
  timed("giving up again on many groups", () => run_refusals(pairs, 100_000))
}
