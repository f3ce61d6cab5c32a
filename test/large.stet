// Runs trees that are far wider and deeper than any page. A report that looked at all of its
// source's siblings would make this take minutes.
import bulkhead { Answer, Assembly, NodePath, Plan, Tree, fallback, group, quorum, source }

const width = 200_000
const depth = 1000

data WrongAnswer { plan: Text }

// Meets a deadline with nothing reported, and then reports each source as it becomes needed. Only
// the one that's named "good" succeeds.
fn run(name: Str, plan: Plan, failures: Int) {
  started = Clock.monotonic()
  var assembly = Assembly<Int, Text>.new(plan)
  if assembly.answer_now("late").failures.size != failures + 1 { fail WrongAnswer { plan: name } }

  var waiting = assembly.sources(:needed)
  while not assembly.is_settled() {
    path = waiting.pop() else fail WrongAnswer { plan: name }
    update =
      assembly.report(path, if path.last() == "good" { :success(1) } else { :failure("down") })
    waiting.append(update.needed)
  }

  answer = assembly.answer()
  if answer.tree is none or answer.failures.size != failures { fail WrongAnswer { plan: name } }
  Console.print("{name}: {(Clock.monotonic() - started).ms()} ms")
}

// Each source succeeds with two optional follow-ups, of which the second fails.
fn run_follow_ups(count: Int) {
  started = Clock.monotonic()
  var assembly = Assembly<Int, Text>.new(group("root", List.filled_by(count, at => source("{at}"))))
  for path in assembly.sources(:needed) {
    update = assembly.report_with_follow_ups(path, 1, [
      source("good").optional(),
      source("bad").optional(),
    ])
    for next in update.needed {
      _ = assembly.report(next, if next.last() == "good" { :success(1) } else { :failure("down") })
    }
  }

  answer = assembly.answer()
  if answer.tree.map(count_values) != 2 * count or answer.failures.size != count {
    fail WrongAnswer { plan: "wide follow-ups" }
  }

  Console.print("wide follow-ups: {(Clock.monotonic() - started).ms()} ms")
}

// Each page of a feed names the next, until a deadline.
fn run_feed(pages: Int) {
  started = Clock.monotonic()
  var assembly = Assembly<Int, Text>.new(source("feed")), path = NodePath()
  for page in 0..pages {
    path = assembly.report_with_follow_ups(path, page, [source("next").optional()]).needed[0]
  }

  answer = assembly.answer_now("late")
  if answer.tree.map(count_values) != pages or answer.failures.map(late => late.path) != [path] {
    fail WrongAnswer { plan: "deep follow-ups" }
  }

  Console.print("deep follow-ups: {(Clock.monotonic() - started).ms()} ms")
}

// Gives up on each of these parts in turn, which between them have all the plan's sources.
fn run_giving_up(name: Str, plan: Plan, parts: [NodePath], sources: Int) {
  started = Clock.monotonic()
  var assembly = Assembly<Int, Text>.new(plan), ended = 0
  for part in parts { ended += assembly.give_up(part, "slow").ended.size }
  if ended != sources or assembly.answer().failures.size != sources {
    fail WrongAnswer { plan: name }
  }

  Console.print("{name}: {(Clock.monotonic() - started).ms()} ms")
}

// Each source's task gives up on the same section, so all the calls but the first are refused.
fn run_refusals(name: Str, parts: List<Plan>, sources: Int) {
  started = Clock.monotonic()
  var assembly = Assembly<Int, Text>.new(group("root", [group("sec", parts).optional()]))
  if assembly.give_up(["sec"], "slow").ended.size != sources { fail WrongAnswer { plan: name } }
  for _ in 1..sources {
    _ = assembly.give_up(["sec"], "slow") catch refused {
      if refused.reason is :already_reported { continue }
      fail refused
    }

    fail WrongAnswer { plan: name }
  }

  Console.print("{name}: {(Clock.monotonic() - started).ms()} ms")
}

fn count_values(tree: Tree<Int>) -> Int {
  match tree.content {
    :value(_) => 1
    :with_follow_ups(_, parts) => 1 + parts.sum(count_values)
    :parts(parts) => parts.sum(count_values)
    :choice(chosen) => count_values(chosen)
  }
}

fn main() {
  sources = List.filled_by(width, at => source("bad {at}")) + [source("good")]
  run("wide group", group("root", sources.map(plan => plan.optional())), width)
  run("wide quorum", quorum("root", 1, sources), width)
  run("wide fallback", fallback("root", sources), width)

  var chain = source("good")
  for _ in 0..depth { chain = fallback("next", [source("bad"), chain]) }
  run("deep fallbacks", chain, depth)

  run_follow_ups(50_000)
  run_feed(depth)

  sections = List.filled_by(50_000, at => group("{at}", [source("a"), source("b")]).optional())
  each_section = List<NodePath>.filled_by(sections.size, at => ["{at}"])
  run_giving_up("giving up on each section", group("root", sections), each_section, 100_000)
  run_giving_up("giving up on a wide group", group("root", sources[..100_000]), [[]], 100_000)
  run_giving_up("giving up on deep fallbacks", chain, [[]], depth + 1)

  pairs = sections.map(section => section.required())
  run_refusals("giving up again on a wide group", sources[..100_000], 100_000)
  run_refusals("giving up again on many groups", pairs, 100_000)
}
