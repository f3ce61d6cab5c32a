// Runs trees that are far wider and deeper than any page. A report that looked at all of its
// source's siblings would make this take minutes.
import bulkhead { Answer, Assembly, NodePath, Plan, fallback, group, quorum, source }

const width = 200_000
const depth = 1000

data WrongAnswer { plan: Text }

// Meets a deadline with nothing reported, and then reports each source as it becomes needed. Only
// the one that's named "good" succeeds.
fn run(name: Str, plan: Plan, failures: Int) {
  started = Clock.monotonic()
  var assembly = Assembly<Int, Text>.new(plan)
  if assembly.answer_now("late").failures.size != failures + 1 { fail WrongAnswer { plan: name } }

  var waiting = assembly.sources(:needed)
  while not assembly.is_settled() {
    path = waiting.pop() else fail WrongAnswer { plan: name }
    update =
      assembly.report(path, if path.last() == "good" { :success(1) } else { :failure("down") })
    waiting.append(update.needed)
  }

  answer = assembly.answer()
  if answer.tree is none or answer.failures.size != failures { fail WrongAnswer { plan: name } }
  Console.print("{name}: {(Clock.monotonic() - started).ms()} ms")
}

fn main() {
  sources = List.filled_by(width, at => source("bad {at}")) + [source("good")]
  run("wide group", group("root", sources.map(plan => plan.optional())), width)
  run("wide quorum", quorum("root", 1, sources), width)
  run("wide fallback", fallback("root", sources), width)

  var chain = source("good")
  for _ in 0..depth { chain = fallback("next", [source("bad"), chain]) }
  run("deep fallbacks", chain, depth)
}
