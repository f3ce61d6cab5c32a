// A test measures CPU time in steps, so these limits don't depend on the machine.
import bulkhead { fallback, source }
import tasks
import ./helpers { Page }

fn expect_within(budget: Duration, check: concurrent fn() -> Bool) {
  expect tasks.isolated(limits: tasks.Limits { cpu: :total(budget) }, () => check())
}

test "a long chain of fallbacks meets a deadline promptly" {
  var chain = source("last")
  for _ in 0..2000 { chain = fallback("next", [source("first"), chain]) }
  page = Page.new(chain)
  expect_within(2s, () => page.answer_now("late").failures.size == 2001)
}
