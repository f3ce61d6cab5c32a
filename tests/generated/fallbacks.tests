// Checks on random plans that an alternative with nothing in it hides no backup.
import bulkhead { InvalidPlan, fallback, quorum, source }
import random
import ../helpers { Page }
import ./drawing { draw, draw_outcomes }
import ./model { Outcomes }
import ./trial { play }

test "a plan is refused at the first alternative that the model refuses" (seed: u64) {
  var rng = random.new(seed)
  budget = 1 + rng.below(40)
  (plan, root) = draw(edit rng, [], budget, grows: false, any_alternative: true)
  refused = root.refused_alternatives().first()
  _ = Page.new(plan) catch e {
    expect e.path == refused and e.flaw == :infallible_alternative
    return
  }

  expect refused is none
}

test "a fallback keeps an alternative whose sources gave nothing only if it's the last" (
  seed: u64,
) {
  var rng = random.new(seed)
  budget = 1 + rng.below(12)
  (plan, whole) = draw(edit rng, [], budget, grows: each(false, true), any_alternative: true)
  outcomes = draw_outcomes(edit rng, whole, 2)
  page = play(edit rng, plan, whole, outcomes) catch InvalidPlan(_) { return }

  tree = page.answer().tree else return
  for part in whole.all().filter(part => part.kind is :fallback) {
    for alternative in part.children[..part.children.size - 1] {
      sources = alternative.unfinished(Outcomes())
      if tree.get(alternative.path) is none or sources.is_empty() { continue }
      expect sources.any(path => tree.value(path) is not none)
    }
  }
}

test "a quorum of 1 lets the backup in just when it has hits, and every one can fail" (seed: u64) {
  var rng = random.new(seed)
  drawn = List.filled_by(rng.below(4), at => {
    budget = 1 + rng.below(4)
    draw(edit rng, ["p{at}"], budget, grows: false)
  })

  hits = drawn.map(((plan, _)) => plan)
  var page = Page.new(fallback("tips", [source("live"), source("cached")]))
  _ = page.report(["cached"], :success("old"))
  _ = page.report_with_follow_ups(["live"], "ids", [quorum("hits", min(1, hits.size), hits)])

  // The deadline fails all that the hits are waiting for.
  all_can_fail =
    drawn.all(((_, hit)) => not hit.sources().is_empty() and not hit.survives_an_outage())
  expect page.answer_now("down").tree?.value([])
    == if all_can_fail and not hits.is_empty() { "old" } else { "ids" }
}
