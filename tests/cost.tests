// A test measures CPU time in steps, so these limits don't depend on the machine.
import bulkhead {
  Demand, InvalidPlan, InvalidReport, NodePath, Outcome, Plan, Update, fallback, group, quorum,
  source,
}
import tasks
import ./helpers { Page }

fn expect_within(budget: Duration, check: concurrent fn() -> Bool) {
  expect tasks.isolated(limits: tasks.Limits { cpu: :total(budget) }, () => check())
}

test "a long chain of fallbacks meets a deadline promptly" {
  var chain = source("last")
  for _ in 0..2000 { chain = fallback("next", [source("first"), chain]) }
  page = Page.new(chain)
  expect_within(2s, () => page.answer_now("late").failures.size == 2001)
}

// A line of nested branches, each of which has the next as its only child. The last has the
// sources.
data Shape { depth: Int, width: Int }

const shapes: List<Shape> = [
  Shape { depth: 1, width: 5000 },
  Shape { depth: 1000, width: 5 },
  Shape { depth: 10_000, width: 2 },
]

type Rule = group | optional_group | quorum | fallback

fn Rule.branch(self, take children: List<Plan>) -> Plan {
  match self {
    :group => group("next", children)
    :optional_group => group("next", children.map(child => child.optional()))
    :quorum => quorum("next", 1, children)
    :fallback => fallback("next", children)
  }
}

fn Shape.around(self, rule: Rule, take children: List<Plan>) -> Plan {
  var plan = rule.branch(children)
  for _ in 1..@depth { plan = rule.branch([plan]) }
  plan
}

// A fixed amount of work for each name in each source's path.
fn Shape.budget(self) -> Duration { 4us * (@depth * @width) }

// Reports the same outcome for each source, whether or not it's needed.
fn ended(take page: Page, paths: [NodePath], outcome: Outcome<Text, Text>) -> Page {
  for path in paths { _ = page.report(path, outcome) }
  page
}

test "each call's work is in proportion to the plan's paths, whatever their length" {
  shape = each(shapes)
  rule = each(Rule.all)
  budget = shape.budget()
  plan = shape.around(rule, List.filled_by(shape.width, at => source("{at}")))
  expect_within(budget, () => not Page.new(plan).is_settled())

  page = Page.new(plan)
  paths = page.sources(:needed) + page.sources(:standby)
  expect paths.size == shape.width
  for demand in Demand.all {
    count = paths.count(path => page.demand(path) == demand)
    expect_within(budget, () => page.sources(demand).size == count)
  }

  expect_within(budget, () => paths.all(path => page.demand(path) is not none))
  expect_within(budget, () => paths.all(path => page.status(path) == :undecided))
  expect_within(budget, () => page.answer_now("late").failures.size == shape.width)
  expect_within(budget, () => ended(page, paths, :success("up")).answer().tree is not none)
  expect_within(
    budget,
    () => ended(page, paths, :failure("down")).answer().failures.size == shape.width,
  )
}

test "the work of refusing a plan is in proportion to its paths too" {
  shape = each(shapes)
  sources = List.filled_by(shape.width, at => source("{at}"))
  plan = shape.around(each(Rule.all), sources + [source("0")])
  expect_within(shape.budget(), () => {
    _ = Page.new(plan) catch e { return e.path.size == shape.depth }
    false
  })
}

test "nested first alternatives are judged without looking through each one again" {
  var chain = source("first")
  for _ in 0..10_000 { chain = fallback("next", [chain, source("backup")]) }
  expect_within(4us * 20_000, () => not Page.new(chain).is_settled())
}

test "follow-ups take time for their own paths, and not for the rest of the tree" {
  shape = each(shapes)
  page = Page.new(shape.around(each(Rule.all), List.filled_by(shape.width, at => source("{at}"))))
  paths = page.sources(:needed) + page.sources(:standby)
  follow_ups: List<Plan> = [source("a"), source("b").optional()]

  // Each source brings two more paths, which are a name longer than its own.
  expect_within(Shape { depth: shape.depth + 1, width: shape.width * 3 }.budget(), () => {
    var grown = copy page
    paths.all(path => named(grown.report_with_follow_ups(path, "ids", follow_ups)) == 2)
  })
}

fn named(update: Update) -> Int {
  update.needed.size + update.pointless.size + update.standby.size
}

// A page that a timed task can change in place, since copying it would take longer than the call.
shared port SharedPage = Page { give_up, report, report_with_follow_ups }

// A shared edit can't be stopped, so its limit is only noticed by work that comes after it.
fn expect_shared_edit_within(budget: Duration, check: concurrent fn() -> Bool) {
  expect_within(budget, () => check() and List.filled_by(100, at => "{at}").has("99"))
}

test "a backup that has finished isn't looked through when it's passed over" {
  backup = group("cached", List.filled_by(20_000, at => source("{at}")))
  page = Page.new(fallback("f", [source("live"), backup]))
  with SharedPage = ended(page, page.sources(:standby), :success("up")) {
    expect_shared_edit_within(200us, () => {
      named(SharedPage.report_with_follow_ups(["live"], "ids", [])) == 0
    })
  }
}

test "giving up takes time for the paths that it ends, all at once or one at a time" {
  shape = each(shapes)
  page = Page.new(shape.around(each(Rule.all), List.filled_by(shape.width, at => source("{at}"))))
  paths = page.sources(:needed) + page.sources(:standby)
  expect_within(shape.budget(), () => {
    var whole = copy page
    whole.give_up([], "slow").ended == paths
  })

  expect_within(shape.budget(), () => {
    var piecemeal = copy page
    paths.all(path => piecemeal.give_up(path, "slow").ended == [path])
  })
}

test "giving up on a section doesn't look through the rest of the page" {
  tips = fallback("tips", [group("live", [source("a"), source("b")]), source("cached")])
  with SharedPage = Page.new(group("page", List.filled_by(20_000, at => source("{at}")) + [tips])) {
    expect_shared_edit_within(200us, () => {
      named(SharedPage.give_up(["tips", "live"], "slow").update) == 1
    })
  }
}

// Says whether giving up was refused because the node had no unfinished source.
fn is_too_late(edit page: Page, path: [Text]) -> Bool {
  _ = page.give_up(path, "slow") catch refused { return refused.reason is :already_reported }
  false
}

test "each of 100,000 sources can give up on their section" {
  parts = if each(false, true) {
    List.filled_by(50_000, at => group("{at}", [source("a"), source("b")]))
  } else {
    List.filled_by(100_000, at => source("{at}"))
  }

  expect_within(1s, () => {
    var page = Page.new(group("page", [group("sec", parts).optional()]))
    ended = page.give_up(["sec"], "slow").ended
    ended.size == 100_000 and ended[1..].all(_ => is_too_late(edit page, ["sec"]))
  })
}

// The ways that a node comes to have no unfinished source.
type Finish = succeeded | failed | given_up | followed_up | has_no_source

fn Finish.page(self, shape: Shape, rule: Rule) -> Page {
  leaves = List.filled_by(shape.width, at => {
    if self is :has_no_source { group("{at}", []) } else { source("{at}") }
  })

  var page = Page.new(group("page", [shape.around(rule, leaves).optional(), source("title")]))
  for path in Demand.all.flat_map(demand => page.sources(demand)) {
    if path == ["title"] { continue }
    _ = match self {
      :succeeded | :has_no_source => page.report(path, :success("up"))
      :failed => page.report(path, :failure("down"))
      :given_up => page.give_up(path, "slow").update
      :followed_up => {
        _ = page.report_with_follow_ups(path, "ids", [source("a")])
        page.report(path + ["a"], :success("up"))
      }
    }
  }

  page
}

fn is_refused(call: fn() fails InvalidReport | InvalidPlan) -> Bool {
  call() catch InvalidReport(_) { return true }
  false
}

test "any call that's refused takes time for its path alone, however large the node is" {
  section: NodePath = ["next"]
  with SharedPage = each(Finish.all).page(each(shapes[..2]), each(Rule.all)) {
    for path in [section, section + ["next"], section + ["nowhere"]] {
      expect_shared_edit_within(Shape { depth: path.size, width: 300 }.budget(), () => {
        List.filled(100, path).all(again => {
          is_refused(() => { _ = SharedPage.give_up(again, "slow") })
            and is_refused(() => { _ = SharedPage.report(again, :failure("down")) })
            and is_refused(() => { _ = SharedPage.report_with_follow_ups(again, "ids", []) })
        })
      })
    }
  }
}
