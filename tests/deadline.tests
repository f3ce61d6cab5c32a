import bulkhead { Answer, Plan, fallback, group, path_text, quorum, source }
import ./helpers { after, at, blame, outline, shop }

const so_far = "+product -reviews/stars +tips/default +prices/a +prices/b"

test "at a deadline, work that mattered is listed, and pointless work isn't blamed" {
  answer = after(shop(), so_far).answer_now("late")
  expect outline(answer.tree) == "shop(product tips>default prices(a b))"
  expect blame(answer) == [
    "/reviews/stars: -reviews/stars, reported, optional at /reviews",
    "/tips/personal: late, late, fallback at /tips",
    "/tips/popular: late, standby, fallback at /tips",
    "/prices/c: late, late, quorum at /prices",
  ]
}

test "a fuller answer can follow an early one" {
  var page = after(shop(), so_far)
  _ = page.answer_now("late")
  for path in ["tips/personal", "prices/c"] { _ = page.report(at(path), :success("at last")) }
  expect outline(page.answer().tree) == "shop(product tips>personal prices(a b c))"
  expect page.answer_now("late") == page.answer()
}

test "a required source that's late leaves no tree" {
  answer = after(shop(), "+tips/personal +prices/a +prices/b").answer_now("late")
  expect answer.tree is none
  expect answer.failures[0].path == ["product"] and answer.failures[0].stop.absorbed_by == :nothing
}

test "a late source can exhaust a quorum, and carry an earlier failure higher" {
  plan = group("page", [quorum("prices", 1, [source("a"), source("b")]).optional()])
  var page = after(plan, "")
  expect page.report(at("prices/a"), :failure("down")).stop?.absorbed_by == :quorum
  expect page.answer_now("late").failures.map(failure => failure.stop.absorbed_by)
    == [:optional, :optional]
}

test "a plan that's a single source can be late" {
  answer = after(source("only"), "").answer_now("late")
  expect answer.tree is none and answer.failures.map(failure => failure.error) == ["late"]
}

fn tips() -> Plan {
  group("page", [fallback("tips", [source("personal"), source("popular")]).optional()])
}

test "a backup that was never called can be told from one that was too slow" {
  never_called = after(tips(), "").answer_now("too slow")
  expect blame(never_called)[1] == "/tips/popular: too slow, standby, optional at /tips"

  too_slow = after(tips(), "-tips/personal").answer_now("too slow")
  expect blame(too_slow)[1] == "/tips/popular: too slow, late, optional at /tips"
}

test "a backup is on standby until it's needed, and late after that" {
  var page = after(tips(), "")
  expect blame(page.answer_now("too slow")) == [
    "/tips/personal: too slow, late, optional at /tips",
    "/tips/popular: too slow, standby, optional at /tips",
  ]

  _ = page.report(at("tips/personal"), :failure("no history"))
  expect blame(page.answer_now("too slow")) == [
    "/tips/personal: no history, reported, optional at /tips",
    "/tips/popular: too slow, late, optional at /tips",
  ]
}

test "a failure is reported even if its error is the same as the deadline's" {
  var page = after(fallback("f", [source("a"), source("b"), source("c"), source("d")]), "+d")
  _ = page.report(["a"], :failure("too slow"))
  answer = page.answer_now("too slow")
  expect outline(answer.tree) == "f>d"
  expect blame(answer) == [
    "/a: too slow, reported, fallback at /",
    "/b: too slow, late, fallback at /",
    "/c: too slow, standby, fallback at /",
  ]
}

test "a source that fails while it's on standby is reported" {
  var page = after(fallback("f", [source("a"), source("b"), source("c")]), "-b")
  answer = page.answer_now("too slow")
  expect answer.tree is none
  expect blame(answer) == [
    "/a: too slow, late, nothing at /",
    "/b: -b, reported, nothing at /",
    "/c: too slow, standby, nothing at /",
  ]

  _ = page.report(["a"], :success("at last"))
  expect blame(page.answer()) == ["/b: -b, reported, fallback at /"]
}
