import bulkhead { Flaw, InvalidPlan, InvalidReport, Refusal, group, quorum, source }
import ./helpers { Page, after, at, shop }

test "a group waits for its required children, and only for those" {
  expect after(shop(), "+reviews/stars +reviews/photos").status(["reviews"]) == :undecided
  expect after(shop(), "+reviews/stars +reviews/comments").status(["reviews"]) == :usable
}

test "a required child takes its parent with it, and an optional one doesn't" {
  page = after(shop(), "-reviews/stars")
  expect page.status(["reviews"]) == :lost and page.status([]) == :undecided
  expect after(shop(), "-product").status([]) == :lost
}

test "a quorum is decided as soon as it's reached or out of reach" {
  expect after(shop(), "+prices/a -prices/b").status(["prices"]) == :undecided
  expect after(shop(), "+prices/a +prices/c").status(["prices"]) == :usable
  expect after(shop(), "-prices/a -prices/c").status(["prices"]) == :lost
}

test "a quorum's required child counts toward it, and can't be outvoted" {
  plan = quorum("copies", 2, [source("leader").required(), source("a"), source("b")])
  expect after(plan, "+leader +a").status([]) == :usable
  expect after(plan, "+a +b").status([]) == :undecided
  expect after(plan, "+a +b -leader").status([]) == :lost
}

test "a fallback is lost only with its last alternative" {
  expect after(shop(), "+tips/default").status(["tips"]) == :usable
  expect after(shop(), "-tips/personal -tips/default").status(["tips"]) == :undecided
  expect after(shop(), "-tips/personal -tips/default -tips/popular").status(["tips"]) == :lost
}

test "a node that needs nothing is usable from the start" {
  plan = group("page", [group("empty", []), quorum("extras", 0, [source("a")])])
  expect after(plan, "").status([]) == :usable
}

test "a node that's marked twice keeps the later mark" {
  expect after(group("g", [source("a").required().optional()]), "-a").status([]) == :usable
  plan = quorum("q", 1, [source("a").optional().required(), source("b")])
  expect after(plan, "+b -a").status([]) == :lost
}

test "a report is refused unless it's the first for a source" {
  var page = after(shop(), "+product")
  expect page.report(["product"], :failure("")) fails InvalidReport {
    reason: :already_reported,
    ..,
  }

  expect page.report(["tips"], :failure("")) fails InvalidReport { reason: :not_a_source, .. }
  expect page.report([], :failure("")) fails InvalidReport { reason: :not_a_source, .. }

  unknown = at(each("shop", "tips/other", "product/name"))
  expect page.report(unknown, :failure("")) fails InvalidReport { reason: :unknown_path, .. }
  expect page.status(unknown) is none
  expect page.status(["product"]) == :usable and page.status([]) == :undecided
}

expect Page.new(quorum("q", 1, [])) fails InvalidPlan { flaw: :too_few_children, .. }
expect "{InvalidReport { path: ["tips"], reason: :not_a_source }}" == "/tips isn't a source"

test "a refusal gives its path and its reason" {
  flaws: List<Flaw> = [:duplicate_name, :negative_quorum, :required_alternative]
  expect flaws.map(flaw => "{InvalidPlan { path: ["a"], flaw }}") == [
    "/a has the same name as a sibling",
    "/a needs a negative number of children",
    "/a is required, but a fallback may leave any alternative out",
  ]

  reasons: List<Refusal> = [:unknown_path, :already_reported]
  expect reasons.map(reason => "{InvalidReport { path: ["a"], reason }}")
    == ["/a isn't in the plan", "/a already has an outcome"]
}
