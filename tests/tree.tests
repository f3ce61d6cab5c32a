import bulkhead {
  Assembly, InvalidPlan, NotSettled, Tree, fallback, group, path_text, quorum, source,
}
import ./helpers { Page, after, at, blame, outline, shop }

const bad_day = "+product +reviews/stars -reviews/comments -tips/personal +tips/popular "
  + "+prices/c -prices/b +prices/a"

test "the tree keeps whatever no failure reached, in the plan's order" {
  expect outline(after(shop(), bad_day).answer().tree) == "shop(product tips>popular prices(a c))"
}

test "there's no answer while it could still change" {
  page = after(group("page", [source("title"), source("ad").optional()]), "+title")
  expect page.status([]) == :usable
  expect page.answer() fails NotSettled {}
  expect "{NotSettled {}}" == "some work that could change the answer is unfinished"
}

test "a failure that reaches the root leaves no tree" {
  expect after(shop(), "+prices/a -product").answer().tree is none
  expect after(source("only"), "-").answer().tree is none
}

test "a fallback prefers the earlier alternative to the earlier arrival" {
  plan = fallback("f", [source("live"), source("cached")])
  expect outline(after(plan, each("+cached +live", "+live +cached")).answer().tree) == "f>live"
}

test "a plan is refused if an empty section could hide its backup" {
  live = group("live", [source("a").optional(), source("b").optional()])
  plan = group("page", [fallback("tips", [live, source("cached")])])
  expect Page.new(plan) fails InvalidPlan { path: ["tips", "live"], .. }
}

test "a quorum of 1 gives way to its backup when all of its sources fail" {
  live = quorum("live", 1, [source("a"), source("b")])
  plan = group("page", [fallback("tips", [live, source("cached")])])
  tree = try after(plan, "-tips/live/a -tips/live/b +tips/cached").answer().tree
  expect tree.value(["tips"]) == "+tips/cached"
}

test "the last alternative may be kept with nothing in it" {
  plan = fallback("f", [source("cached"), group("live", [source("a").optional()])])
  expect outline(after(plan, "-cached -live/a").answer().tree) == "f>live()"
}

test "an alternative with no source is an answer at once" {
  page = after(fallback("f", [group("items", []), source("cached")]), "")
  expect page.is_settled() and outline(page.answer().tree) == "f>items()"
  expect page.demand(["cached"]) == :pointless
}

test "a quorum keeps more children than it needs" {
  plan = quorum("q", 1, [source("a"), source("b")])
  expect outline(after(plan, "+b +a").answer().tree) == "q(a b)"
}

test "a group survives the loss of all its optional children" {
  expect outline(after(group("g", [source("a").optional()]), "-a").answer().tree) == "g()"
}

test "values are found by path, and a fallback gives the one that it chose" {
  tree = try after(shop(), bad_day).answer().tree
  expect tree.value(["prices", "c"]) == "+prices/c"
  expect tree.value(["tips"]) == "+tips/popular"
    and tree.value(["tips", "popular"]) == "+tips/popular"
  expect tree.value(["prices"]) is none
  expect tree.get(at(each("reviews/stars", "tips/default", "product/name", "other"))) is none
}

test "chosen looks through nested fallbacks" {
  plan = fallback("outer", [fallback("inner", [group("live", [source("name")])])])
  tree = try after(plan, "+inner/live/name").answer().tree
  expect tree.chosen().value(["name"]) == "+inner/live/name"
}

test "a source with follow-ups gives its own value, and longer paths lead into them" {
  hit = Tree<Text> { name: "hit", content: :value("boots") }
  live = Tree<Text> { name: "live", content: :with_follow_ups("ids", [hit]) }
  tree = Tree<Text> { name: "f", content: :choice(live) }
  expect tree.value([]) == "ids" and tree.value(["live"]) == "ids"
  expect tree.chosen() == live and tree.get(["live", "hit"]) == hit
  expect tree.value(["live", "hit"]) == "boots"
  expect tree.get(at(each("hit", "live/other", "live/hit/hit"))) is none
}

test "two paths that have the same text are different sources" {
  var page = Page.new(group("page", [source("a/b"), group("a", [source("b")])]))
  _ = page.report(["a/b"], :success("one"))
  expect page.demand(["a", "b"]) == :needed
  _ = page.report(["a", "b"], :success("two"))

  expect path_text(["a/b"]) == "/a/b" and path_text(["a", "b"]) == "/a/b"
  tree = try page.answer().tree
  expect tree.value(["a/b"]) == "one" and tree.value(["a", "b"]) == "two"
}

test "two spellings of a letter are different names" {
  (first, second) = each(("\u{e9}", "e\u{301}"), ("e\u{301}", "\u{e9}"))
  var page = Page.new(group("page", [source("\u{e9}"), source("e\u{301}")]))
  _ = page.report([first], :success("one"))
  expect page.sources(:needed) == [[second]]
}

test "a copy of a run goes its own way" {
  var original = after(fallback("f", [source("live"), source("cached")]), "+cached")
  var other = copy original
  _ = original.report(["live"], :success("new"))
  answer = original.answer()
  expect outline(answer.tree) == "f>live" and answer.failures.is_empty()

  expect other.demand(["live"]) == :needed
  expect other.answer() fails NotSettled {}
  _ = other.report(["live"], :failure("down"))
  expect outline(other.answer().tree) == "f>cached"
  expect blame(other.answer()) == ["/live: down, reported, fallback at /"]
  expect original.answer() == answer
}

unique type Ticket { seat: Int }

test "a value or an error that can't be copied reaches the answer in a Frozen" {
  plan = group("booking", [source("out"), source("back").optional()])
  var booking = Assembly<Frozen<Ticket>, Frozen<Ticket>>.new(plan)
  _ = booking.report(["out"], :success(Frozen.of(Ticket { seat: 7 })))
  _ = booking.give_up(["back"], Frozen.of(Ticket { seat: 8 }))
  answer = booking.answer()
  expect answer.tree?.value(["out"])?.seat == 7 and answer.failures[0].error.seat == 8
}
