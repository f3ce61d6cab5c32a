import bulkhead {
  Answer, Assembly, InvalidPlan, InvalidReport, Plan, Refusal, Stop, Tree, Update, fallback, group,
  path_text, quorum, source,
}
import ./helpers { Page, after, at, blame, outline, paths }

fn live_or_cached(reports: Str = "") -> Page {
  after(fallback("root", [source("live"), source("cached")]), reports)
}

fn hit(name: Str) -> Plan { group(name, [source("name"), source("price")]).optional() }

test "a search keeps its value and the hits that survive" {
  var page = Page.new(group("page", [source("title"), source("search")]))
  expect page.report_with_follow_ups(["search"], "2 hits", [hit("p1"), hit("p2")]) == Update {
    stop: none,
    needed: paths("search/p1/name search/p1/price search/p2/name search/p2/price"),
    pointless: [],
    standby: [],
  }

  expect page.report(at("search/p1/name"), :failure("down")) == Update {
    stop: Stop { path: at("search/p1"), absorbed_by: :optional },
    needed: [],
    pointless: paths("search/p1/price"),
    standby: [],
  }

  for path in paths("title search/p2/name search/p2/price") {
    _ = page.report(path, :success("up"))
  }

  answer = page.answer()
  expect outline(answer.tree) == "page(title search+(p2(name price)))"
  expect answer.tree?.value(["search"]) == "2 hits"
  expect blame(answer) == ["/search/p1/name: down, reported, optional at /search/p1"]
}

test "a source is lost with a follow-up that it needs, and its value goes with it" {
  var page = live_or_cached()
  expect page.report_with_follow_ups(["live"], "ids", [source("a")])
    == Update { stop: none, needed: paths("live/a"), pointless: [] }
  expect page.status(["live"]) == :undecided and page.demand(["live"]) is none
  expect page.demand(at("live/a")) == :needed and page.demand(["cached"]) == :standby

  expect page.report(at("live/a"), :failure("down")) == Update {
    stop: Stop { path: [], absorbed_by: :fallback },
    needed: paths("cached"),
    pointless: [],
  }

  _ = page.report(["cached"], :success("old"))
  answer = page.answer()
  expect outline(answer.tree) == "root>cached" and answer.tree?.value(["live"]) is none
  expect blame(answer) == ["/live/a: down, reported, fallback at /"]
}

test "an alternative whose follow-ups are all optional is kept even if they all fail" {
  var page = live_or_cached()
  expect page.report_with_follow_ups(["live"], "ids", [source("a").optional()])
    == Update { stop: none, needed: paths("live/a"), pointless: paths("cached") }
  expect page.status(["live"]) == :usable and not page.is_settled()
  expect page.report(at("live/a"), :failure("down")).stop
    == Stop { path: at("live/a"), absorbed_by: :optional }

  tree = try page.answer().tree
  expect tree.chosen() == Tree<Text> { name: "live", content: :with_follow_ups("ids", []) }
  expect tree.value([]) == "ids"

  var no_hits = live_or_cached()
  _ = no_hits.report_with_follow_ups(["live"], "ids", [])
  expect no_hits.answer() == Answer<Text, Text> { tree, failures: [] }
}

test "a quorum of 1 among the follow-ups gives way when all of its sources fail" {
  var page = live_or_cached()
  _ = page.report_with_follow_ups(["live"], "ids", [quorum("hits", 1, [source("a"), source("b")])])
  expect page.report(at("live/hits/a"), :failure("down")).stop
    == Stop { path: at("live/hits"), absorbed_by: :quorum }
  expect page.report(at("live/hits/b"), :failure("down")).needed == paths("cached")
  _ = page.report(["cached"], :success("old"))
  expect blame(page.answer()) == [
    "/live/hits/a: down, reported, fallback at /",
    "/live/hits/b: down, reported, fallback at /",
  ]
}

// The answer when the backup has arrived, and the name and the price of every live hit fail.
fn after_an_outage(parts: List<Plan>) -> Text {
  var page = live_or_cached("+cached")
  hits = [group("p1", parts), group("p2", parts)]
  update = page.report_with_follow_ups(["live"], "ids", [quorum("hits", 1, hits)])
  for path in update.needed { _ = page.report(path, :failure("down")) }
  outline(page.answer().tree)
}

test "a quorum of 1 lets the backup in if its hits have a required part, and not otherwise" {
  price = source("price").optional()
  expect after_an_outage([source("name"), price]) == "root>cached"
  expect after_an_outage([source("name").optional(), price]) == "root>live+(hits(p1() p2()))"
}

test "the follow-ups of a backup that was started early are on standby with it" {
  var page = live_or_cached()
  expect page.report_with_follow_ups(["cached"], "ids", [source("x")])
    == Update { stop: none, needed: [], pointless: [], standby: paths("cached/x") }

  answer = page.answer_now("too slow")
  expect answer.tree is none
  expect blame(answer)
    == ["/live: too slow, late, nothing at /", "/cached/x: too slow, standby, nothing at /"]
  expect page.report(["live"], :failure("down")).needed == paths("cached/x")
}

test "the follow-ups of pointless work are pointless, and leave a settled tree as it is" {
  var page = live_or_cached("+live")
  answer = page.answer()
  expect page.report_with_follow_ups(["cached"], "ids", [source("x")])
    == Update { stop: none, needed: [], pointless: paths("cached/x") }
  expect page.answer() == answer
}

test "a flaw in the follow-ups is refused with its whole path, and the source can be reported again" {
  var page = live_or_cached()
  expect page.report(at("live/a"), :success("")) fails InvalidReport { reason: :unknown_path, .. }
  expect page.report_with_follow_ups(["live"], "ids", [
    source("a"),
    source("a"),
  ]) fails InvalidPlan { path: ["live", "a"], flaw: :duplicate_name }

  infallible = fallback("pic", [group("big", [source("a").optional()]), source("small")])
  expect page.report_with_follow_ups(["live"], "ids", [infallible]) fails InvalidPlan {
    path: ["live", "pic", "big"],
    flaw: :infallible_alternative,
  }

  expect page.sources(:needed) == paths("live")
  expect page.report_with_follow_ups(["live"], "ids", [
    fallback("pic", [source("big"), source("small")]),
  ])
    == Update {
      stop: none,
      needed: paths("live/pic/big"),
      pointless: [],
      standby: paths("live/pic/small"),
    }

  expect page.report(["live"], each(:success(""), :failure(""))) fails InvalidReport {
    path: ["live"],
    reason: :already_reported,
  }

  expect page.report_with_follow_ups(["live"], "ids", each([], [infallible])) fails InvalidReport {
    path: ["live"],
    reason: :already_reported,
  }
}

test "a source whose follow-ups were refused can be reported as failed, and the page goes on" {
  var page = after(group("page", [source("title"), source("search").optional()]), "+title")
  expect page.report_with_follow_ups(
    ["search"],
    "3 hits",
    ["p1", "p2", "p1"].map(id => hit(id)),
  ) fails InvalidPlan { path: ["search", "p1"], flaw: :duplicate_name }
  expect page.demand(["search"]) == :needed and not page.is_settled()

  _ = page.report(["search"], :failure("bad hits"))
  answer = page.answer()
  expect outline(answer.tree) == "page(title)"
  expect blame(answer) == ["/search: bad hits, reported, optional at /search"]
}

test "the path is checked before the follow-ups" {
  var page = live_or_cached(each("+cached", "-cached"))
  _ = page.report_with_follow_ups(["live"], "ids", [hit("p1")])
  (path, reason) = each(
    ("", Refusal.not_a_source),
    ("live/p1", Refusal.not_a_source),
    ("live/p2", Refusal.unknown_path),
    ("live/p1/name/more", Refusal.unknown_path),
    ("cached", Refusal.already_reported),
  )

  _ = page.report_with_follow_ups(at(path), "ids", [fallback("empty", [])]) catch InvalidReport(e) {
    expect e == InvalidReport { path: at(path), reason }
    return
  }

  expect false
}

fn feed(take second_next: Plan) -> Answer<Text, Text> {
  var page = Page.new(source("feed"))
  _ = page.report_with_follow_ups([], "page 1", [source("next").optional()])
  _ = page.report_with_follow_ups(["next"], "page 2", [second_next])
  page.answer_now("too slow")
}

test "a follow-up can have follow-ups, and a deadline lists only the one that's unfinished" {
  both = feed(source("next").optional())
  expect outline(both.tree) == "feed+(next+())"
  expect both.tree?.value([]) == "page 1" and both.tree?.value(["next"]) == "page 2"
  expect blame(both) == ["/next/next: too slow, late, optional at /next/next"]

  first = feed(source("next"))
  expect outline(first.tree) == "feed+()" and first.tree?.value([]) == "page 1"
  expect blame(first) == ["/next/next: too slow, late, optional at /next"]
}

test "follow-ups are listed at their source's place, in the order given" {
  var page = Page.new(group("page", [source("x"), source("y"), source("z")]))
  _ = page.report_with_follow_ups(["y"], "ids", [source("b"), source("a")])
  expect page.sources(:needed) == paths("x y/b y/a z")
  expect page.answer_now("too slow").failures.map(failure => failure.path) == paths("x y/b y/a z")
}

data Reading { value: Int }

test "a source with follow-ups can return a record of the caller's" {
  var run = Assembly<Reading, Text>.new(source("meter"))
  _ = run.report_with_follow_ups([], Reading { value: 7 }, [])
  expect run.answer().tree?.value([]) == Reading { value: 7 }
}
