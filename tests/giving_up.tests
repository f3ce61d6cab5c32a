import bulkhead {
  Answer, GivenUp, InvalidReport, Plan, Refusal, Stop, Update, fallback, group, path_text, quorum,
  source,
}
import ./helpers { Page, after, at, blame, outline, paths, shop }

fn tips_page() -> Plan {
  live = group("live", [source("a"), source("b"), source("c").optional()])
  group("page", [source("title"), fallback("tips", [live, source("cached")])])
}

fn naming_nothing(take stop: Stop?) -> Update { Update { stop, needed: [], pointless: [] } }

test "a section is lost with what it had gathered, and its backup takes over" {
  var page = after(tips_page(), "+title +tips/live/a")
  expect page.give_up(at("tips/live"), "slow") == GivenUp {
    ended: paths("tips/live/b tips/live/c"),
    demands: [:needed, :needed],
    update: Update {
      stop: Stop { path: ["tips"], absorbed_by: :fallback },
      needed: paths("tips/cached"),
      pointless: [],
    },
  }

  _ = page.report(at("tips/cached"), :success("old"))
  answer = page.answer()
  expect outline(answer.tree) == "page(title tips>cached)"
  expect answer.tree?.value(at("tips/live/a")) is none
  expect blame(answer) == [
    "/tips/live/b: slow, reported, fallback at /tips",
    "/tips/live/c: slow, reported, optional at /tips/live/c",
  ]
}

test "no backup inside the section is started, and nothing in it can be reported afterward" {
  stars = fallback("stars", [source("fresh"), source("stale")])
  var page =
    Page.new(group("page", [source("title"), group("reviews", [stars, source("text")]).optional()]))
  expect page.give_up(["reviews"], "slow") == GivenUp {
    ended: paths("reviews/stars/fresh reviews/stars/stale reviews/text"),
    demands: [:needed, :standby, :needed],
    update: naming_nothing(Stop { path: ["reviews"], absorbed_by: :optional }),
  }

  expect page.report(at("reviews/text"), :success("late")) fails InvalidReport {
    path: ["reviews", "text"],
    reason: :already_reported,
  }

  expect page.give_up(["reviews"], "again") fails InvalidReport {
    path: ["reviews"],
    reason: :already_reported,
  }

  expect page.give_up(at("reviews/stars"), "again") fails InvalidReport {
    path: ["reviews", "stars"],
    reason: :already_reported,
  }

  expect page.give_up(["nope"], "slow") fails InvalidReport {
    path: ["nope"],
    reason: :unknown_path,
  }

  expect page.demand(["title"]) == :needed
  _ = page.report(["title"], :success("Boots"))
  expect blame(page.answer()) == [
    "/reviews/stars/fresh: slow, reported, optional at /reviews",
    "/reviews/stars/stale: slow, reported, optional at /reviews",
    "/reviews/text: slow, reported, optional at /reviews",
  ]
}

test "giving up tells a backup that was never called from a source that was slow" {
  stars: List<Plan> = [source("fresh"), source("stale")]
  var with_backup = Page.new(fallback("stars", stars)), with_both = Page.new(group("stars", stars))
  ended = paths("fresh stale")
  update = naming_nothing(Stop { path: [], absorbed_by: :nothing })
  expect with_backup.give_up([], "slow") == GivenUp { ended, demands: [:needed, :standby], update }
  expect with_both.give_up([], "slow") == GivenUp { ended, demands: [:needed, :needed], update }
}

test "each ended source has the demand from before any of them failed" {
  var page = after(fallback("root", ["a", "b", "c", "d"].map(name => source(name))), "+c")
  expect page.give_up([], "slow") == GivenUp {
    ended: paths("a b d"),
    demands: [:needed, :standby, :pointless],
    update: naming_nothing(none),
  }

  expect outline(page.answer().tree) == "root>c"
}

test "an ended source's demand is that in the whole run, and not only within the node" {
  cached = group("cached", [source("a"), source("b")])
  var page = Page.new(fallback("root", [source("live"), cached, source("default")]))
  backup = page.give_up(["cached"], "slow")
  expect backup.ended == paths("cached/a cached/b") and backup.demands == [:standby, :standby]

  _ = page.report(["live"], :success("new"))
  rest = page.give_up([], "slow")
  expect rest.ended == paths("default") and rest.demands == [:pointless]
}

fn section_page() -> Plan {
  group("page", [group("sec", [source("a"), source("b")]).optional()])
}

test "what's left of a lost section was pointless, and can be given up once" {
  var page = after(section_page(), "-sec/a")
  given_up = page.give_up(["sec"], "slow")
  expect given_up.ended == paths("sec/b") and given_up.demands == [:pointless]
  expect page.give_up(["sec"], "slow") fails InvalidReport { reason: :already_reported, .. }
}

test "a follow-up keeps its section unfinished, and can be given up once" {
  var page = after(section_page(), "+sec/a")
  _ = page.report_with_follow_ups(at("sec/b"), "ids", [source("c")])
  expect page.give_up(at("sec/a"), "slow") fails InvalidReport { reason: :already_reported, .. }
  given_up = page.give_up(["sec"], "slow")
  expect given_up.ended == paths("sec/b/c") and given_up.demands == [:needed]
  expect page.give_up(["sec"], "slow") fails InvalidReport { reason: :already_reported, .. }
}

test "a loss that nothing absorbs settles the run, and the root can still be given up" {
  product = group("product", [source("name"), source("price")])
  var page = Page.new(group("page", [product, source("ad").optional()]))
  unabsorbed = Stop { path: [], absorbed_by: :nothing }
  expect page.give_up(["product"], "slow").update
    == Update { stop: unabsorbed, needed: [], pointless: paths("ad") }
  expect page.is_settled() and page.answer().tree is none and page.answer().failures.size == 2

  expect page.give_up([], "slow")
    == GivenUp { ended: paths("ad"), demands: [:pointless], update: naming_nothing(unabsorbed) }
  expect page.answer().failures.size == 3
}

test "giving up on a source ends its follow-ups, or else just that source" {
  plan = fallback("root", [source("live"), source("cached")])
  var page = Page.new(plan)
  _ = page.report_with_follow_ups(["live"], "ids", [source("a"), source("b")])
  _ = page.report(at("live/a"), :success("socks"))
  given_up = page.give_up(["live"], "slow")
  expect given_up.ended == paths("live/b") and given_up.update.needed == paths("cached")
  _ = page.report(["cached"], :success("old"))
  expect blame(page.answer()) == ["/live/b: slow, reported, fallback at /"]

  var abandoned = Page.new(plan), reported = Page.new(plan)
  expect abandoned.give_up(["live"], "slow") == GivenUp {
    ended: paths("live"),
    demands: [:needed],
    update: reported.report(["live"], :failure("slow")),
  }
}

test "an error that was already reported is kept" {
  prices = quorum("prices", 2, [source("a"), source("b"), source("c")])
  var page = Page.new(group("page", [prices.optional()]))
  _ = page.report(at("prices/a"), :failure("down"))
  expect page.give_up(["prices"], "slow").ended == paths("prices/b prices/c")
  expect outline(page.answer().tree) == "page()"
  expect blame(page.answer()) == [
    "/prices/a: down, reported, optional at /prices",
    "/prices/b: slow, reported, optional at /prices",
    "/prices/c: slow, reported, optional at /prices",
  ]
}

test "giving up on a backup starts nothing, and the fallback then passes over it" {
  var page = after(shop(), "")
  expect page.give_up(at("tips/popular"), "slow").update
    == naming_nothing(Stop { path: ["tips"], absorbed_by: :fallback })
  expect page.give_up(at("tips/personal"), "slow").update.needed == paths("tips/default")
}

test "a refusal changes nothing, and a node with no source has nothing to end" {
  var page = after(group("page", [source("a"), source("b"), group("empty", [])]), "+a")
  before = page.answer_now("late")
  (path, reason) = each(
    ("a", Refusal.already_reported),
    ("empty", Refusal.already_reported),
    ("b/more", Refusal.unknown_path),
    ("empty/more", Refusal.unknown_path),
  )

  _ = page.give_up(at(path), "slow") catch e {
    expect e == InvalidReport { path: at(path), reason } and page.answer_now("late") == before
    return
  }

  expect false
}

test "a usable section keeps what it has, since its backup was called pointless" {
  var page = after(tips_page(), "+title +tips/live/a +tips/live/b")
  expect page.demand(at("tips/cached")) == :pointless
  expect page.give_up(at("tips/live"), "slow")
    == GivenUp { ended: paths("tips/live/c"), demands: [:needed], update: naming_nothing(none) }
  expect page.demand(at("tips/cached")) == :pointless
  expect outline(page.answer().tree) == "page(title tips>live(a b))"
  expect blame(page.answer()) == ["/tips/live/c: slow, reported, optional at /tips/live/c"]
}

test "a quorum that has enough absorbs the sources that are given up" {
  var page = after(shop(), "+prices/a +prices/c")
  expect page.give_up(["prices"], "slow")
    == GivenUp { ended: paths("prices/b"), demands: [:needed], update: naming_nothing(none) }
  expect page.status(["prices"]) == :usable
}

test "giving up on pointless work leaves a settled tree as it is" {
  var page = after(tips_page(), "+title +tips/live/a +tips/live/b +tips/live/c")
  tree = page.answer().tree
  expect page.give_up(at(each("", "tips", "tips/cached")), "slow").ended == paths("tips/cached")
  expect page.answer().tree == tree
}

fn three_alternatives() -> Page {
  Page.new(fallback("root", [source("a"), source("b"), source("c")]))
}

test "alternatives that are given up on in order were each needed by then" {
  var page = three_alternatives()
  absorbed = Stop { path: [], absorbed_by: :fallback }
  for (name, next) in [("a", "b"), ("b", "c")] {
    expect page.give_up(at(name), "slow") == GivenUp {
      ended: paths(name),
      demands: [:needed],
      update: Update { stop: absorbed, needed: paths(next), pointless: [] },
    }
  }

  expect page.give_up(["c"], "slow") == GivenUp {
    ended: paths("c"),
    demands: [:needed],
    update: naming_nothing(Stop { path: [], absorbed_by: :nothing }),
  }

  expect page.answer().tree is none
  expect blame(page.answer()) == [
    "/a: slow, reported, nothing at /",
    "/b: slow, reported, nothing at /",
    "/c: slow, reported, nothing at /",
  ]
}

test "a backup that was given up on keeps its own error at a deadline" {
  var page = three_alternatives()
  _ = page.give_up(["b"], "slow")
  answer = page.answer_now("too late")
  expect answer.tree is none
  expect blame(answer) == [
    "/a: too late, late, nothing at /",
    "/b: slow, reported, nothing at /",
    "/c: too late, standby, nothing at /",
  ]

  expect page.report(["a"], :failure("down")).needed == paths("c")
}

test "a section of optional sources is kept with nothing in it" {
  sec = group("sec", [source("a").optional(), source("b").optional()])
  var page = Page.new(group("page", [sec.optional()]))
  expect page.give_up(["sec"], "slow") == GivenUp {
    ended: paths("sec/a sec/b"),
    demands: [:needed, :needed],
    update: naming_nothing(none),
  }

  expect outline(page.answer().tree) == "page(sec())"
  expect blame(page.answer())
    == ["/sec/a: slow, reported, optional at /sec/a", "/sec/b: slow, reported, optional at /sec/b"]
}

test "a source with optional follow-ups keeps its value, even if its backup has arrived" {
  var page = after(fallback("root", [source("live"), source("cached")]), "+cached")
  _ = page.report_with_follow_ups(["live"], "ids", [source("a").optional(), source("b").optional()])
  given_up = page.give_up(["live"], "slow")
  expect given_up.ended == paths("live/a live/b") and given_up.update == naming_nothing(none)
  expect outline(page.answer().tree) == "root>live+()" and page.answer().tree?.value([]) == "ids"
}
