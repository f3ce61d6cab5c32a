import bulkhead { Failure, Plan, Stop, fallback, group, path_text, quorum, source }
import ./helpers { after, at, blame, outline, shop }

test "a failure has its source's path, its error, its kind and its stop" {
  plan = group("page", [group("side", [group("ad", [source("image")]).optional()])])
  expect after(plan, "-side/ad/image").answer().failures == [
    Failure<Text> {
      path: ["side", "ad", "image"],
      error: "-side/ad/image",
      kind: :reported,
      stop: Stop { path: ["side", "ad"], absorbed_by: :optional },
    },
  ]
}

test "each failure stops at its nearest absorber, even if another failure removes that" {
  page = after(shop(), "-prices/b -tips/personal -reviews/photos -reviews/stars -product")
  expect blame(page.answer()) == [
    "/product: -product, reported, nothing at /",
    "/reviews/stars: -reviews/stars, reported, optional at /reviews",
    "/reviews/photos: -reviews/photos, reported, optional at /reviews/photos",
    "/tips/personal: -tips/personal, reported, fallback at /tips",
    "/prices/b: -prices/b, reported, quorum at /prices",
  ]
}

test "a quorum or a fallback that runs out passes on all its failures" {
  sources: List<Plan> = [source("a"), source("b")]
  plan = group("page", [each(quorum("x", 1, sources), fallback("x", sources)).optional()])
  expect blame(after(plan, "-x/a -x/b").answer())
    == ["/x/a: -x/a, reported, optional at /x", "/x/b: -x/b, reported, optional at /x"]
}

test "a quorum that loses its required child doesn't blame the one that it could spare" {
  plan = quorum("copies", 1, [source("leader").required(), source("a"), source("b")])
  expect blame(after(plan, "-a +b -leader").answer())
    == ["/leader: -leader, reported, nothing at /", "/a: -a, reported, quorum at /"]
}

test "marking a quorum's child optional doesn't make it count when it fails" {
  plan = quorum("q", 2, [source("a"), source("b").optional()])
  expect blame(after(plan, "+a -b").answer()) == ["/b: -b, reported, nothing at /"]
}

test "an optional root doesn't absorb a failure" {
  expect blame(after(group("page", [source("a")]).optional(), "-a").answer())
    == ["/a: -a, reported, nothing at /"]
}

test "pointless work that fails anyway is listed" {
  plan = fallback("f", [source("live"), source("cached")])
  expect blame(after(plan, "+live -cached").answer())
    == ["/cached: -cached, reported, fallback at /"]
}

test "pointless work that fails can move other stops, and leaves the tree as it is" {
  sec = group("sec", [source("x"), quorum("q", 1, [source("a"), source("b")])])
  var page = after(group("page", [sec.optional()]), "-sec/x -sec/q/a")
  expect outline(page.answer().tree) == "page()"
  expect blame(page.answer()) == [
    "/sec/x: -sec/x, reported, optional at /sec",
    "/sec/q/a: -sec/q/a, reported, quorum at /sec/q",
  ]

  expect page.demand(at("sec/q/b")) == :pointless
  _ = page.report(at("sec/q/b"), :failure("canceled"))
  expect outline(page.answer().tree) == "page()"
  expect blame(page.answer()) == [
    "/sec/x: -sec/x, reported, optional at /sec",
    "/sec/q/a: -sec/q/a, reported, optional at /sec",
    "/sec/q/b: canceled, reported, optional at /sec",
  ]
}
