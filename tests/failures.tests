import bulkhead { Failure, Plan, Stop, fallback, group, path_text, quorum, source }
import ./helpers { after, shop }

fn stops(plan: Plan, reports: Str) -> List<Text> {
  after(plan, reports).answer().failures.map(failure => {
    "{failure.error}: {failure.stop.absorbed_by.name} at {path_text(failure.stop.path)}"
  })
}

test "a failure has its source's path, its error, its kind and its stop" {
  plan = group("page", [group("side", [group("ad", [source("image")]).optional()])])
  expect after(plan, "-side/ad/image").answer().failures == [
    Failure<Text> {
      path: ["side", "ad", "image"],
      error: "-side/ad/image",
      kind: :reported,
      stop: Stop { path: ["side", "ad"], absorbed_by: :optional },
    },
  ]
}

test "each failure stops at its nearest absorber, even if another failure removes that" {
  expect stops(shop(), "-prices/b -tips/personal -reviews/photos -reviews/stars -product") == [
    "-product: nothing at /",
    "-reviews/stars: optional at /reviews",
    "-reviews/photos: optional at /reviews/photos",
    "-tips/personal: fallback at /tips",
    "-prices/b: quorum at /prices",
  ]
}

test "a quorum or a fallback that runs out passes on all its failures" {
  sources: List<Plan> = [source("a"), source("b")]
  plan = group("page", [each(quorum("x", 1, sources), fallback("x", sources)).optional()])
  expect stops(plan, "-x/a -x/b") == ["-x/a: optional at /x", "-x/b: optional at /x"]
}

test "a quorum that loses its required child doesn't blame the one that it could spare" {
  plan = quorum("copies", 1, [source("leader").required(), source("a"), source("b")])
  expect stops(plan, "-a +b -leader") == ["-leader: nothing at /", "-a: quorum at /"]
}

test "marking a quorum's child optional doesn't make it count when it fails" {
  plan = quorum("q", 2, [source("a"), source("b").optional()])
  expect stops(plan, "+a -b") == ["-b: nothing at /"]
}

test "an optional root doesn't absorb a failure" {
  expect stops(group("page", [source("a")]).optional(), "-a") == ["-a: nothing at /"]
}

test "pointless work that fails anyway is listed" {
  plan = fallback("f", [source("live"), source("cached")])
  expect stops(plan, "+live -cached") == ["-cached: fallback at /"]
}
