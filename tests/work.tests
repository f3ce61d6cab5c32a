import bulkhead { fallback, group, source }
import ./helpers { after, at, paths, shop }

test "at first everything is needed, apart from a fallback's later alternatives" {
  page = after(shop(), "")
  expect page.sources(:needed)
    == paths("product reviews/stars reviews/comments reviews/photos")
      + paths("tips/personal prices/a prices/b prices/c")
  expect page.sources(:standby) == paths("tips/popular tips/default")
  expect page.sources(:pointless).is_empty() and not page.is_settled()
}

test "the work inside a lost node is pointless" {
  expect after(shop(), "-reviews/stars").sources(:pointless)
    == paths("reviews/comments reviews/photos")
}

test "a lost root settles everything" {
  page = after(shop(), "-prices/a -prices/b")
  expect page.is_settled() and page.sources(:pointless).size == 8
}

test "a usable alternative makes the later ones pointless, but not the earlier ones" {
  page = after(shop(), "+tips/popular")
  expect page.sources(:pointless) == paths("tips/default")
  expect page.demand(at("tips/personal")) == :needed
}

test "an alternative is needed once all those before it are lost" {
  expect after(shop(), "-tips/popular").demand(at("tips/default")) == :standby
  expect after(shop(), "-tips/popular -tips/personal").demand(at("tips/default")) == :needed
}

test "a quorum that's reached still wants its other children" {
  expect after(shop(), "+prices/a +prices/b").demand(at("prices/c")) == :needed
}

test "a fallback isn't settled until the alternative that it chose is" {
  plan = fallback("f", [group("live", [source("name"), source("photo").optional()]), source("old")])
  page = after(plan, "+live/name")
  expect page.sources(:pointless) == paths("old") and not page.is_settled()
  expect after(plan, "+live/name -live/photo").is_settled()
}

test "work is pointless from the start if it's behind an alternative that can't fail" {
  plan = fallback("f", [group("live", []), source("old")])
  expect after(plan, "").sources(:pointless) == paths("old")
}

test "only an unfinished source has a demand" {
  expect after(shop(), "+product").demand(at(each("product", "tips", "other"))) is none
}
