import bulkhead { Stop, Update, fallback, group, source }
import ./helpers { after, at, paths, shop }

test "a failure says where it stopped, and what to cancel" {
  var page = after(shop(), "+reviews/photos")
  expect page.report(at("reviews/stars"), :failure("down")) == Update {
    stop: Stop { path: ["reviews"], absorbed_by: :optional },
    needed: [],
    pointless: paths("reviews/comments"),
  }
}

test "a success can make work pointless too" {
  var page = after(shop(), "")
  expect page.report(at("tips/personal"), :success("socks"))
    == Update { stop: none, needed: [], pointless: paths("tips/popular tips/default") }
}

test "a lost alternative is canceled, and the next that's left is started" {
  var page = after(
    fallback("f", [
      group("live", [source("a"), source("b")]),
      source("mirror"),
      fallback("old", [source("cache"), source("disk")]),
    ]),
    "-mirror",
  )

  update = page.report(at("live/a"), :failure("down"))
  expect update.pointless == paths("live/b") and update.needed == paths("old/cache")
}

test "a failure on standby starts nothing" {
  var page = after(fallback("f", [source("live"), fallback("old", [source("a"), source("b")])]), "")
  expect page.report(at("old/a"), :failure("down")).needed.is_empty()
}

test "work that was already pointless isn't named again" {
  var page = after(shop(), "-reviews/stars +tips/popular -prices/a")
  update = page.report(at("prices/b"), :failure("down"))
  expect update.stop == Stop { path: [], absorbed_by: :nothing }
  expect update.pointless.sorted() == paths("prices/c product tips/personal")
  expect page.report(["product"], :failure("down")).pointless.is_empty()
}
