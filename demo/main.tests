import sim
import system { FakeLog, FakeStdout }

with Console = FakeStdout.new(), Log = FakeLog.new()

test "the page survives its bad day, and a hit that's repeated is started once" {
  sim.set_max_delay(0ms)
  expect main() == 0
  expect Console.out.utf8_lossy() == """
    /reviews/comments is now pointless
    /tips/popular is now needed
    /tips/default is now pointless
    /search/p1/name is now needed
    /search/p1/price is now needed
    /search/p2/name is now needed
    /search/p2/price is now needed
    /search/p1/price is now pointless
    page
      product: Walking boots
      tips
        popular: Wool socks
      prices
        north: $120
        west: $115
      search: p1 p2 p1
        p2
          name: Boot wax
          price: $8
    /reviews/stars: connection refused (reported), stopped at /reviews (optional)
    /tips/personal: no history (reported), stopped at /tips (fallback)
    /prices/south: bad gateway (reported), stopped at /prices (quorum)
    /ad: too slow (late), stopped at /ad (optional)
    /search/p1/name: not found (reported), stopped at /search/p1 (optional)

    """
}

test "the answer is the same however the tasks are interleaved" {
  // This can reorder the replies, but is too short to push one past the deadline.
  sim.set_max_delay(15ms)
  usual = assemble(shop_page())
  expect simulate(() => assemble(shop_page())) == usual
}

// The sources that are started for a search's reply, in the order that the answer has them.
fn fetched_for(reply: Str) -> List<Text> {
  var page = Assembly<Text, Text>.new(shop_page())
  _ = page.report_with_follow_ups(["search"], reply, hits(reply))
  page.sources(:needed).filter(path => path[0] == "search").map(path => path_text(path))
}

test "hits are in the order of their first mention" {
  expect fetched_for("p2 p1 p2")
    == ["/search/p2/name", "/search/p2/price", "/search/p1/name", "/search/p1/price"]
}

test "whatever the search returns is accepted, and each hit is fetched once" (
  words: List<Text>,
  picks: List<u8>,
) {
  // Picking from a few words makes repeats likely.
  ids = words + ["p1", "P1", "p2"]
  reply = picks.map(pick => ids[Int(pick) % ids.size]).join(each(" ", "\n "))

  var expected = List<Text>()
  for id in reply.words() {
    expected.push_unique("/search/{id}/name")
    expected.push_unique("/search/{id}/price")
  }

  expect fetched_for(reply) == expected
}
