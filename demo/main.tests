import sim
import system { FakeLog, FakeStdout }

with Console = FakeStdout.new(), Log = FakeLog.new()

test "the page survives its bad day, and a hit that's repeated is started once" {
  sim.set_max_delay(0ms)
  expect main() == 0
  expect Console.out.utf8_lossy() == """
    /reviews/comments is now pointless
    /tips/popular is now needed
    /tips/default is now pointless
    /search/p1/name is now needed
    /search/p1/price is now needed
    /search/p2/name is now needed
    /search/p2/price is now needed
    /search/p1/price is now pointless
    page
      product: Walking boots
      tips
        popular: Wool socks
      prices
        north: $120
        west: $115
      search: p1 p2 p1
        p2
          name: Boot wax
          price: $8
    /reviews/stars: connection refused (reported), stopped at /reviews (optional)
    /tips/personal: no history (reported), stopped at /tips (fallback)
    /prices/south: bad gateway (reported), stopped at /prices (quorum)
    /ad: too slow (late), stopped at /ad (optional)
    /search/p1/name: not found (reported), stopped at /search/p1 (optional)

    """
}

test "the answer is the same however the tasks are interleaved" {
  // This can reorder the replies, but is too short to push one past the deadline.
  sim.set_max_delay(15ms)
  usual = assemble(shop_page())
  expect simulate(() => assemble(shop_page())) == usual
}
