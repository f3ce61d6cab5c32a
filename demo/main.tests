import sim
import system { FakeLog, FakeStdout }

with Console = FakeStdout.new(), Log = FakeLog.new()

test "the page survives its bad day" {
  sim.set_max_delay(0ms)
  expect main() == 0
  expect Console.out.utf8_lossy() == """
    /reviews/comments is now pointless
    /tips/popular is now needed
    /tips/default is now pointless
    page
      product: Walking boots
      tips
        popular: Wool socks
      prices
        north: $120
        west: $115
    /reviews/stars: connection refused (reported), stopped at /reviews (optional)
    /tips/personal: no history (reported), stopped at /tips (fallback)
    /prices/south: bad gateway (reported), stopped at /prices (quorum)
    /ad: too slow (late), stopped at /ad (optional)

    """
}

test "the answer is the same however the tasks are interleaved" {
  // This can reorder the replies, but is too short to push one past the deadline.
  sim.set_max_delay(15ms)
  usual = assemble(shop_page())
  expect simulate(() => assemble(shop_page())) == usual
}
