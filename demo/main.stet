// Assembles a shop's page on a bad day. Each source is fetched by a task of its own, which starts
// when it's needed, and is canceled when it becomes pointless or the deadline passes. The search
// adds follow-ups for its hits, which get tasks too.
import bulkhead {
  Answer, Assembly, NodePath, Outcome, Plan, Tree, Update, fallback, group, path_text, quorum,
  source,
}
import tasks

const deadline = 300ms

fn shop_page() -> Plan {
  group("page", [
    source("product"),
    group("reviews", [source("stars"), source("comments")]).optional(),
    fallback("tips", [source("personal"), source("popular"), source("default")]),
    quorum("prices", 2, [source("north"), source("south"), source("west")]),
    source("ad").optional(),
    source("search").optional(),
  ])
}

// A search returns the ids of its hits. Only then is it known which names and prices to fetch.
// Siblings can't share a name, so the set keeps just the first mention of an id that's repeated.
fn hits(ids: Str) -> List<Plan> {
  Set.of(ids.words().list()).map(id => group(id, [source("name"), source("price")]).optional())
}

// Stands in for real services, with how long each takes and what it returns.
table pretend_reply(path: Str) -> (Duration, Outcome<Text, Text>) {
  "/product"          => (20ms, :success("Walking boots"))
  "/reviews/stars"    => (40ms, :failure("connection refused"))
  "/reviews/comments" => (200ms, :success("Dry feet at last"))
  "/tips/personal"    => (80ms, :failure("no history"))
  "/tips/popular"     => (20ms, :success("Wool socks"))
  "/tips/default"     => (0ms, :success("Gift card"))
  "/prices/north"     => (60ms, :success("$120"))
  "/prices/south"     => (10ms, :failure("bad gateway"))
  "/prices/west"      => (30ms, :success("$115"))
  "/ad"               => (5s, :success("Buy a tent"))
  "/search"           => (110ms, :success("p1 p2 p1"))
  "/search/p1/name"   => (20ms, :failure("not found"))
  "/search/p1/price"  => (90ms, :success("$15"))
  "/search/p2/name"   => (30ms, :success("Boot wax"))
  "/search/p2/price"  => (40ms, :success("$8"))
  else                => (0ms, :failure("no such service"))
}

// Returns none if it's canceled.
fn fetch(path: NodePath) -> Outcome<Text, Text>? {
  (delay, outcome) = pretend_reply(path_text(path))
  if tasks.sleep(delay) is :woke { outcome } else { none }
}

shared port Page = Assembly<Text, Text> { demand, report, report_with_follow_ups, answer_now }

const reported = tasks.Notify.new()

// allow(may-not-terminate): only the search has follow-ups, so this recurses once.
fn run_source(path: NodePath) {
  _ = reported.wait_until(forever, () => Page.demand(path) != :standby)
  if Page.demand(path) != :needed { return }

  fetched = tasks.cancel_when(
    () => fetch(path),
    () => {
      _ = reported.wait_until(forever, () => Page.demand(path) == :pointless)
    },
  )

  outcome = fetched else return
  if path == ["search"] and outcome is :success(ids) {
    update = Page.report_with_follow_ups(path, ids, hits(ids))
    announce(update)
    run_sources(update.needed + update.standby)  // These are all new, so they have no tasks yet.
  } else {
    announce(Page.report(path, outcome))
  }
}

fn run_sources(paths: [NodePath]) { tasks.each_index(paths.size, at => run_source(paths[at])) }

fn announce(update: Update) {
  reported.wake_all()
  for other in update.needed { Console.print("{path_text(other)} is now needed") }
  for other in update.pointless { Console.print("{path_text(other)} is now pointless") }
}

fn assemble(plan: Plan) -> Answer<Text, Text> {
  page = Assembly<Text, Text>.new(plan)
  wanted = page.sources(:needed) + page.sources(:standby)
  with Page = take page {
    // If the deadline cuts this short, answer_now lists what's missing.
    _ = tasks.within(deadline, () => run_sources(wanted))
    Page.answer_now("too slow")
  }
}

fn print_tree(tree: Tree<Text>, indent: Str) {
  match tree.content {
    :value(value) => Console.print("{indent}{tree.name}: {value}")
    :with_follow_ups(value, follow_ups) => {
      Console.print("{indent}{tree.name}: {value}")
      for follow_up in follow_ups { print_tree(follow_up, "{indent}  ") }
    }
    :parts(parts) => {
      Console.print("{indent}{tree.name}")
      for part in parts { print_tree(part, "{indent}  ") }
    }
    :choice(chosen) => {
      Console.print("{indent}{tree.name}")
      print_tree(chosen, "{indent}  ")
    }
  }
}

fn main() {
  answer = assemble(shop_page())
  if answer.tree is some(tree) { print_tree(tree, "") } else { Console.print("The page is lost") }
  for failure in answer.failures {
    stop = "{path_text(failure.stop.path)} ({failure.stop.absorbed_by.name})"
    Console.print(
      "{path_text(failure.path)}: {failure.error} ({failure.kind.name}), stopped at {stop}"
    )
  }
}
