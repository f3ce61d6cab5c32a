# bulkhead
A page that's assembled from forty sources should survive the loss of a few. This Stet package turns a tree of partly failed results into the largest usable answer. Each failure passes upward until an optional part, a fallback or a quorum absorbs it.

You describe the tree, run the work however you like, and report each outcome. The package says what to start, what to cancel and what survives. It does no I/O, and needs no permissions.

## A first program
Add the package to your project with `stet add DIR acme/bulkhead`, where DIR is this folder. Then save this as src/main.stet, and run it with `stet run src/main.stet`. The comments show what it prints.

```stet
import acme/bulkhead { Assembly, fallback, group, path_text, quorum, source }

fn main() {
  plan = group("page", [
    source("product"),
    group("reviews", [source("stars"), source("comments")]).optional(),
    fallback("tips", [source("personal"), source("popular")]),
    quorum("prices", 1, [source("north"), source("south")]),
  ])

  var page = Assembly<Text, Text>.new(plan)  // The types of your values and your errors.
  Console.print("start {page.sources(:needed).size} sources")  // start 6 sources

  stars = page.report(["reviews", "stars"], :failure("refused"))
  Console.print("cancel {path_text(stars.pointless[0])}")  // cancel /reviews/comments

  tips = page.report(["tips", "personal"], :failure("no history"))
  Console.print("start {path_text(tips.needed[0])}")  // start /tips/popular

  _ = page.report(["tips", "popular"], :success("Wool socks"))
  _ = page.report(["product"], :success("Walking boots"))
  _ = page.report(["prices", "north"], :success("$120"))

  answer = page.answer_now("too slow")  // Stop waiting for /prices/south.
  if answer.tree?.value(["tips"]) is some(tip) { Console.print(tip) }  // Wool socks

  // /reviews/stars: refused (reported), stopped at /reviews
  // /tips/personal: no history (reported), stopped at /tips
  // /prices/south: too slow (late), stopped at /prices
  for failure in answer.failures {
    stop = path_text(failure.stop.path)
    Console.print("{path_text(failure.path)}: {failure.error} ({failure.kind.name}), stopped at {stop}")
  }
}
```

demo/main.stet does the same job with real tasks, cancellation and a deadline. In this folder, build it with `stet build demo/main.stet -o tmp/demo`, and run `tmp/demo`.

## The basics
### Plans
A plan is a tree of named nodes, which nest freely. A path is the list of names below the root, so the root's is `[]`.

| Node | It survives if | It keeps |
|-|-|-|
| `source(name)` | it succeeds | its value |
| `group(name, children)` | all its children do, apart from those marked `.optional()` | every child that survives |
| `quorum(name, n, children)` | at least n do, including any marked `.required()` | every child that survives |
| `fallback(name, alternatives)` | any of them does | the first in the list that survives |

`.optional()` only helps in a group. A quorum or a fallback is lost if too few of its children survive, even if they're marked optional. To fall back on a constant, make it the last alternative and report it at once.

### Needed, standby and pointless work
Each unfinished source has one of three demands.

| Demand | What it means | What to do |
|-|-|-|
| `:needed` | The answer is waiting for it. | Start it. |
| `:standby` | It matters only if an earlier alternative is lost. | Wait until it's needed, or start it early to save time. If you start it early, don't start it again when it becomes needed. |
| `:pointless` | Its outcome can no longer change the tree. | Cancel it, or never start it. |

### Running a plan
An assembly is one run of a plan, and one plan can serve many assemblies. Start what `sources(:needed)` lists, and report each source as it ends. Each report returns an update, which says what to start and cancel next. Take the answer once the run is settled, or at your deadline.

| Call | What it does |
|-|-|
| `Assembly.new(plan)` | Starts a run, unless [the plan is refused](#plans-that-are-refused). |
| `report(path, outcome)` | Records a `:success(value)` or a `:failure(error)`. Its update has the `stop` that a failure has reached so far, and the sources that just became `needed` or `pointless`. It fails with `InvalidReport` unless the path is an unfinished source. |
| `sources(demand)` | Lists the unfinished sources that have a demand. |
| `demand(path)` | Gives the demand of one source. |
| `status(path)` | Says whether a node is `:usable`, `:lost` or `:undecided`. That goes by its own subtree, so a usable node is still left out if a node above it is lost, or a fallback chooses another. |
| `is_settled()` | Says whether the tree is final, because any work that's left is pointless. |
| `answer()` | Returns the tree and the failures, or fails with `NotSettled`. |
| `answer_now(late)` | Answers as if the work that's needed or on standby had failed with the error `late`. You can go on reporting afterward. |

Two more calls let a source [bring more work](#follow-ups), and let you [give up on a part](#giving-up-on-a-part).

### Reading the answer
An answer's `tree` is none if a failure reached the root. Otherwise `get(path)` finds a node in it, `value(path)` finds a source's value, and `chosen()` looks through a fallback to its choice. You can also match on a node's `content`.

Each of the answer's `failures` has a `path`, an `error`, a `kind` and a `stop`. The stop is the nearest absorber, which has a `path` of its own and is `absorbed_by` `:optional`, `:fallback`, `:quorum` or `:nothing`. That absorber may itself be missing from the tree, if another failure removed it.

| Kind | What it means |
|-|-|
| `:reported` | You reported this failure or gave up on its source, whatever its error is. Every failure from `answer()` is of this kind. |
| `:late` | The source was unfinished and needed when you called `answer_now`. |
| `:standby` | The source was unfinished and on standby then. It has the same error as a late one, but don't count it against its service unless you started it early. |

A settled tree is final, but its failures aren't. Pointless work that fails anyway is listed, and can move other failures' stops.

## Follow-ups
A search returns its hits, and only then do you know which names and prices to fetch. So any source can succeed with a value and a list of plans, which become its children. That needs no change to its plan, and a follow-up's own sources can do the same.

```stet
import acme/bulkhead { Assembly, InvalidPlan, group, source }

fn main() {
  var page = Assembly<Text, Text>.new(group("page", [source("title"), source("search").optional()]))
  _ = page.report(["title"], :success("Boots"))

  // A search may repeat an id, but siblings can't share a name. A set keeps each first mention.
  ids = Set<Text>.of(["p1", "p2", "p1"])
  hits = ids.map(id => group(id, [source("name"), source("price")]).optional())
  update = page.report_with_follow_ups(["search"], "2 hits", hits) catch InvalidPlan(_) {
    page.report(["search"], :failure("bad hits"))
  }

  Console.print("start {update.needed.size} sources")  // start 4 sources
  _ = page.report(["search", "p1", "name"], :failure("not found"))  // Stops at /search/p1.
  _ = page.report(["search", "p2", "name"], :success("Boot wax"))
  _ = page.report(["search", "p2", "price"], :success("$8"))

  answer = page.answer()
  if answer.tree?.get(["search"])?.content is some(:with_follow_ups(summary, found)) {
    Console.print(summary)  // 2 hits
    for hit in found { Console.print("{hit.name}: {hit.value(["name"]) else ""}") }  // p2: Boot wax
  }
}
```

- **The source then survives as a group does,** and keeps its name and mark. If it's lost, its value goes with it. Only the follow-up that failed is listed, and never the source, even at a deadline.
- **The update names each new source once,** in `needed`, `pointless` or `standby`, since follow-ups are never wanted more than their place in the tree is. It also names old work that became pointless, and has no stop. No other update has anything in `standby`.
- **Its content is `:with_follow_ups(value, survivors)`,** even if none survives or the list was empty. `value` gives its own value, at its path or at a fallback that chose it, and longer paths lead into the follow-ups.
- **The path is checked first,** as it is for `report`. Then the follow-ups are checked as a group's children are, and a flaw fails with `InvalidPlan` and its whole path from the root.
- **A source whose follow-ups were refused is still unfinished,** and the page goes on waiting for it. So if you build them from a service's reply, catch `InvalidPlan` and report the source as failed, as above. Follow that update too, since a failure may start a backup.

## Giving up on a part
`answer_now` is a deadline for the whole answer. To give a section its own, call `give_up(path, error)` when its time runs out. Here the live tips get 100 ms, and then the cached ones take over while the title goes on.

```stet
import acme/bulkhead { Answer, Assembly, NodePath, Outcome, fallback, group, path_text, source }
import tasks

shared port Page = Assembly<Text, Text> { answer, demand, give_up, report }

// Stands in for your services, of which b is slow. It returns none if it's canceled.
fn fetch(path: NodePath) -> Outcome<Text, Text>? {
  delay = if path == ["tips", "live", "b"] { 5s } else { 20ms }
  if tasks.sleep(delay) is :woke { :success("from {path_text(path)}") } else { none }
}

// Gives each source a task.
fn run(paths: [NodePath]) {
  tasks.each_index(paths.size, at => {
    if fetch(paths[at]) is some(outcome) { _ = Page.report(paths[at], outcome) }
  })
}

fn run_tips() {
  _ = tasks.within(100ms, () => run([["tips", "live", "a"], ["tips", "live", "b"]]))
  _ = Page.give_up(["tips", "live"], "slow") catch refused {
    // This reason means that the live tips all ended in time.
    if refused.reason is not :already_reported { fail refused }
  }

  if Page.demand(["tips", "cached"]) == :needed { run([["tips", "cached"]]) }
}

fn assemble() -> Answer<Text, Text> {
  tips = fallback("tips", [group("live", [source("a"), source("b")]), source("cached")])
  with Page = Assembly<Text, Text>.new(group("page", [source("title"), tips])) {
    _ = tasks.all(() => run_tips(), () => run([["title"]]))
    Page.answer()
  }
}

fn main() {
  answer = assemble()
  Console.print(answer.tree?.value(["tips"]) else "no tips")  // from /tips/cached
  for failure in answer.failures { Console.print(path_text(failure.path)) }  // /tips/live/b
}
```

- **Every unfinished source at or below the path fails with your error,** whatever its demand, and follow-ups are included. Each is listed with its own stop, and a later report of it is refused. Errors that you had already reported stay.
- **The node is lost with whatever it had gathered, unless it's already `:usable`.** Above, the value of a goes with its section. A quorum that has enough is usable, and so is a group that's waiting only for optional children. Its backups have been called pointless by then, and you may have canceled them, so it keeps what it has, even if that's nothing. If a section is no use without a part, make that part required.
- **The result's `ended` lists the sources that it failed,** in the plan's order, so that you can cancel their tasks. Above, `tasks.within` has done that already.
- **Go by its `demands` when you lay blame,** since the answer lists every ended source as `:reported`. `demands[i]` is what `demand(ended[i])` would have said just before the call, going by the whole run. You were only waiting for those that were needed. One on standby was never called unless you started it early, and a pointless one may have been canceled or never started.
- **Its `update` is for the whole change.** The stop is where the node's loss has stopped so far, which above is /tips, and a usable node has none. The update names the sources outside the node that became needed or pointless, and never a backup inside it.
- **It fails with `InvalidReport`** if the path isn't in the plan (`:unknown_path`), or the node has no unfinished source (`:already_reported`).

## Fine points
### Plans that are refused
`Assembly.new` fails with `InvalidPlan` if siblings share a name, a quorum's n is negative or more than its children, a fallback is empty, or an alternative is marked required.

It also refuses an alternative that has a source somewhere inside it, would survive even if all of its sources failed, and isn't the last in its fallback. The alternatives after it would never be used. That's usually a group of optional children or a quorum of 0, and the flaw is `:infallible_alternative`. Write a quorum of 1 instead, over children that can each fail, as in `quorum("live", 1, [source("a"), source("b")])`. It keeps each child that survives, and gives way when none does.

If you'd rather have an empty section than lose it, add an empty group as the last alternative. An alternative with no source at all, such as a group that's built from an empty list, is allowed anywhere. It's an answer, so those after it are pointless.

### Follow-ups in a fallback
A source's own value counts as one that its alternative gave. So **an alternative whose follow-ups are all optional is accepted, and is kept even if they all fail.** To have it give way to its backup instead, report them as one quorum of 1, and give each a part that's required, as in `group(id, [source("name"), source("price").optional()])`.

**That works only if every hit can fail, and nothing checks this for follow-ups.** A hit whose parts are all optional survives with nothing in it, and one such hit is enough to keep the backup out.

A quorum of 1 needs a child, so for a list that may be empty, write `quorum("hits", min(1, hits.size), hits)`. Having no hits is then an answer, and the backup isn't used.

### Large values, and values that can't be copied
An answer copies its values, so put large ones in a `Frozen`, which the answer shares and you can read through.

Do the same with a value that can't be copied, such as one of a `unique type`. It can be reported as it is, but then `answer` and `answer_now` don't compile. That also goes for an error, which `give_up` copies too. For example, use an `Assembly<Frozen<Ticket>, Text>`, and report `:success(Frozen.of(ticket))`. You can't take it out of the `Frozen` again, so if you need to own it, keep it in a list of your own, and report its position.

### Large plans
Wide plans are cheap. A call visits the path to its node, the sources that it adds or ends, and the subtrees whose demand it changes. If it loses a branch or changes how much one is wanted, it also passes once over that branch's children, finished or not. A give-up that's refused visits only its path, so each source's task can give up on its section. There are four things to watch for.

- **Follow the updates, and don't ask again after each report.** `sources` and `answer_now` may look through the whole run each time, so polling takes four times as long for twice the sources. `is_settled()` is cheap, so ask that instead.
- **Limit the depth of a plan that you build from outside input,** and of follow-ups that lead to more, such as a feed's next page. Time and memory grow with the total length of the sources' paths.
- **The calls recurse, and JavaScript and Wasm have far less stack.** Each page of a feed is a level, even if it has no hits. A native stack held 50,000 levels but not 250,000. In Node 22, a JavaScript build held 2,500 but not 3,000, and a Wasm build held 1,500 but not 2,000. Other hosts may hold fewer, so give a long feed a new assembly every hundred pages or so.
- **To read all of a wide node, loop over the parts in its `content`.** `get` and `value` search a node's children in order.

| Job | Rough time |
|-|-|
| Run 200,000 sibling sources | 0.2 s |
| Run 50,000 sources with two follow-ups each | 0.1 s |
| Give up on 100,000 sources, in one call or in 50,000, or have 100,000 give-ups refused | 0.1 s |
| Run a fallback of 20,000 sources | 4 ms by its updates, or 1.1 s by polling `sources` |
| Call `answer_now` after each of 5,000 reports | 2.2 s |
| Run nested fallbacks that each fail over | 0.15 s for 1,000, or 10 s and over a gigabyte for 6,000 |
| Run a feed with 20 hits of two sources on each page | 0.03 s for 100 pages, 3 s for 1,000, or 15 s for 2,000 |
| Look up every sibling by its path | 0.1 s for 20,000, or 14 s for 200,000 |

## What's proved
These rules hold for every valid plan and any reports, with or without follow-ups or giving up. They assume that a call doesn't run out of stack or memory. Nothing else can make an assembly's calls, or a lookup in its answer, panic.
- **A failure is contained.** A node is lost only if a failure reaches it with nothing on the way that can absorb it. The tree keeps every surviving child of a node that's in it, apart from a fallback's later alternatives.
- **No surviving node lacks a required child,** and no surviving quorum is short of children.
- **A fallback never keeps an alternative that has sources but gave no value,** unless it's the last.
- **Order doesn't matter.** The same set of accepted reports leaves an assembly in the very same state.
- **Pointless work can't change the tree,** whether it succeeds, fails or never ends, and whatever else is reported later. It stays pointless, and so are any follow-ups that it brings. A run is settled exactly when nothing is needed, and no report changes its tree after that.
- **A caller never waits for work that it wasn't told to start.** If you follow the updates and report each source once, in any order, then no report is refused, the work runs out, and by then `answer()` succeeds. You may cancel pointless work, and give up on any part if you don't report the sources that this ended. It's up to you that each source does end, and that follow-ups are valid and don't go on for ever. This rule isn't proved for a caller who starts standby work early.
- **No error is lost.** An answer lists each failure once, and no others, with its own error, its true kind and its nearest absorber. The tree is missing exactly when some listed failure was absorbed by nothing.
- **Lookups find what survived.** `get` finds just the nodes that were kept, `chosen` follows each fallback to its first survivor, and `value` gives what the source there reported.
- **Demands and updates are exact.** `demand` and `sources` give each unfinished source its demand, and `sources` lists it once. An update names just the sources that were added, or became needed or pointless, each once and in the list for its demand. It has a stop exactly when a failure was reported or a node that was given up on is lost, and that's the nearest absorber so far.
- **Statuses are exact.** A node is `:usable` exactly when it would survive if all its unfinished sources failed, and `:lost` exactly when it wouldn't if they all succeeded.
- **Follow-ups act as if they'd been planned.** A run keeps and loses just the nodes that it would if each source with follow-ups were a group of those and its own result.
- **Giving up is the same as reporting each failure.** It ends and lists just the unfinished sources at or below its path, each once and with the demand that it had, and replaces no outcome. The assembly is then just as if you had reported those failures. It loses the node unless that was already usable, and then the node keeps what it has.
- **Plans, reports and give-ups are refused exactly when this page says that they are,** and a refusal changes nothing.

The proofs start from a `Plan` value, and stop at what the calls return. Their terms are in core/meaning.stet and the parts that it lists, and the laws about several calls are in proved.stet. Where two runs end in the same state, their hash tables may be laid out differently, which no code can see.

The code is generic, and the proofs are checked with Text or Int for its values and errors. A program that imports the package has some of them checked again for its own types, which takes about 20 s the first time.

## What's only tested
- `source`, `group`, `quorum`, `fallback`, `optional` and `required` build the plan that they describe.
- A run settles as early as it can, since each source that's needed or on standby really could change the tree.
- Failures, `sources` and the sources that giving up ended are in the plan's order.
- Statuses, demands and stops are also the same as if follow-ups had been planned.
- A refusal has the right reason and path, a report's path is checked before its follow-ups, and messages and paths have the right text.
- An assembly's work stays in proportion to the length of its paths, in plans up to 5,000 wide or 10,000 deep. A call that's refused for its path takes time for that path alone.
- A quorum of 1 among follow-ups lets the backup in if every hit can fail.
- The demo and the section with its own deadline work, with their tasks.

The first three are tested by the random runs in tests/generated, with and without follow-ups and giving up. Those are compared after each call with a model that tries every way that their known sources could end. The stack's depth is checked at run time.

To check it all, run `stet prove --thorough`, and then `stet test --thorough --scripts`.
