# bulkhead
A Stet package that turns a tree of partly failed results into the largest usable answer. Each failure passes upward until an optional part, a fallback or a quorum absorbs it.

You describe the tree, run the work however you like, and report each outcome. The package says what to start, what to cancel and what survives. It does no I/O, and needs no permissions.

Add it to your project with `stet add DIR acme/bulkhead`, where DIR is this folder.

```stet
import acme/bulkhead { Assembly, fallback, group, path_text, quorum, source }

fn main() {
  plan = group("page", [
    source("product"),
    group("reviews", [source("stars"), source("comments")]).optional(),
    fallback("tips", [source("personal"), source("popular")]),
    quorum("prices", 1, [source("north"), source("south")]),
  ])

  var page = Assembly<Text, Text>.new(plan)  // The types of your values and your errors.
  Console.print("start {page.sources(:needed).size} sources")  // start 6 sources

  stars = page.report(["reviews", "stars"], :failure("refused"))
  Console.print("cancel {path_text(stars.pointless[0])}")  // cancel /reviews/comments

  tips = page.report(["tips", "personal"], :failure("no history"))
  Console.print("start {path_text(tips.needed[0])}")  // start /tips/popular

  _ = page.report(["tips", "popular"], :success("Wool socks"))
  _ = page.report(["product"], :success("Walking boots"))
  _ = page.report(["prices", "north"], :success("$120"))

  answer = page.answer_now("too slow")  // Stop waiting for /prices/south.
  if answer.tree?.value(["tips"]) is some(tip) { Console.print(tip) }  // Wool socks

  // /reviews/stars: refused (reported), stopped at /reviews
  // /tips/personal: no history (reported), stopped at /tips
  // /prices/south: too slow (late), stopped at /prices
  for failure in answer.failures {
    stop = path_text(failure.stop.path)
    Console.print("{path_text(failure.path)}: {failure.error} ({failure.kind.name}), stopped at {stop}")
  }
}
```

demo/main.stet does this with real tasks, cancellation, a search with follow-ups and a deadline. Build it with `stet build demo/main.stet -o tmp/demo`, and run `tmp/demo`.

## Plans
| Node | It survives if | It keeps |
|-|-|-|
| `source(name)` | it succeeds | its value |
| a source that's reported with [follow-ups](#follow-ups) | all of those do, apart from those marked `.optional()` | its value, and every follow-up that survives |
| `group(name, children)` | all its children do, apart from those marked `.optional()` | every child that survives |
| `quorum(name, n, children)` | at least n do, including any marked `.required()` | every child that survives |
| `fallback(name, alternatives)` | any of them does | the first in the list that survives |

`.optional()` only helps in a group. A quorum or a fallback is lost if too few of its children survive, even if they're marked optional.

Nodes nest freely, and one plan can serve many assemblies. A path is the list of names below the root, so the root's is `[]`. To fall back on a constant, make it the last alternative and report it at once.

`Assembly.new` fails with `InvalidPlan` if siblings share a name, a quorum's n is negative or more than its children, a fallback is empty, or an alternative is marked required.

It also refuses an alternative that has a source somewhere inside it, would survive even if all of its sources failed, and isn't the last in its fallback. The alternatives after it would never be used. That's usually a group of optional children or a quorum of 0, and the flaw is `:infallible_alternative`. Write a quorum of 1 instead, over children that can each fail. It keeps each child that survives, and gives way when none does:

```stet
fallback("tips", [quorum("live", 1, [source("a"), source("b")]), source("cached")])
```

If you'd rather have an empty section than lose it, add an empty group as the last alternative. An alternative with no source at all, such as a group that's built from an empty list, is allowed anywhere. It's an answer, so those after it are pointless.

## An assembly
| Call | What it does |
|-|-|
| `report(path, outcome)` | Records a `:success(value)` or a `:failure(error)`. Returns where a failure has stopped so far, and the sources that just became needed or pointless. Fails with `InvalidReport` unless the path is an unfinished source. |
| `report_with_follow_ups(path, value, follow_ups)` | Records a success that brings more work. See [Follow-ups](#follow-ups). |
| `give_up(path, error)` | Fails every unfinished source at or below a path, as one change. See [Giving up on a part](#giving-up-on-a-part). |
| `sources(demand)` | Lists the unfinished sources that are `:needed`, `:pointless`, or on `:standby` behind an earlier alternative. Start those on standby early to save time, or late to save work. If you start one early, don't start it again when an update names it as needed. |
| `demand(path)` | Says the same of one source. |
| `status(path)` | Says whether a node is `:usable`, `:lost` or `:undecided`, going by its own subtree. |
| `is_settled()` | Says whether the tree is final, because any work that's left is pointless. |
| `answer()` | Returns the tree and the failures, or fails with `NotSettled`. |
| `answer_now(late)` | Answers as if the work that's needed or on standby had failed with the error `late`. You can go on reporting afterward. |

An answer's `tree` is none if a failure reached the root. Read it with `get(path)`, `value(path)` and `chosen()`, or match on its `content`. Each of its `failures` has a `path`, an `error`, a `kind` and a `stop`, which has a `path` of its own and is `absorbed_by` `:optional`, `:fallback`, `:quorum` or `:nothing`.

| Kind | What it means |
|-|-|
| `:reported` | You reported this failure or gave up on its source, whatever its error is. Every failure from `answer()` is of this kind. A source that you gave up on may never have been called, so lay blame by [the `demands` that `give_up` returned](#giving-up-on-a-part). |
| `:late` | The source was unfinished and needed when you called `answer_now`. |
| `:standby` | The source was unfinished and on standby then. It has the same error as a late one, but don't count it against its service unless you started it early. |

## Follow-ups
A search returns its hits, and only then do you know which names and prices to fetch. So any source can succeed with a value and a list of plans, which become its children. That needs no change to its plan, and a follow-up's own sources can do the same.

```stet
var page = Assembly<Text, Text>.new(group("page", [source("title"), source("search")]))
_ = page.report(["title"], :success("Boots"))

// A search may repeat an id, but siblings can't share a name. A set keeps each first mention.
ids = Set<Text>.of(["p1", "p2", "p1"])
hits = ids.map(id => group(id, [source("name"), source("price")]).optional())
update = page.report_with_follow_ups(["search"], "2 hits", hits)
Console.print("start {update.needed.size} sources")  // start 4 sources

_ = page.report(["search", "p1", "name"], :failure("not found"))  // Stops at /search/p1.
_ = page.report(["search", "p2", "name"], :success("Boot wax"))
_ = page.report(["search", "p2", "price"], :success("$8"))

answer = page.answer()
if answer.tree?.get(["search"])?.content is some(:with_follow_ups(summary, found)) {
  Console.print(summary)  // 2 hits
  for hit in found { Console.print("{hit.name}: {hit.value(["name"]) else ""}") }  // p2: Boot wax
}
```

- **The source then survives as a group does,** and keeps its name and mark. If it's lost, its value goes with it. Only the follow-up that failed is listed, and never the source, even at a deadline.
- **The update names each new source once,** in `needed`, `pointless` or `standby`, since follow-ups are never wanted more than their place in the tree is. It also names old work that became pointless, and has no stop. `standby` is empty for any other report.
- **Its content is `:with_follow_ups(value, survivors)`,** even if none survives or the list was empty. `value` gives its own value, at its path or at a fallback that chose it, and longer paths lead into the follow-ups.
- **The path is checked first,** and fails with `InvalidReport` as for `report`. Then the follow-ups are checked as a group's children are, and a flaw fails with `InvalidPlan` and its whole path from the root. A refused report changes nothing.

So **a source whose follow-ups were refused is still unfinished,** and the page goes on waiting for it. If you build follow-ups from a service's reply, catch `InvalidPlan` and report the source as failed. That's then absorbed like any other failure:

```stet
var page = Assembly<Text, Text>.new(group("page", [source("title"), source("search").optional()]))
_ = page.report(["title"], :success("Boots"))

hits: List<Plan> = [source("p1"), source("p2"), source("p1")]  // Refused for /search/p1.
update = page.report_with_follow_ups(["search"], "3 hits", hits) catch InvalidPlan(_) {
  page.report(["search"], :failure("bad hits"))
}

// Follow this update as you would any other, since a failure may start a backup.
if update.stop is some(stop) { Console.print(path_text(stop.path)) }  // /search
Console.print(page.answer().tree?.value(["title"]) else "no page")  // Boots
```

The source's value counts as one that an alternative gave. So **an alternative whose follow-ups are all optional is accepted, and is kept even if they all fail.** To have it give way to its backup instead, put them in a quorum of 1, and give each a part that's required. Here that's its name:

```stet
var tips = Assembly<Text, Text>.new(fallback("tips", [source("live"), source("cached")]))
hits = ["p1", "p2"].map(id => group(id, [source("name"), source("price").optional()]))
_ = tips.report_with_follow_ups(["live"], "ids", [quorum("hits", 1, hits)])
_ = tips.report(["live", "hits", "p1", "name"], :failure("down"))
last = tips.report(["live", "hits", "p2", "name"], :failure("down"))
Console.print("start {path_text(last.needed[0])}")  // start /cached
```

**The quorum works only if every hit can fail, and nothing checks that for follow-ups.** A hit whose parts are all optional survives with nothing in it, and one such hit is enough for the quorum. If the names above were optional too, the report would be accepted, and the answer would have two empty hits in place of the cached tips.

A quorum of 1 needs a child, so for a list that may be empty, write `quorum("hits", min(1, hits.size), hits)`. Having no hits is then an answer, and the backup isn't used.

## Giving up on a part
`answer_now` is a deadline for the whole answer. To give a section its own, call `give_up` on it when its time runs out. Here the live tips get 100 ms, and then the cached ones take over while the title goes on:

```stet
shared port Page = Assembly<Text, Text> { answer, demand, give_up, report }

// Gives each source a task. `fetch` is your own, and returns none if it's canceled.
fn run(paths: [NodePath]) {
  tasks.each_index(paths.size, at => {
    if fetch(paths[at]) is some(outcome) { _ = Page.report(paths[at], outcome) }
  })
}

fn run_tips() {
  _ = tasks.within(100ms, () => run([["tips", "live", "a"], ["tips", "live", "b"]]))
  _ = Page.give_up(["tips", "live"], "slow") catch refused {
    // This reason means that the live tips all ended in time.
    if refused.reason is not :already_reported { fail refused }
  }

  if Page.demand(["tips", "cached"]) == :needed { run([["tips", "cached"]]) }
}

fn assemble() -> Answer<Text, Text> {
  tips = fallback("tips", [group("live", [source("a"), source("b")]), source("cached")])
  with Page = Assembly<Text, Text>.new(group("page", [source("title"), tips])) {
    _ = tasks.all(() => run_tips(), () => run([["title"]]))
    Page.answer()
  }
}
```

If b is slow, the answer has the title and the cached tips. The value of a goes with its section, and b is listed with "slow", stopped at /tips.

- **Every unfinished source at or below the path fails with your error,** whatever its demand, and follow-ups are included. Each is listed as `:reported` with its own stop, and a later report of it is refused. Errors that you had already reported stay.
- **The result's `ended` lists those sources** in the plan's order, so that you can cancel their tasks. Above, `tasks.within` has done that already.
- **Its `demands` says whether each was `:needed`, on `:standby` or `:pointless`** just before the call. So `demands[i]` is what `demand(ended[i])` would have said, going by the whole run and not just the node.
- **Its `update` is for the whole change.** The stop is where the node's loss has stopped so far, which above is /tips. It names the sources outside the node that became needed or pointless, such as /tips/cached, and never a backup inside it.
- **It fails with `InvalidReport`** if the path isn't in the plan (`:unknown_path`), or the node has no unfinished source (`:already_reported`). That changes nothing.

**Go by `demands` when you lay blame,** since the answer lists every ended source alike. You were only waiting for those that were needed. One on standby was never called unless you started it early, and a pointless one may have been canceled or never started:

```stet
var stars = Assembly<Text, Text>.new(fallback("stars", [source("fresh"), source("stale")]))
given_up = stars.give_up([], "slow")  // Ends both.
for at, path in given_up.ended {
  if given_up.demands[at] == :needed { Console.print("blame {path_text(path)}") }  // blame /fresh
}
```

The node is lost with whatever it had gathered, **unless it's already `:usable`,** as a quorum that has enough is, or a group that's waiting only for optional children. Its backups have been called pointless by then, and you may have canceled them. So its unfinished sources are ended, but it keeps what it has, and the update has no stop. If a section is no use without a part, make that part required.

## Large plans
A whole run of 200,000 sibling sources takes about 0.2 s, since a report visits only its source's ancestors and the subtrees whose demand it changes. One with follow-ups also visits those, and a run of 50,000 sources with two each takes about 0.1 s. Giving up visits the node's ancestors, the node itself and the subtrees whose demand it changes, so ending 100,000 sources and reading the answer takes under 0.1 s, in one call or in 50,000. A give-up that's refused visits only its path, however large the node is, so each source's task can give up on its section: 100,000 such calls take under 0.1 s. When any call loses a branch, or changes how much it's wanted, it also passes once over that branch's children, finished or not.
- **Follow the updates, and don't ask again after each report.** `sources` and `answer_now` may look through the whole run each time, so polling takes four times as long for twice the sources. Listing `sources(:needed)` after each report of a fallback of 20,000 takes 1.1 s, where following each update's `needed` takes 4 ms. Calling `answer_now` after each of 5,000 reports takes 2.2 s. `is_settled()` is cheap, so ask that, and take the answer once it's true or at your deadline.
- **Limit the depth of a plan that you build from outside input,** and of follow-ups that lead to more, such as a feed's next page. Time and memory grow with the total length of the sources' paths. A run of 1,000 nested fallbacks that each fail over takes 0.15 s, but one of 6,000 takes about 10 s and over a gigabyte. A feed with 20 hits of two sources on each page takes 0.03 s for 100 pages, about 3 s for 1,000 and 15 s for 2,000.
- **The calls recurse, and JavaScript and Wasm have far less stack.** A native stack held 50,000 levels but not 250,000. Each page of a feed is a level, even if it has no hits. In Node 22, a JavaScript build held 2,500 pages but overflowed at 3,000, and a Wasm build held 1,500 but overflowed at 2,000. Other hosts may hold fewer, so give a long feed a new assembly every hundred pages or so.
- **To read all of a wide node, loop over the parts in its `content`.** `get` and `value` search a node's children in order, so looking up all of 20,000 siblings takes 0.1 s, but all of 200,000 takes 14 s.
- **Put large values in a `Frozen`,** since an answer copies them.

## Values that can't be copied
A value that can't be copied, such as one of a `unique type`, can be reported, but then `answer` and `answer_now` don't compile. The same goes for an error, which `give_up` copies too. Put it in a `Frozen`, which the answer shares and you can read through:

```stet
unique type Ticket { seat: Int }

var booking = Assembly<Frozen<Ticket>, Text>.new(source("ticket"))
_ = booking.report([], :success(Frozen.of(Ticket { seat: 7 })))
if booking.answer().tree?.value([]) is some(ticket) { Console.print("seat {ticket.seat}") }  // seat 7
```

You can't take it out of the `Frozen` again. If you need to own it, keep it in a list of your own, and report its position.

## What's proved
These rules hold for every valid plan and any reports, with or without follow-ups or giving up. They assume that a call doesn't run out of stack or memory. Nothing else can make an assembly's calls, or a lookup in its answer, panic.
- **A failure is contained.** A node is lost only if a failure reaches it with nothing on the way that can absorb it. The tree keeps every surviving child of a node that's in it, apart from a fallback's later alternatives.
- **No surviving node lacks a required child,** and no surviving quorum is short of children.
- **A fallback never keeps an alternative that has sources but gave no value,** unless it's the last. The value of a source with follow-ups counts.
- **Follow-ups act as if they'd been planned.** A run keeps and loses just the nodes that it would if each source with follow-ups were a group of those and its own result.
- **Giving up is the same as reporting each failure.** It ends and lists just the unfinished sources at or below its path, each once, and replaces no outcome. The assembly is then just as if you had reported their failures, so the other rules count them as reported. If there's no source to end, it's refused and changes nothing, and otherwise it's accepted.
- **Giving up loses the node, unless it was already usable.** If it's lost, the update's stop is its nearest absorber so far. If it was usable, it keeps what it has, even if that's nothing, and there's no stop. Either way, the update names exactly the sources outside the node whose demand changed, each once and in the list for its demand.
- **Giving up says how much each source that it ends was wanted,** which is exactly what `demand` would have said just before the call.
- **Order doesn't matter.** The same set of accepted reports leaves an assembly in the very same state.
- **Pointless work can't change the tree,** whether it succeeds, fails or never ends, and whatever else is reported later. It stays pointless, and so are any follow-ups that it brings. Once `answer()` has returned a tree, no report changes it. The failures aren't final in that way: pointless work that fails is listed, and can move other failures' stops.
- **A caller never waits for work that it wasn't told to start.** Start what `sources(:needed)` names at first, and then what each update's `needed` names. Report each source when it ends, in any order. Then no report is refused, the work runs out, and by then `answer()` succeeds. You may cancel pointless work, and give up on any part if you don't report the sources that this ended. It's up to you that each source does end, and that follow-ups are valid and don't go on for ever. This rule isn't proved for a caller who starts standby work early.
- **A run is settled exactly when nothing is needed.**
- **No error is lost.** `answer()` lists every reported failure once, and no others, each with its own error and its nearest absorber. That absorber may itself be missing from the tree, if another failure removed it. `answer_now` does the same, as if each source that's needed or on standby had failed with the error that you give it. In both, the tree is missing exactly when some listed failure was absorbed by nothing.
- **A failure's kind is true.** It's `:reported` exactly when you reported it, `:late` exactly when its source was needed as you called `answer_now`, and `:standby` exactly when it was on standby then.
- **Lookups find what survived.** In an answer's tree, `get` finds just the nodes that were kept, `chosen` follows each fallback to its first survivor, and `value` gives what the source there reported.
- `demand` and `sources` tell needed work from work that's on standby or pointless, and `sources` lists each such source once. An update names just the sources that its report added, or made needed or pointless, each once and in the list for its demand.
- A report is accepted exactly when its source is unfinished and any follow-ups are valid as a group's children, and one that's refused changes nothing. Its update has a stop exactly when it's a failure, and that's the nearest absorber so far.
- `status` says `:usable` exactly when a node would survive if all its unfinished sources failed, and `:lost` exactly when it wouldn't if they all succeeded. That goes by its own subtree, so a usable node is still left out of the answer if a node above it is lost, or a fallback chooses another.
- `Assembly.new` refuses just the plans that [Plans](#plans) says it does.

The proofs start from a `Plan` value, and stop at what the calls return. Their terms are in core/meaning.stet, and the laws about several calls are in proved.stet. Where two runs end in the same state, their hash tables may be laid out differently, which no code can see.

The code is generic, and the proofs are checked with Text or Int for its values and errors. A program that imports the package has some of them checked again for its own types, which takes about 20 s the first time.

## What's only tested
- That `source`, `group`, `quorum`, `fallback`, `optional` and `required` build the plan that they describe.
- That a run settles as early as it can: each source that's needed or on standby really could change the tree.
- That failures, `sources` and the sources that giving up ended are in the plan's order.
- That statuses, demands and stops are also the same as if follow-ups had been planned.
- The reason and the path in a refusal, that a report's path is checked before its follow-ups, and the text of messages and paths.
- That an assembly's work stays in proportion to the length of its paths, in plans up to 5,000 wide or 10,000 deep, and that a call that's refused for its path takes time for that path alone.
- That a quorum of 1 among follow-ups lets the backup in if every hit can fail.
- The demo and the section with its own deadline, with their tasks.

The first three are tested by random runs, with and without follow-ups and giving up, which are compared after each call with a model that tries every way that their known sources could end. Each source there has its own value and error, though cousins share names. The stack's depth is checked at run time.
