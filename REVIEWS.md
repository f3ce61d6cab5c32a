# Reviews

## 2027-01-09, at 427df6a
**No bug found.** Three things are left for the owner to decide, below.

### What I tried
- 18,000 random runs, with 109,000 calls, against a new model that tries every way that a run could end. They mixed reports, follow-ups, giving up, wrong paths, repeats and flawed plans, with odd names and quorums at Int's limits. Every update, refusal, list of sources and answer agreed.
- A project that imports the package, with ten pairs of value and error types, among them NaN, optionals, empty records, Maps and `Frozen`. Each gave the right answer, and its `stet prove` passed.
- The README's examples as they're printed, and a release of them. The section with its own deadline chose the right tips in all 256 ways that its four sources can be quick or slow, and succeed or fail. The demo printed the same in 20 runs.
- Fallbacks and quorums 200,000 wide that were reported or given up on forward and backward, and 50,000 tasks on one shared assembly. Each took under a second. A feed of 5,000 pages took 1.3 s, and a plan 50,000 deep ran inside a task.

### For the owner to decide
1. **Giving up on a usable node keeps it, even if it's empty and its backup has arrived.** The ticket says that the node is lost, "since half a section is no use to me". README.md and NOTES.md give the exception and its reasons, so I don't count it as a bug. But ordinary plans meet it:
   - In `fallback("tips", [source("live"), source("cached")])`, cached succeeds, and live succeeds with "ids" and the optional follow-ups a and b. Giving up on /live ends a and b, and the answer keeps live with no hits, in place of cached.
   - With the README's `quorum("live", 1, [a, b])` as the first alternative, cached and a succeed. Giving up on /live keeps the half that has a.
   - Giving up on an optional group of optional sources, before any has ended, leaves an empty section in the page.
2. **A `give_up` that's refused still walks the whole node.** Take an optional group of n sources, and give up on it n times, as when each source's task does so at its own timeout. All but the first call are refused as `:already_reported`, and they take 1.6 s in all for 20,000 sources, 41 s for 100,000 and over 3 minutes for 200,000. The ticket allows time for "the work inside the node", but none is left by then.
3. **A stop can name a node that isn't in the answer, and pointless work can move it.** The page has an optional group "sec", of the source x and `quorum("q", 1, [a, b])`. After x and a fail, the answer has no /sec, and lists a as absorbed by the quorum /sec/q. If the caller then gives up on /sec, or reports that it canceled b, a is listed as stopped at /sec. NOTES.md has both rules, but they'd mislead anyone who reads a stop as the extent of the damage.

The README's other limits are as it says. Looking up all of 200,000 siblings took 23 s, a plan 250,000 deep overflowed the stack, and `.optional()` doesn't save a quorum that falls short.

## 2027-01-09, a second review, at 755a29d
**No bug found.** This one looked where the first didn't. It leaves five more things for the owner to decide.

### What I tried
- 1,500 runs of larger plans, with 155,000 calls, against a new model in Python. The plans had up to 300 sources before their follow-ups, and up to 65 children in a node. Assemblies were copied in mid-run and then went their own ways. Names included NULs, long shared prefixes, `__proto__` and two spellings of "é". Every line agreed, in an optimized build, a development build, JavaScript and Wasm.
- Answers, trees, failures, plans and assemblies as the values and errors of another assembly, and `io.Error` as an error. Each worked.
- A program that imports the package both directly and through another package, released under `must only panic explicitly`. That passed, and so did `stet prove deps` in an importer, which doesn't get the saved proofs.
- 500,000 runs of one plan, with refused reports among them, in 13 MB. A plan of 262,144 sources that branches at every level, and 100,000 names of 2 KB each, took under 2 s each.
- The demo with no hits, with a repeated hit, and paused past its deadline at four points. Each paused run gave a true answer for what had arrived.

### For the owner to decide
1. **Follow-ups can still hide a good backup behind an empty section, even in a quorum of 1.** In `fallback("tips", [source("live"), source("cached")])`, cached succeeds. Live succeeds with "ids" and `quorum("hits", 1, [p1, p2])`, where each hit is a group of an optional name and an optional price. All four sources fail, and the answer keeps live with two empty hits, in place of cached. The same quorum as an alternative is refused, since it can't fail. This follows the rule that a source's value counts, but README.md offers the quorum of 1 as the cure, and nothing warns that it does nothing here.
2. **A repeated hit loses the whole page, for a caller who copies the demo.** I changed the demo's search to return "p1 p2 p1". It ended with "error: /search/p1 has the same name as a sibling" and exit code 1, and printed no page, though the search is optional. The refusal is as README.md says, and the committed demo's ids are fixed. But both examples name follow-ups by a service's ids, and neither handles `InvalidPlan`.
3. **A long feed is slow once its pages have hits.** Each page has 20 optional hits of two sources, and an optional "next". 100 pages take 0.05 s, 1,000 take 7 s, and 3,000 take 84 s, for about 120,000 sources. README.md does say to limit a feed's depth. In a JavaScript or Wasm build, a feed of 1,500 bare pages ran, but one of 3,000 overflowed the stack, as did one of 2,000 in Wasm. README.md gives only the native limit.
4. **Giving up blames backups that were never called.** Give up on an optional group that has `fallback("stars", [fresh, stale])`. Both are listed as `:reported` with "slow", though `answer_now` had just called stale `:standby`. The ticket asks for this. But it brings back what the kinds were added to mend, and neither `ended` nor the answer says which sources were never needed.
5. **README.md leaves out two limits.**
   - `sources` and `answer_now` aren't cheap enough to call after every report. Driving a fallback of 100,000 sources by `sources(:needed)` takes 61 s, and calling `answer_now` after each of 10,000 reports takes 18 s.
   - A value that can't be copied, such as a `unique type`, can be reported, but then `answer()` doesn't compile. It works in a `Frozen`.
