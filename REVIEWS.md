# Reviews

## 2027-01-09, at 427df6a
**No bug found.** Three things are left for the owner to decide, below.

### What I tried
- 18,000 random runs, with 109,000 calls, against a new model that tries every way that a run could end. They mixed reports, follow-ups, giving up, wrong paths, repeats and flawed plans, with odd names and quorums at Int's limits. Every update, refusal, list of sources and answer agreed.
- A project that imports the package, with ten pairs of value and error types, among them NaN, optionals, empty records, Maps and `Frozen`. Each gave the right answer, and its `stet prove` passed.
- The README's examples as they're printed, and a release of them. The section with its own deadline chose the right tips in all 256 ways that its four sources can be quick or slow, and succeed or fail. The demo printed the same in 20 runs.
- Fallbacks and quorums 200,000 wide that were reported or given up on forward and backward, and 50,000 tasks on one shared assembly. Each took under a second. A feed of 5,000 pages took 1.3 s, and a plan 50,000 deep ran inside a task.

### For the owner to decide
1. **Giving up on a usable node keeps it, even if it's empty and its backup has arrived.** The ticket says that the node is lost, "since half a section is no use to me". README.md and NOTES.md give the exception and its reasons, so I don't count it as a bug. But ordinary plans meet it:
   - In `fallback("tips", [source("live"), source("cached")])`, cached succeeds, and live succeeds with "ids" and the optional follow-ups a and b. Giving up on /live ends a and b, and the answer keeps live with no hits, in place of cached.
   - With the README's `quorum("live", 1, [a, b])` as the first alternative, cached and a succeed. Giving up on /live keeps the half that has a.
   - Giving up on an optional group of optional sources, before any has ended, leaves an empty section in the page.
2. **A `give_up` that's refused still walks the whole node.** Take an optional group of n sources, and give up on it n times, as when each source's task does so at its own timeout. All but the first call are refused as `:already_reported`, and they take 1.6 s in all for 20,000 sources, 41 s for 100,000 and over 3 minutes for 200,000. The ticket allows time for "the work inside the node", but none is left by then.
3. **A stop can name a node that isn't in the answer, and pointless work can move it.** The page has an optional group "sec", of the source x and `quorum("q", 1, [a, b])`. After x and a fail, the answer has no /sec, and lists a as absorbed by the quorum /sec/q. If the caller then gives up on /sec, or reports that it canceled b, a is listed as stopped at /sec. NOTES.md has both rules, but they'd mislead anyone who reads a stop as the extent of the damage.

The README's other limits are as it says. Looking up all of 200,000 siblings took 23 s, a plan 250,000 deep overflowed the stack, and `.optional()` doesn't save a quorum that falls short.
