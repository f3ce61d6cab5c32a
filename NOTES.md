# Notes

## Open questions
None.

## Rules that must always hold
1. A failure removes nothing above the nearest node that can absorb it.
2. No surviving node lacks a required child, and no surviving quorum is short of children.
3. The same accepted reports give the same answer, in any order in which they're accepted. Giving up counts as reporting the failure of each source that it ends.
4. Work that could still change the surviving tree is never called pointless.
5. No error is lost: each is listed once, with its path and the place where it stopped.
6. A caller who starts what `sources(:needed)` and each update's `needed` name, and reports how each ends or gives up on it, reaches a settled answer, unless it adds follow-ups without end.
7. A lookup in an answer gives only what survived at that path, and never another source's value.
8. A fallback never keeps an alternative that has sources but gave no value, unless it's the last. The value of a source with follow-ups counts, even if none of them survives.
9. A failure is called reported exactly when the caller reported it or gave up on its source, and late exactly when its source was needed at the deadline.
10. A run keeps and loses just what it would if each source with follow-ups had been planned from the start as a group of its own result and those follow-ups.
11. Whatever follow-ups come later, pointless work stays pointless, and a settled tree stays as it is.
12. Giving up ends no source outside the node, and never replaces an error that was already reported.
13. The update from giving up names exactly the sources outside the node whose demand changed, each once.
14. The demand that giving up gives for each source that it ends is what `demand` would have said just before the call.
15. A give-up that's refused changes nothing, and takes time for its path alone.

## Other rules
- A quorum that has enough children still wants the rest, so they aren't pointless.
- Work matters only if its outcome could change the surviving tree. Pointless work that fails anyway is listed, and if it exhausts a quorum or a fallback that was already left out, the other errors in there stop higher up.
- An optional mark is accepted on a quorum's or a fallback's child, and doesn't save the parent. So `quorum("q", 2, [a, b.optional()])` is lost with b.
- A failure stops at its nearest absorber, even if another failure removes that absorber.
- A quorum or a fallback that runs out passes on the failures of all its lost children, and not just the last. Unfinished children count as still there, even if they're pointless.
- A source has one outcome, so retry it before you report it. Its follow-ups all come with that outcome, and none can be added later.
- Giving up on a node that's already lost still ends its pointless sources. The update says where that loss has stopped, and names nothing.
- A node with no source at all, such as an empty group, has no unfinished one, so giving up on it is refused as already having an outcome.
- Of several flaws in a plan, the first in the plan's order is named. Whether an alternative can fail is judged after all that's inside it, and even if no run could reach it.
- A mark on the root is ignored, and a node that's marked twice keeps the later mark.
- Trees, failures and `sources` are in the plan's order, with follow-ups at their source's place, in the order given. An update's lists are in no promised order.
- Any text can be a name, and names are compared byte for byte.
- A `Tree` is plain data with no index, so a lookup searches a node's children in order.
- `path_text` doesn't escape names. So `["a/b"]` and `["a", "b"]` have the same text, as do `[""]` and the root.
