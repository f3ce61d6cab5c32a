# Notes

## Open questions
None.

## Rules that must always hold
1. A failure removes nothing above the nearest node that can absorb it.
2. No surviving node lacks a required child, and no surviving quorum is short of children.
3. The same accepted reports give the same answer, in any order in which they're accepted. Giving up counts as reporting the failure of each source that it ends.
4. Work matters only if its outcome could change the surviving tree, and work that could still matter is never called pointless. Whatever reports and follow-ups come later, pointless work stays pointless, and a settled tree stays as it is.
5. No error is lost or replaced: each is listed once, with its path and the place where it stopped. It's called reported exactly when the caller reported it or gave up on its source, and late exactly when its source was needed at the deadline.
6. A caller who starts what `sources(:needed)` and each update's `needed` name, and reports how each ends or gives up on it, reaches a settled answer, unless it adds follow-ups without end.
7. A lookup in an answer gives only what survived at that path, and never another source's value.
8. A fallback never keeps an alternative that has sources but gave no value, unless it's the last. The value of a source with follow-ups counts, even if none of them survives.
9. A run keeps and loses just what it would if each source with follow-ups had been planned from the start as a group of its own result and those follow-ups.
10. Giving up ends no source outside the node. It gives each source that it ends the demand that `demand` would have given just before the call, and its update names exactly the sources outside the node whose demand changed, each once.
11. A give-up that's refused changes nothing, and takes time for its path alone.

## Other rules
- A quorum that has enough children still wants the rest, so they aren't pointless.
- A quorum or a fallback that runs out passes on the failures of all its lost children, and not just the last. Unfinished children count as still there, even if they're pointless. So if pointless work fails anyway and exhausts one that was already left out, the other errors in there stop higher up.
- A source has one outcome, so retry it before you report it. Its follow-ups all come with that outcome, and none can be added later.
- Giving up on a node that's already lost still ends its pointless sources. The update says where that loss has stopped, and names nothing.
- A node with no source at all, such as an empty group, has no unfinished one, so giving up on it is refused as already having an outcome.
- Of several flaws in a plan, the first in the plan's order is named. Whether an alternative can fail is judged after all that's inside it, and even if no run could reach it.
- A mark on the root is ignored, and a node that's marked twice keeps the later mark.
- A tree's parts are in the plan's order. There and in every other list that's in that order, follow-ups come at their source's place, in the order given. An update's lists are in no promised order.
- Any text can be a name. Names are compared byte for byte, and `path_text` doesn't escape them, so `["a/b"]` and `["a", "b"]` have the same text, as do `[""]` and the root.
