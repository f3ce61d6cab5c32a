# Notes

## Open questions
- **Does a quorum that has enough children still want the rest?** We say yes. SPEC.md asks for the largest answer, and keeping just the first to arrive would make the tree depend on their order. So the rest aren't pointless, though a caller may stop waiting for them.
- **Does work "matter" if it can only add an error to the list?** We say no. Work matters if its outcome could change the surviving tree.

## Rules that must always hold
1. A failure removes nothing above the nearest node that can absorb it.
2. No surviving node lacks a required child, and no surviving quorum is short of children.
3. The same outcomes give the same answer, in whatever order they arrive.
4. Work that could still change the surviving tree is never called pointless.
5. No error is lost: each is listed once, with its path and the place where it stopped.
