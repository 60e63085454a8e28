# Notes

## Open questions
- **Who keeps the common starting point?** SPEC.md doesn't say. The caller does: it passes a base branch to `merge`, and leaves that branch unchanged until then. The map records no ancestry.
- **What does a merge with conflicts give back?** SPEC.md only says that the conflicts are returned by key. It also returns a draft branch that has every other change, where each conflicting key is as it was in the base, so that neither side wins silently.
- **Does a fork have to copy the directory?** SPEC.md says that it "copies only the page directory", which is read as the most that it may copy. The directory is a tree that forks share, and only the parts that change are copied.

## Rules that must always hold
1. A branch gives back exactly what was put in it and not removed since.
2. Changing, merging or releasing one branch never changes another.
3. A diff lists every key whose value differs, once, and nothing else. An entry that only moved to another slot isn't a difference.
4. A merge reports a conflict exactly when both sides changed the same key to different outcomes, and loses no other change.
5. A fork copies no entries, and a write copies only the shared pages that it changes, unless the branch has to grow. A diff or a merge doesn't read the pages that are shared.
6. A page is freed when the last branch lets go of it, and never before.

## Other rules
- A change is judged by its outcome. A key that was changed and then put back isn't a difference, and can't conflict.
- Removing a key on one side and changing it on the other is a conflict. Removing it on both isn't.
- A merge makes a new branch, and accepts any three branches of the map, related or not.
- A branch never shrinks its array as entries are removed.
- `page_count` leaves out the pages of an array that have never been written, so it depends on the page size and on where the keys' hashes fall.
