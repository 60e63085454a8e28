# Notes

## Open questions
None.

## Rules that must always hold
1. A branch gives back exactly what was put in it and not removed since.
2. Changing, merging or releasing one branch never changes another's entries. A write that another branch could see stops the program.
3. A diff lists every key whose value differs, once, and nothing else. An entry that only moved to another slot isn't a difference.
4. A merge reports a conflict exactly when both sides changed the same key to different outcomes, and loses no other change.
5. Rules 3 and 4 hold for any branches of one map, in either order and in any role, whatever their sizes and however they came by them.
6. A fork copies no entries, and a write copies only the shared pages that it changes, unless the branch has to grow. A diff or a merge doesn't read the pages that are shared.
7. A page is freed when the last branch or remembered state lets go of it, and never before.
8. A Branch that has been released, or that another map made, never reads or changes anything. Using it stops the program.
9. A map can't be copied, so two maps only have one id if the caller gives that id twice.
10. The same calls give the same order and the same `page_count` on every run. So the hash has no seed, and nothing but rule 8 depends on a map's id.
11. A small trial on a large base is cheap, whatever the base's size. With no `reserve`, the default pages and well spread hashes:
    - If a base of 10,000 entries or more was filled before its first fork, none of its forks, their forks or their merges grows while they all stay within 100 entries more than it has.
    - If a search on 50,000 entries or more has 100 trials a round that add ten keys each, it never has more than twenty times the pages that its base would take alone, whichever trial it keeps.
12. Rules 1 to 11 hold in a map that remembers. A map that doesn't keeps no past, and pays nothing for one.
13. `auto_merge` and `starting_point` use the true starting point, with the entries that it had then, or refuse for the true reason. Nothing that's done to other branches changes their entries, conflicts or refusal.
14. A refusal makes no branch and changes nothing.
15. Remembering copies no entries. A remembered state isn't a branch: `branch_count` leaves it out, and no Branch reaches it.
16. A long search doesn't pile up its past. While no two live branches are ambiguous, neither what's remembered nor the time of a call grows with the number of rounds. With one branch left, only its own pages are in use, and with none, no pages are.
17. Between branches that keep merging each other in by `auto_merge`, time and pages depend on how much changes in a round, and not on how many rounds have run. That's so whichever is named first, and if they change between the merges. README.md gives the limits for one-way merges and `auto_merge_by`.
18. When a call returns, no branch takes more pages than it has entries, so an empty one takes none. That's so whichever call took its entries out, for any page size and type of key, where room is reserved, and in a map that remembers.

## Other rules
- The caller passes `merge` its base, and leaves that branch unchanged until then. That's so in a map that remembers too.
- A merge with conflicts returns a draft that has every other change, and the base's value for each conflicting key.
- A fork may copy less than its whole directory.
- A change is judged by its outcome. A key that was changed and then put back isn't a difference, and can't conflict.
- Removing a key on one side and changing it on the other is a conflict. Removing it on both isn't.
- A merge makes a new branch, and accepts any three branches of the map, related or not.
- A merge's result has at least the room that ours has. That of `auto_merge` may have theirs, if that's more.
- A branch gives up a page as soon as that has no entries. It never shrinks its array, so it keeps its room, and goes on sharing its other pages.
- `page_count` leaves out the pages of an array that have no entries, so it depends on the page size and on where the keys' hashes fall.
