# Notes

## Open questions
- Is it acceptable that one added key can make a fork copy everything? If the base is exactly three quarters full, each fork that adds a key grows by itself. Ten rounds of bench/planner.stet take 0.1 s and 13 MB on 97,000 facts, and 14 s and 2.3 GB on 98,304. A search that keeps adding facts reaches such a size sooner or later. Today the caller has to `reserve`. The other choice is to grow a nearly full parent once, as it's forked, but then a fork could copy entries, which SPEC.md rules out.
- Should a map be impossible to copy? Stet copies one that's stored and then used again, without the word `copy`. The two then give out equal Branches, so a write through the wrong one changes an unrelated branch, and nothing stops it. Making ForkMap a `unique type` would rule that out, and break any program that copies a map on purpose.
- Should the hash be seeded by the map's id? Anyone who chooses the keys can make them collide, and 100,000 such Ints take 50 s to put. A random seed would stop a list that's worked out in advance, but the order of a diff and `page_count` would then differ from run to run. Today the caller has to give the key's type a keyed hash.
- Is it acceptable that `ForkMap.new` needs the grant `may use Random`? Without an id, two new maps are equal values, so nothing could tell their branches apart. A program that already imports the package has to add that line, or call `ForkMap.with_id`. The other choice is a `new` that needs no grant and doesn't catch a mix-up.

## Rules that must always hold
1. A branch gives back exactly what was put in it and not removed since.
2. Changing, merging or releasing one branch never changes another. A write that another branch could see stops the program.
3. A diff lists every key whose value differs, once, and nothing else. An entry that only moved to another slot isn't a difference.
4. A merge reports a conflict exactly when both sides changed the same key to different outcomes, and loses no other change.
5. Rules 3 and 4 hold for any branches of one map, in either order and in any role, whatever their sizes and however they came by them.
6. A fork copies no entries, and a write copies only the shared pages that it changes, unless the branch has to grow. A diff or a merge doesn't read the pages that are shared.
7. A page is freed when the last branch lets go of it, and never before.
8. A Branch that has been released, or that another map made, never reads or changes anything. Using it stops the program.

## Other rules
- The caller passes a merge its common starting point, and leaves that branch unchanged until then. The map records no ancestry.
- A merge with conflicts returns a draft that has every other change, and the base's value for each conflicting key.
- A map is known by its id, so a copy of a map counts as the same map under rule 8.
- A fork may copy less than its whole directory.
- A change is judged by its outcome. A key that was changed and then put back isn't a difference, and can't conflict.
- Removing a key on one side and changing it on the other is a conflict. Removing it on both isn't.
- A merge makes a new branch, and accepts any three branches of the map, related or not.
- A branch never shrinks its array as entries are removed.
- `page_count` leaves out the pages of an array that have never been written, so it depends on the page size and on where the keys' hashes fall.
