# forkmap
A flat hash map for trying many small variations on one large set of facts. Its slots are divided into reference-counted pages, so a fork only shares the page directory, a write copies only the pages that it changes, and a diff or a merge skips the pages that branches share.

Add it to a project with `stet add PATH_TO_THIS_FOLDER local/forkmap`, and write `may use Random` below its entry in package.stet. A `ForkMap` owns the pages, and a `Branch` is a small handle to one version of the facts.

```stet
import local/forkmap { ForkMap }

fn main() {
  var facts = ForkMap<Text, Text>.new()
  base = facts.new_branch()
  facts.put(base, "robot", "hall")

  ours = facts.fork(base)
  theirs = facts.fork(base)
  facts.put(ours, "robot", "dock")
  facts.put(theirs, "door", "open")

  match facts.merge(base, ours, theirs) {
    :clean(merged) => {
      for change in facts.diff(base, merged) {  // The robot and the door, in either order.
        Console.print("{change.key} is now {change.after else "gone"}")
      }

      facts.release(merged)
    }
    :conflicted(draft, conflicts) => {
      for key, _ in conflicts { Console.print("both changed {key}") }
      facts.release(draft)
    }
  }

  facts.release(ours)
  facts.release(theirs)
}
```
demo/main.stet is a longer example. Build it with `stet build demo/main.stet -o tmp/demo`.

| Call | What it does |
|-|-|
| `ForkMap<K, V>.new(page_size = 8, remembers = false)` | Makes a map with no branches. Larger pages make the directory smaller, and a first write dearer. One that `remembers` can [merge without a base](#merging-without-a-base). |
| `ForkMap<K, V>.with_id(id, page_size = 8, remembers = false)` | The same, with an id of your own in place of a random one, so it needs no grant. Give each map a different id. |
| `new_branch()`, `fork(branch)` | Starts a branch that's empty, or has the same entries as another. |
| `release(branch)` | Ends a branch. Until then, or until the map is dropped, it keeps its pages. |
| `get(branch, key)`, `has(branch, key)`, `size(branch)`, `each(branch, visit)` | Read a branch. |
| `put(branch, key, value)`, `remove(branch, key)` | Change a branch, and return the key's old value. |
| `set(branch, key, optional)` | Puts or removes, to apply a difference or settle a conflict. |
| `reserve(branch, more)` | Makes room, in a branch and its later forks. |
| `diff(before, after)` | Lists each key that differs, with its value `before` and `after`. |
| `merge(base, ours, theirs)` | Returns `:clean(branch)`, or `:conflicted(draft, conflicts)` with each conflicting key's `base`, `ours` and `theirs`. The draft has every other change, and the base's value for those keys. |
| `auto_merge(ours, theirs)` | In a map that remembers, merges with the two branches' starting point as the base. It fails with `:unrelated` or `:ambiguous` if they have none. |
| `starting_point(ours, theirs)` | In a map that remembers, starts a branch in that state, or fails in the same way. |
| `diff_by`, `merge_by`, `auto_merge_by` | A diff or a merge with your own test for equal values. Values that hold a float, a Map or a Set need these. |
| `has_branch(branch)`, `branch_count()`, `page_count()` | Say what's in use. A remembered state's pages count, but it isn't a branch. |

- **Keep the base unchanged** until you've merged against it. To carry on changing it, fork it. `merge` can't tell that it has changed, and may undo those changes. `auto_merge` has no such trap.
- **Your own test for equal values has to be an equivalence,** such as `(a, b) => a.bits() == b.bits()`. With `==` on floats, a NaN that nobody touched can show up as a difference or a conflict. With a tolerance, a merge can drop a change.
- **A branch that grows stops sharing,** apart from with those that grow along with it. A diff against any other then reads every entry. [When a branch grows](#when-a-branch-grows) says what that costs.
- **A branch never takes more pages than it has entries,** so an empty one takes none. It [gives up each page](#when-a-branch-loses-entries) as the last entry leaves it.
- **A map keeps the room of its freed pages** for later ones, until it's dropped. What their keys and values owned is freed at once.
- **A Branch belongs to one map.** Using another map's panics, as does using one that has been released.
- **A map can't be copied,** and a program that would copy one doesn't build. Fork a branch instead. You can move a map into a list or a record, lend it and return it, and its Branches still work.
- **Keys** can be integers, Bools, Chars, Text, and any list, array, tuple, variant or `data` record of those. For another type, see hashing.stet. The hash isn't secret, so if an attacker chooses your keys, give their type a keyed hash.
- **Your first release may take a few minutes longer.** If your program has a claim or an `is Hashed` line, Stet proves this package again for your types. Commit the proofs/found/ that it writes.

## Merging without a base
A map that remembers where its branches came from finds the base for you, even if the branch that you forked has since been changed or released.

```stet
import local/forkmap { ForkMap }

fn main() {
  var facts = ForkMap<Text, Text>.new(remembers: true)
  base = facts.new_branch()
  facts.put(base, "robot", "hall")

  trial = facts.fork(base)
  facts.put(trial, "door", "open")
  facts.put(base, "robot", "dock")

  merge = facts.auto_merge(base, trial) catch refusal {
    match refusal {
      :unrelated => Console.print("they have no past in common")
      :ambiguous => Console.print("they have no single starting point")
    }

    return
  }

  match merge {
    :clean(merged) => {  // The door is open, and the robot is still at the dock.
      Console.print("robot: {facts.get(merged, "robot") else "gone"}")
      facts.release(merged)
    }
    :conflicted(draft, _) => facts.release(draft)
  }
}
```

Each branch is in a *state*. Its *past* is that state and all that it follows, directly or not.
- A new empty branch starts in a new state that follows no other, and a fork starts in its parent's.
- Every `put`, `remove` or `set` moves its branch to a new state that follows its last, even if no value changes. Reserving room and growing don't.
- The result or draft of `auto_merge` starts in a new state that follows both sides'. So a conflict that you've settled isn't raised again. Nor is one that you left in the draft, where the base's value then counts as your choice.
- The result of `merge` follows only ours, since your base may leave out some of what theirs changed.

The *starting point* of two branches is the state in both pasts that follows every other state in both. If there's none, `auto_merge` and `starting_point` fail with a `Refusal`, make no branch and change nothing.

| Refusal | When | What to do |
|-|-|-|
| `:unrelated` | The pasts share no state, because the two come from different calls of `new_branch`. | Name a base with `merge`. With an empty one, you get both sides' keys, and a conflict wherever their values differ. To avoid it, fork all your branches from one. |
| `:ambiguous` | They share some states, but none follows all the others. That happens when two branches each merge in the same two changes separately, as X with Y and Y with X do. | Name a base with `merge`, such as a fork that you kept of one of those merges. To avoid it, merge once and fork the result. |

A merge whose base you name doesn't join the two pasts, so its result is still refused with theirs. To carry on, release both sides, and use forks of the result. In a map that doesn't remember, both calls panic.

**What it costs.** Remembering copies no entries. A remembered state keeps its pages, as a base that you kept would, and grows along with the branches that are close to it.
- **Each `release` lets go of the past that no call could need.** While no two live branches are ambiguous, the map keeps only the states that branches are in, their starting points, the starting points of those, and so on. So a search doesn't pile up its past, and the last branch has only its own pages.
- **Two ambiguous branches keep the newest states that they share,** until you release one. Those pile up if you go on merging the same changes into both.
- **A merge also takes time for each state that's kept in the two pasts since their starting point.** That's usually a few. But if you merge many trials into one branch, release each as you go. With all of them kept, a merge takes about 0.2 ms for 1,000 trials, and 2 ms for 10,000.

### Keeping branches in step
Branches that keep merging each other in with `auto_merge` go on sharing their pages, whichever you name first, and also if they change between the merges. So time and pages depend on how much changes in a round, and not on how many rounds have run. On a million facts, a round in which two branches each set a key and merge the other in takes about 5 µs.

That's because `auto_merge` builds on the pages of the side that has strayed further from the starting point. The entries and conflicts are the same either way, though their order may not be. `merge`, `merge_by` and `auto_merge_by` always build on ours. There are two limits.
- **Where merges only go one way, the branch that takes them may keep pages for the keys that it took,** up to a whole copy, whichever you name first. To free those, merge in the other direction now and then. If the giver mustn't have the taker's changes, replace the taker with `auto_merge_by(giver, taker, (a, b) => a == b)`, whose conflicts have the giver as ours.
- **With `auto_merge_by`, two branches that each name themselves first get slower and take more pages with every round.** It has to keep our value wherever your test calls theirs the same, so it can't build on theirs. Name the same branch first in both merges, and swap `ours` and `theirs` as you read the other's conflicts. Both then get the first one's value wherever your test calls the two the same. Or else store values that `auto_merge` can compare, such as a float's `bits()`.

## When a branch grows
A branch's array doubles when it's past three quarters full, or when `reserve` asks for more room than that leaves. Two things keep each trial from paying for that.

- **A large branch that's a fork, or has been forked, puts it off** until it's 25/32 full. Large means an array of 16,384 slots or more, which is over 6,144 entries. So if you fill a base before you fork it, its trials have room for at least another 4% of its size.
- **When such a branch does grow, those that are close to it grow too, and go on sharing with it.** Close means that they differ from it in under a 32nd of the pages, and in size by fewer entries than that many pages. So a search that keeps learning facts pays once for each doubling, whichever trials it keeps. That one `put` or merge also looks at every branch of the map. The others keep their entries, but `each` and a diff give them in a new order. This never happens to a branch that's three quarters full or less.

Every trial still pays for growing, if it passes the limit, in these cases:
- **The base is small.** With 6,144 entries or fewer, a trial grows at three quarters, and copies at most that many.
- **The trials aren't close to their base.** With the default pages, that takes about one changed or added key for every 200 entries, or 500 keys on 100,000 facts. It takes fewer with larger pages. Likewise, parents that are that far from each other each grow by themselves.
- **Each trial calls `reserve`.** That goes by three quarters, and grows only the one branch.

For the first two, `reserve` room in the base before you fork it.

## When a branch loses entries
Whichever call takes a page's last entry out, the branch gives that page up before the call returns. That's so for any page size and type of key, forked or not, with reserved room, and in a map that remembers. The page leaves `page_count` once no other branch or remembered state holds it, and later pages reuse its memory. Twenty stages that each fill a branch with a million Int facts, and keep 10,000, end with 196,290 pages in 93 MB.

- **The array doesn't shrink.** So the branch keeps its room, goes on sharing its other pages, and can be filled again without growing. But what's left is spread out, at up to a page for each entry, where a new branch would have about four entries in each page of the default size. It also keeps its directory, which is about 1 MB for a million entries.
- **Very large pages are slow if they're nearly empty.** A removal may read a byte for each of its page's slots, to see if it was the last, and the next write to a page that was given up clears as many. If ten keys come and go in room for a million, a `put` and a `remove` take about 0.1 µs with pages of 8 or 64 slots, 1 µs with 4,096, and 10 µs with 65,536.

## Speed
These times are from one core of a shared x86-64 machine, where they vary by half from run to run.

bench/planner.stet is a planner's search on a million facts. Each of its 300 rounds forks 1,000 trials, gives each 100 lookups and 5 to 20 writes, diffs them all and merges 100 pairs. Most of its time is spent waiting for memory in the lookups.

| | Time | Memory |
|-|-:|-:|
| Int keys and values | 4 s | 53 MB |
| The same in a map that remembers, with `auto_merge` | 5 s | 57 MB |
| Text keys of 20 to 40 bytes, and short Text values | 17 s | 175 MB |

bench/main.stet times single calls, with a million Int keys and values.

| | ForkMap | The built-in Map |
|-|-:|-:|
| Fork or copy, make 10 changes, and let it go | 2 µs | 3,700 µs |
| Diff of those 10 changes | 0.25 µs | |
| Merge of two such branches | 1.4 µs | |
| `get` | 70 ns | 60 ns |
| `put`, including growth | 160 ns | 45 ns |
| `remove` of every key, from pages that are shared | 330 ns | 55 ns |

- The design favors small variations. Work that rewrites most of a branch, or reads all of it, pays for the small pages.
- A directory is a tree, and a fork shares all of it. A diff, a merge and a release take time in proportion to what differs, and not to the size of the branch.
- `each` and growth take time in proportion to a branch's room, even where that's empty. So don't reserve far more than you need.
- A slot holds a Text key of up to 40 bytes itself, so a search needn't follow a pointer. That takes 40 bytes of every slot, however short the keys are, and `each` has to build each such key again.
- Reads are fastest for the first large branch of a map and for its forks, since their pages lie in order. Give an unrelated set of facts a map of its own.

## What's proved and what's tested
Proved, for the calls that users make, on any branches of any map, whether or not it remembers. The claims are in forkmap.stet, and those about several calls are in proved.stet.
- **A branch gives back what was put in it.** `put`, `remove` and `set` change that one key, and the size to match. `get` and `has` find what they left. A fork starts with its parent's entries, and `reserve` changes none.
- **Changing one branch never changes another,** and nor does forking, merging or releasing one. That's about its entries and its size, also when branches grow together, and not about their order.
- **A branch never takes more pages than it has entries.** That counts the pages that it shares too, and `size` is exactly its number of entries. The limit is for each branch. None is proved for `page_count`, which also counts the pages of remembered states, or for memory.
- **A diff lists each key whose values differ, once, with both values, and no other key.** So an entry that only moved isn't listed.
- **A merge reports a conflict exactly when both sides changed a key to different outcomes.** The conflict has the three values. The new branch has the base's value for those keys, and every other change.
- **A call only returns if its Branch has the map's id and hasn't been released,** apart from `has_branch`. A released one never comes back.
- **`starting_point` gives the true starting point, with the entries that it had then, or refuses for the true reason.** The answer is the one that you'd get if the map had never let go of any of its past (ancestry.stet). Each call adds to that past by [the rules above](#merging-without-a-base), except that a branch's changes count as one state until another branch shares it.
- **`auto_merge` follows the same rule as `merge`, with those entries as the base,** and refuses in the same cases. That's so whichever side it builds on. A refusal changes nothing.
- **Two branches keep their starting point and its entries, or their reason for having none,** whatever is done to them or to any other, until you release one. So a branch and its fork are never refused, and their starting point has what the branch had when it was forked. A merge's result is a new branch, so it may be refused where its sides weren't.

The proofs go all the way down to the slots and pages. They also show that each page's count of references is exact, that every page in use has an entry, and that no page is freed while a branch can see it. Their terms and lemmas are in cells.stet and proofs/.

Where the proofs stop:
- They cover the calls that return. They don't show that a call ends or doesn't panic, or how much time or memory it takes.
- They're made for stand-in types of key and value that have the built-in `==`, and they suppose that hashing a key returns. Values that hold a Map, a Set or another type with its own test of equality aren't covered.
- If your program has a claim, its release repeats the proofs that it needs for your own types. That fails today if the values are a record with no fields, so use Bool values to make a set.
- For `diff_by`, `merge_by` and `auto_merge_by`, your test has to have no effects, and say that each value is the same as itself. "Differ" and "changed" then mean whatever that test says.

Checked by the compiler: that a program never copies a map. test/no_copies.sh tries the ways that it might. Stet lets the code in a test copy one.

Checked on every call:
- A write to a page that another branch can see stops the program, and so does a change to a shared part of a directory. The proof that branches are independent relies on these checks. It shows that they're enough, and not that they always pass.
- Nothing else holds a page that a write has just emptied. The proof that a branch takes no more pages than it has entries relies on that check in the same way.
- A branch that's used is this map's, and hasn't been released. Two maps from `new` have the same id about once in 2^63 pairs.

Only tested:
- That valid calls return. tests/model.tests runs random histories beside plain Maps, also with keys that collide and wrap around the array and with branches that grow together or to unlike sizes. For a map that remembers, the plain version keeps every past. test/large.stet and test/planner.stet try a million entries.
- `each`, `branch_count` and `page_count`, and that `reserve` makes room, which lasts when entries go.
- That the past is let go of. history.tests checks after each step that just the states that a call could need are kept, unless two branches are ambiguous. forkmap.tests and test/long_searches.stet count the pages of long searches. Times and memory were measured by hand.
- That branches which merge each other in go on sharing their pages. test/mutual_merges.stet counts them on a million facts, and test/team_costs.stet does for teams of many shapes and habits. The times were measured by hand.
- That a page is freed as soon as no branch or remembered state can see it. directories.tests checks after each step that the pages in use are exactly those that some branch can see. tests/emptying.tests and test/stages.stet see `page_count` fall as entries go, and forkmap.tests sees the memory reused.
- The costs: that a fork copies no entries, a write copies only the pages that it changes, and a diff or a merge skips those that are shared. Tests count the pages that are copied and the values that are compared.
- When a branch grows, and which others grow with it. test/small_trials.stet and test/trial_costs.stet count the pages of small trials and of whole searches, over a range of sizes.
- That the order of entries and `page_count` don't depend on a map's id.
- That entries are handed out in an order that's cheap to put in another branch (tests/crowding.tests).
- That hashes are well spread, and that another project can add the package and release it, with or without claims of its own (the importer scripts in test/ and slow/).
