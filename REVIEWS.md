# Reviews

## 2027-01-09, at 283a277
Two bugs. Neither gives a wrong answer, and I saw no lost data or panic.

### Bugs
**1. One `put` takes gigabytes and many seconds when it makes a branch grow while many versions are open.** Both inputs use `ForkMap<Int, Int>` with the default pages.

*Open trials.* Give a base the keys 0 to 785,999. Fork it and release the fork, and then give it the keys up to 815,999, as a search that learns facts would. Fork 10,000 trials, keep them all, and in trial n put n = -1. Then fork the base once more, and add the keys 816,000 to 819,199 to that fork.
- Right answer: about 400,000 pages, in well under a second. There were 140,878, and one doubled array takes about 250,000. No trial was written, and each still differs from the base in one key. README.md says that close branches "grow too, and go on sharing", so that a search "pays once for each doubling, whichever trials it keeps".
- What it did: the last `put` took 24 s, and left 40,655,657 pages and a peak of 13 GB. With one key fewer, it's 143,997 pages and 27 MB. The trials also stop sharing with their base, so diffing them all against it goes from 3 ms to 1.9 s.
- A smaller case has 98,000 keys, 4,000 more after the first fork, 10,000 trials and 400 added keys. It goes from 26,362 pages to 5,102,836 (1.7 GB).

*An undo list.* Put the keys 0 to 999,999 in one branch. Fork it before each `put`, keep the newest 4,000 forks, and release the older ones.
- Right answer: about what the same run takes after a `reserve` of 2,000,000, which is 2 s and 92 MB.
- What it did: 13 s and 5.6 GB. The 819,200th `put` took 7 s, and went from 134,877 pages to 18,623,700. In a map that remembers, that `put` took 20 s and reached 36,996,648 pages (11 GB). Each doubling up to there cost nearly four times the last. I didn't try a larger map, for lack of memory.

**2. A program that uses a map as a set can't be released if it has a claim of its own.** Add the package to a new project, as test/importer_with_claim.sh does, and run `stet release` on this:

```stet
import local/forkmap { ForkMap }

data Nil {}

fn twice(n: Int) -> Int {
  require 0 <= n < 100
  claim result >= n

  2 * n
}

fn main() {
  var map = ForkMap<Int, Nil>.with_id(1)
  base = map.new_branch()
  map.put(base, 1, Nil {})
  Console.print("{twice(2)} {map.size(base)}")
}
```
- Right answer: a release that prints `4 1`, as `stet run` does. README.md said that the proofs are for any type of value with the built-in `==`, and only warns that a first release is slower.
- What it did: "release: FAILED: the claim at deps/local.forkmap/diffs.stet:35 isn't proved", for `ForkMap.close_relatives<Int, Nil>`. It also fails with Text or `Int?` keys. It passes without the claim, or with Bool, a variant of one case, F64, `Int?`, a List or a Map for values.

### Named gaps, for the owner to decide
README.md or NOTES.md gives each of these. I tried them, and they could hurt a user.
- **Four merges lose a change, and say `:clean`.** Key 0 starts as 0 in the first three.
  - Set it to 9 in the base after forking. `merge` of the two untouched forks has 0.
  - Set it to 1 on our side and 2 on theirs, and leave the draft unsettled. `auto_merge` of theirs with the draft has 0.
  - Take in their 2 with `merge`, and then set theirs back to 0. `auto_merge` of the two has 2.
  - With a tolerance of 0.1, `merge_by` drops their change from 1.0 to 1.05.
- **Two maps with one id accept each other's Branches.** A `put` with the wrong map's Branch changed an unrelated branch.
- **Trials that aren't close to a full base each copy it all.** 300 trials that change 600 keys and add one take 194,561 pages on 101,000 facts, and 9,421,062 on 102,399.
- **Some merges take quadratic time.**
  - Merging 10,000 kept trials into one branch takes 5 s. Releasing them takes 2 s more, which README.md doesn't mention.
  - Merging 10,000 trials into each of two branches takes 11 s, even if each trial is released. One `release` of either branch then takes 3 s.
  - Two branches that each name themselves first in `auto_merge_by` take 2.5 s for 10,000 rounds of one key each.
- **A thinned branch is slow to visit.** With ten of a million entries left, each call of `each` takes 1 ms.
- **Chosen keys are slow.** 100,000 Ints whose hashes agree in ten bits take 5 s to put.

### What else I tried
- 1,587 random histories of 250 steps, beside a plain model that keeps every past. They had up to 28,000 keys and pages of 8 to 4,096 slots, in maps that did and didn't remember. Branches were thinned, emptied, refilled and taken to the edge of growing. Keys were Ints, texts on both sides of 40 bytes with NULs and accents, and a type whose hashes collide in twenties. Every entry, diff, conflict and refusal agreed. No pages were left once the last branch was emptied.
- Twelve kinds of key from another project, among them recursive variants, optionals, tuples, arrays and ranged types. All worked, and all released beside a claim.
- Thinning a million entries in the order of `each`, and then merging or copying the rest into a new branch, with pages of up to 65,536 slots. Each took under half a second.
- Searches of 100 trials a round across a doubling, on 0.8 and 3.1 million facts. With old bases released, they stayed within about one doubled array.

## 2027-01-09, at d57d620
One new bug, which stops a release. I saw no wrong answer, lost data or panic. The code hasn't changed since the review above, so its two bugs are still open.

### Bugs
**3. A program with a claim can't be released if it merges floats by a named function.** Add the package to a new project, as test/importer_with_claim.sh does, and run `stet release` on this:

```stet
import local/forkmap { ForkMap }

fn twice(n: u8) -> Int {
  claim result >= n

  Int(n) * 2
}

fn is_same(a: F64, b: F64) -> Bool { a.bits() == b.bits() }

fn main() {
  var map = ForkMap<Int, F64>.with_id(1)
  base = map.new_branch()
  _ = map.merge_by(base, base, base, is_same)
  Console.print("{twice(2)} {map.branch_count()}")
}
```
- Right answer: a release that prints `4 2`, as `stet run` does. README.md sends floats to the `_by` calls, and this is the very test that it suggests, given a name. It's an equivalence, and has no effects.
- What it did: "release: FAILED: 3 claims aren't proved", at diffs.stet:35, forkmap.stet:469 and forkmap.stet:470. For the last two, the prover "can't read one of the calls that it leads to", and adds that this may be Stet's fault.
- It also fails with `auto_merge_by`, with F32 values, with `(a, b) => is_same(a, b)`, and with no claim at all if a key's type has an `is Hashed` line.
- It passes if the test is written out in the closure, with `diff_by`, with a named function on Ints or on a record or List of floats, or with neither a claim nor such a line.

**Bug 2 is wider than README.md says.** It also fails for `data W { n: Nil }`, whose only field is a record with none.

### Named gaps, for the owner to decide
I tried these, which the review above doesn't list, and they could hurt a user.
- **A merge's test that has an effect stops a release too.** In a program with a claim, pass `merge_by` a closure on Ints that counts its calls in a `var`, or that logs. It fails at bug 3's lines. README.md gives "no effects" only as a place where the proofs stop, and `diff_by` releases with a closure that counts.
- **Using a branch as a worklist takes quadratic time.** Get any one entry, by failing from the first call of `each`'s closure, remove it, and repeat. Emptying 100,000 Int keys takes 4 s, and a million take 9 minutes. README.md says that `each` takes time for a branch's room, but there's no other way to ask for one entry.
- **A plain hash of your own makes removals quadratic.** With `state *% 31 +% u64.wrap(@n)` on ids in a row, a million puts take 50 ms, and removing them in order takes 115 s. Only a comment in hashing.stet says that the bits have to be well mixed.
- **Open trials on a full base take gigabytes if the base is small or its pages are large.** Each trial here adds ten Int keys, and all are kept.
  - 10,000 trials take 20 MB on 6,100 facts, and 2.9 GB on 6,144.
  - With pages of 512 slots, and a base that was first forked at 98,000 facts, 1,000 trials take 93 MB on 102,300 facts, and 4.6 GB on 102,390. With the default pages, the latter takes 10 MB.

### What else I tried
- Releases of other projects that have a claim. They passed with nine more kinds of key, among them distinct types, Box and Frozen, and with some twenty kinds of value, among them Decimals, Paths, Deques, stored functions and Branches. Closures for `each` that fail, print or edit another map passed too.
- README.md's two examples, a server with a map behind a locked port, and a program with `must only panic explicitly`. All released, and the examples print what they should.
- The package's tests as JavaScript and as Wasm. All that can run there passed.
- 600 random histories of 150 steps in a release build, beside a plain model, with `Int?` values, so that a stored none has to differ from a missing key. Half the diffs and merges used a test that calls some unequal values the same. Every answer agreed.
- Forty stages of 200 MB each in long Text keys and values, which were released, emptied or thinned. The peak was 300 MB.
- Many branches on a million facts, in a map that remembers: 500,000 open trials, undo lists of 100,000 released in three orders, a search tree with 400,000 leaves, a tournament of 100,000 merges, one-way merges and a queue of 1,000 late trials. Each took under 6 s, and no run of merges slowed as it went on.
