// Branches that keep merging each other in go on sharing their pages, however they do it. This
// knows nothing of how a merge is made, so it draws teams of every shape and habit.

import forkmap { Branch, ForkMap }
import random

// Who merges whom in a round. None of these can make two branches ambiguous when they merge.
type Shape =
  | hub    // The first branch and each of the others merge each other in, at any time.
  | chain  // So does each branch and the next.
  | tree   // So does each branch and an earlier one.
  | ring   // Each branch in turn merges in the one before it, and the first merges in the last.

// When a branch changes, besides at the start of a round.
type Timing = never_again | before_taking | before_giving | after_taking

type Naming = taker_first | giver_first | either_first

// The taker is replaced by its merge with the giver.
data Link { taker: Int, giver: Int }

type Team {
  map: ForkMap<Int, Int>,
  rng: random.Rng,
  branches: List<Branch>,
  // How many keys each branch changes at a time.
  paces: List<Int>,
  timing: Timing,
  naming: Naming,
  key_count: Int,
  write_count: Int = 0,
  peak_page_count: Int = 0,
}

fn Team.write(edit self, at: Int, key: Int, value: Int?) {
  @map.set(@branches[at], key, value)
  @write_count += 1
}

fn Team.change(edit self, at: Int) {
  for _ in 0..@paces[at] {
    (key, value) = (@rng.below(@key_count), @rng.below(1000))
    match @rng.below(8) {
      0 => @write(at, key, none)
      1 => @write(at, key, @map.get(@branches[at], key))
      2 | 3 => {
        // Another branch makes the same change, or one that conflicts.
        @write(at, key, value)
        @write(@rng.below(@branches.size), key, value + @rng.below(2))
      }
      else => @write(at, key, value)
    }
  }
}

fn Team.merge(edit self, link: Link) {
  if @timing == :before_taking { @change(link.taker) }
  if @timing == :before_giving { @change(link.giver) }
  (taker, giver) = (@branches[link.taker], @branches[link.giver])
  is_taker_first = @naming == :taker_first or (@naming == :either_first and @rng.below(2) == 0)
  (ours, theirs) = if is_taker_first { (taker, giver) } else { (giver, taker) }
  match @map.auto_merge(ours, theirs) {
    :clean(merged) => @branches[link.taker] = merged
    :conflicted(draft, conflicts) => {
      @branches[link.taker] = draft
      for key, conflict in conflicts { @write(link.taker, key, conflict.theirs) }
    }
  }

  @peak_page_count = max(@peak_page_count, @map.page_count())
  @map.release(taker)
  if @timing == :after_taking { @change(link.taker) }
}

fn Team.run_round(edit self, links: [Link]) {
  for at in 0..@branches.size { @change(at) }
  for link in links { @merge(link) }
}

// Parts a branch from the others' pages.
fn Team.upset(edit self) {
  at = @rng.below(@branches.size)
  match @rng.below(3) {
    0 => @map.reserve(@branches[at], @key_count >> @rng.below(2))
    1 => for _ in 0..@key_count / 10 { @write(at, @rng.below(@key_count), -1) }
    else => {
      first = @key_count * (1 + @rng.below(1000))
      for key in first..first + @key_count / 2 { @write(at, key, -1) }
    }
  }
}

fn links_of(shape: Shape, size: Int, edit rng: random.Rng) -> List<Link> {
  var links = List<Link>()
  for at in 1..size {
    partner = match shape {
      :hub => 0
      :chain | :ring => at - 1
      :tree => rng.below(at)
    }

    links.push(Link { taker: at, giver: partner })
    if shape != :ring { links.push(Link { taker: partner, giver: at }) }
  }

  if shape == :ring {
    links.push(Link { taker: 0, giver: size - 1 })
  } else {
    rng.shuffle(edit links)
  }

  links
}

fn try_team(seed: Int) {
  var rng = random.new(u64(seed))
  var map = ForkMap<Int, Int>.new(8 << rng.below(2), remembers: true)
  (size, key_count) = (2 + rng.below(5), 50_000 + rng.below(50_000))
  root = map.new_branch()
  for key in 0..key_count { map.put(root, key, 0) }
  branches = List.filled_by(size, _ => map.fork(root))
  map.release(root)
  shape = Shape.all[rng.below(Shape.all.size)]
  var links = links_of(shape, size, edit rng)
  is_order_fixed = shape == :ring or rng.below(2) == 0
  var team = Team {
    map,
    branches,
    paces: List.filled_by(size, at => if at == 0 { 1 } else { [0, 1, 1, 5][rng.below(4)] }),
    timing: Timing.all[rng.below(Timing.all.size)],
    naming: Naming.all[rng.below(Naming.all.size)],
    key_count,
    rng,
  }

  // Only the last 100 rounds are measured, so pages that pile up have had 500 rounds to do so.
  for round in 0..600 {
    if round < 20 and team.rng.below(15) == 0 { team.upset() }
    if round == 500 { (team.write_count, team.peak_page_count) = (0, 0) }
    if not is_order_fixed { team.rng.shuffle(edit links) }
    team.run_round(links)
  }

  // Beyond what one of them takes alone, each branch may have pages for four rounds of changes.
  for branch in team.branches[1..] { team.map.release(branch) }
  if team.peak_page_count - team.map.page_count() > size * 4 * team.write_count / 100 {
    panic("team {seed}, a {shape} of {size}, piled up pages")
  }
}

fn main() {
  for seed in 0..200 { try_team(seed) }
}
