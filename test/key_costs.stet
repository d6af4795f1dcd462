// Only writing a long key may cost time for its length. This draws runs that write one a few times,
// among thousands of other calls, and compares each with the same run on a short key.
import backtrack { Cell, Checkpoint, Stack, Store, Table }
import random
import ./timing { Comparisons }

const most_repeats = 3000

// A table is the store's first, which is never discarded, or else its newest.
type Target = first_table | newest_table

// Which cell or key a call uses as its phase repeats.
type Walk = same | up | down

type Call =
  | checkpoint
  | commit_innermost
  | commit_half
  | rollback
  | set(Walk)
  | push
  | put(Target, Walk)
  | remove(Target, Walk)
  | new_table
  | discard_newest
  | discard_oldest

type Phase = repeat(List<Call>, Size) | put_key(Target) | remove_key(Target)

type Run {
  store: Store<Int>,
  cells: List<Cell<Int>>,
  stack: Stack<Int>,
  first_table: Table<Int>,
  tables: Deque<Table<Int>> = Deque(),
  checkpoints: List<Checkpoint> = [],
}

fn Run.table(self, target: Target) -> Table<Int> {
  if target == :newest_table and @tables.last() is some(table) and @store.has_table(table) {
    table
  } else {
    @first_table
  }
}

fn Walk.position(self, n: Int) -> Int {
  match self {
    :same => 0
    :up => n
    :down => most_repeats - 1 - n
  }
}

fn Run.discard(edit self, table: Table<Int>?) {
  if table is some(made) and @store.has_table(made) { @store.discard(made) }
}

fn Run.make(edit self, call: Call, n: Int) {
  match call {
    :checkpoint => @checkpoints.push(@store.checkpoint())
    :commit_innermost => if @checkpoints.pop() is some(inner) { @store.commit(inner) }
    :commit_half => {
      closed = @checkpoints.split_off(@checkpoints.size / 2)
      if closed.first() is some(checkpoint) { @store.commit(checkpoint) }
    }
    :rollback => if @checkpoints.pop() is some(inner) { @store.rollback(inner) }
    :set(walk) => @store.set(@cells[walk.position(n)], n)
    :push => @store.push(@stack, n)
    :put(target, walk) => @store.put(@table(target), "k{walk.position(n)}", n)
    :remove(target, walk) => _ = @store.remove(@table(target), "k{walk.position(n)}")
    :new_table => @tables.push_back(@store.new_table())
    :discard_newest => @discard(@tables.pop_back())
    :discard_oldest => @discard(@tables.pop_front())
  }
}

// The phases are inside a checkpoint that they can't close, which is committed at the end.
fn run_phases(phases: [Phase], key: Text) -> Bool {
  var store = Store<Int>.new()
  cells = List.filled_by(most_repeats, _ => store.new_cell(0))
  (stack, first_table, outermost) = (store.new_stack(), store.new_table(), store.checkpoint())
  var run = Run { store, cells, stack, first_table }
  for phase in phases {
    match phase {
      :repeat(calls, repeats) => for n in 0..repeats {
        for call in calls { run.make(call, n) }
      }
      :put_key(target) => run.store.put(run.table(target), key, 0)
      :remove_key(target) => _ = run.store.remove(run.table(target), key)
    }
  }

  run.store.commit(outermost)
  run.store.trail_size() == 0
}

fn random_call(edit rng: random.Rng) -> Call {
  target: Target = if rng.chance(0.25) { :first_table } else { :newest_table }
  walk = Walk.all[rng.below(3)]
  match rng.below(18) {
    0..=2 => :checkpoint
    3 => :commit_innermost
    4 => :commit_half
    5 => :rollback
    6..=7 => :set(walk)
    8 => :push
    9..=12 => :put(target, walk)
    13 => :remove(target, walk)
    14..=15 => :new_table
    16 => :discard_newest
    else => :discard_oldest
  }
}

fn random_phase(edit rng: random.Rng) -> Phase {
  target = Target.all[rng.below(2)]
  match rng.below(8) {
    0..=1 => :put_key(target)
    2 => if rng.below(3) == 0 { :remove_key(target) } else { :repeat([:checkpoint], 1) }
    else => {
      var calls = List.filled_by(1 + rng.below(5), _ => random_call(edit rng))

      // Some phases are like a row of attempts, each with a level of its own.
      if rng.below(2) == 0 {
        calls.insert(0, :checkpoint)
        calls.push(if rng.chance(0.25) { :rollback } else { :commit_innermost })
      }

      // Some are like a row of blocks, each with a table of its own.
      if rng.below(3) == 0 {
        calls.insert(0, :new_table)
        calls.push(:discard_newest)
      }

      :repeat(calls, [1, 1 + rng.below(20), most_repeats, most_repeats][rng.below(4)])
    }
  }
}

fn main() {
  var times = Comparisons.new()

  // What one write of the key costs on this machine, including the commit that drops its save.
  one_write = timing.time_of("write a key", () => {
    every _ in 0..20 { run_phases([:put_key(:first_table)], times.long_key) }
  }) / 20

  for seed in 0..2000 {
    var rng = random.new(seed)
    phases = List.filled_by(8, _ => random_phase(edit rng))
    writes = phases.count(phase => phase is not :repeat(_, _))
    allowance = one_write * (5 * writes) + 10ms
    times.compare_keys("seed {seed}", allowance, key => run_phases(phases, key))
  }

  times.fail_if_slow()
}
