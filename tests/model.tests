// Compares the store with a model that copies everything at each checkpoint. Both are given every
// handle and checkpoint that has been made so far, including stale and closed ones.
import backtrack {
  Cell, Checkpoint, ClosedCheckpoint, Counter, Overflow, Stack, StaleHandle, Store, Table,
}
import random
import ./helpers { expect_refused }

// Things are numbered in the order they were made, and one that's missing has been removed.
data World {
  cells: Map<Int, Text> = Map(),
  counters: Map<Int, Int> = Map(),
  stacks: Map<Int, List<Text>> = Map(),
  tables: Map<Int, List<(Text, Text)>> = Map(),  // Each is its keys and values, oldest key first.
}

type Written = cell(Int) | counter(Int) | item(Int, Int) | entry(Int, Text) | discard(Int)

// An open checkpoint, with the world as it was then, and what its level has written since. An
// attempt's checkpoint has no number, since nobody else is given it.
data Snapshot { number: Int?, world: World, written: Set<Written> = Set() }

data Model { world: World = World {}, snapshots: List<Snapshot> = [] }

fn Model.note(edit self, written: Written) {
  if edit @snapshots.last() is some(snapshot) { snapshot.written.add(written) }
}

fn Model.level_of(self, number: Int) -> Size? {
  @snapshots.find_where(snapshot => snapshot.number == number)
}

fn Model.rollback(edit self, level: Size) {
  @world = @snapshots[level].world
  @snapshots.truncate(level)
}

fn Model.commit(edit self, level: Size) {
  for snapshot in @snapshots.split_off(level) {
    for written in snapshot.written { @note(written) }
  }

  @forget_lost_tables()
}

// A level keeps nothing of a table that's gone, unless rolling it back would bring that back.
fn Model.forget_lost_tables(edit self) {
  edit snapshot = @snapshots.last() else return
  snapshot.written.retain(written => match written {
    :entry(n, _) | :discard(n) => @world.tables.has(n) or snapshot.world.tables.has(n)
    else => true
  })
}

// How a closure ends, once it has made its changes. It may fail with a type of its own, or pass on
// one of the store's.
type Ending = finish | give_up | stale | closed | overflow

data GaveUp {}

fn end(ending: Ending) {
  match ending {
    :finish => {}
    :give_up => fail GaveUp {}
    :stale => fail StaleHandle {}
    :closed => fail ClosedCheckpoint {}
    :overflow => fail Overflow {}
  }
}

// Makes a call, and says how it ended.
fn ending_of(call: fn() fails GaveUp | StaleHandle | ClosedCheckpoint | Overflow) -> Ending {
  call() catch failure {
    return match failure {
      GaveUp(_) => :give_up
      StaleHandle(_) => :stale
      ClosedCheckpoint(_) => :closed
      Overflow(_) => :overflow
    }
  }

  :finish
}

// Half of the closures finish.
fn random_ending(edit rng: random.Rng) -> Ending {
  if rng.below(2) == 0 { :finish } else { Ending.all[1 + rng.below(Ending.all.size - 1)] }
}

// A step's first number picks a handle or a checkpoint.
type Step =
  | checkpoint
  | commit(u8)
  | rollback(u8)
  | attempt(List<Step>, Ending)
  | new_cell(u8)
  | set(u8, u8)
  | update(u8, Ending)
  | new_counter(i8)
  | set_count(u8, i8)
  | add(u8, i8)
  | new_stack
  | push(u8, u8)
  | pop(u8)
  | truncate(u8, u8)
  | new_table
  | put(u8, u8, u8)
  | update_key(u8, u8, Ending)
  | remove(u8, u8)
  | clear(u8)
  | discard(u8)

// There are only a few keys, so that steps often meet the same one.
const all_keys: List<Text> = ["", "a", "A", "b", "ab", "a key that's too long to hash in one step"]

fn picked_key(pick: u8) -> Text { all_keys[Int(pick) % all_keys.size] }

type Pair {
  store: Store<Text> = Store<Text>.new(),
  model: Model = Model {},
  checkpoints: List<Checkpoint> = [],
  cells: List<Cell<Text>> = [],
  counters: List<Counter> = [],
  stacks: List<Stack<Text>> = [],
  tables: List<Table<Text>> = [],
}

// Counts back from the newest, so that small numbers tend to pick what's still there.
fn picked(count: Size, pick: u8) -> Int { count - 1 - Int(pick) % count }

// Starts with one of each, so that every step has something to pick.
fn Pair.new(label: Int = 0) -> Pair {
  var pair = Pair { store: Store<Text>.new(label) }
  for step in [Step.new_cell(0), :new_counter(0), :new_stack, :new_table, :checkpoint] {
    pair.run(step)
  }

  pair
}

// Each step has a function, which makes the call on the store and does the same to the model. If
// the model no longer has what the step picked, the store has to refuse the call.
fn Pair.run(edit self, step: Step) {
  match step {
    :checkpoint => @run_checkpoint()
    :commit(pick) => @run_commit(picked(@checkpoints.size, pick))
    :rollback(pick) => @run_rollback(picked(@checkpoints.size, pick))
    :attempt(steps, ending) => @run_attempt(steps, ending)
    :new_cell(value) => @run_new_cell("{value}")
    :set(pick, value) => @run_set(picked(@cells.size, pick), "{value}")
    :update(pick, ending) => @run_update(picked(@cells.size, pick), ending)
    :new_counter(start) => @run_new_counter(start)
    :set_count(pick, count) => @run_set_count(picked(@counters.size, pick), count)
    :add(pick, amount) => @run_add(picked(@counters.size, pick), amount)
    :new_stack => @run_new_stack()
    :push(pick, value) => @run_push(picked(@stacks.size, pick), "{value}")
    :pop(pick) => @run_pop(picked(@stacks.size, pick))
    :truncate(pick, size) => @run_truncate(picked(@stacks.size, pick), size)
    :new_table => @run_new_table()
    :put(pick, key, value) => @run_put(picked(@tables.size, pick), picked_key(key), "{value}")
    :update_key(pick, key, ending) => {
      @run_update_key(picked(@tables.size, pick), picked_key(key), ending)
    }
    :remove(pick, key) => @run_remove(picked(@tables.size, pick), picked_key(key))
    :clear(pick) => @run_clear(picked(@tables.size, pick))
    :discard(pick) => @run_discard(picked(@tables.size, pick))
  }
}

fn Pair.run_checkpoint(edit self) {
  @model.snapshots.push(Snapshot { number: @checkpoints.size, world: @model.world })
  @checkpoints.push(@store.checkpoint())
}

fn Pair.run_commit(edit self, n: Int) {
  level = @model.level_of(n) else {
    expect @store.commit(@checkpoints[n]) fails ClosedCheckpoint {}
    return
  }

  @store.commit(@checkpoints[n])
  @model.commit(level)
}

fn Pair.run_rollback(edit self, n: Int) {
  level = @model.level_of(n) else {
    expect @store.rollback(@checkpoints[n]) fails ClosedCheckpoint {}
    return
  }

  @store.rollback(@checkpoints[n])
  @model.rollback(level)
}

// The steps may be any at all, so they can nest attempts, leave checkpoints open, and close the
// ones around this attempt.
fn Pair.run_attempt(edit self, steps: [Step], ending: Ending) {
  level = @model.snapshots.size
  @model.snapshots.push(Snapshot { number: none, world: @model.world })

  // The pair needs its store to take the steps, so it borrows it back from the attempt.
  var store = replace(edit @store, Store<Text>.new()), answer: Int? = none
  seen = ending_of(() => {
    answer = store.attempt((edit trial) => {
      swap(edit @store, edit trial)
      @run_all(steps) catch refusal { panic("the model allows a step that failed: {refusal}") }
      swap(edit @store, edit trial)
      end(ending)
      steps.size
    })
  })

  @store = store
  is_still_open = @model.snapshots.get(level) is some(snapshot) and snapshot.number is none
  if not is_still_open {
    expect seen == :closed
  } else if ending == :finish {
    expect seen == :finish and answer == steps.size
    @model.commit(level)
  } else {
    expect seen == ending
    @model.rollback(level)
  }
}

fn Pair.run_new_cell(edit self, value: Text) {
  @model.world.cells[@cells.size] = value
  @cells.push(@store.new_cell(value))
}

fn Pair.run_set(edit self, n: Int, value: Text) {
  edit cell = @model.world.cells.get(n) else {
    expect @store.set(@cells[n], value) fails StaleHandle {}
    return
  }

  @store.set(@cells[n], value)
  cell = value
  @model.note(:cell(n))
}

fn Pair.run_update(edit self, n: Int, ending: Ending) {
  edit cell = @model.world.cells.get(n) else {
    expect @store.update(@cells[n], (edit text) => text.add("!")) fails StaleHandle {}
    return
  }

  seen = ending_of(() => {
    @store.update(@cells[n], (edit text) => {
      text.add("!")
      end(ending)
    })
  })

  expect seen == ending
  cell.add("!")
  @model.note(:cell(n))
}

fn Pair.run_new_counter(edit self, start: Int) {
  @model.world.counters[@counters.size] = start
  @counters.push(@store.new_counter(start))
}

fn Pair.run_set_count(edit self, n: Int, count: Int) {
  edit counter = @model.world.counters.get(n) else {
    expect @store.set_count(@counters[n], count) fails StaleHandle {}
    return
  }

  @store.set_count(@counters[n], count)
  counter = count
  @model.note(:counter(n))
}

fn Pair.run_add(edit self, n: Int, amount: Int) {
  edit counter = @model.world.counters.get(n) else {
    expect @store.add(@counters[n], amount) fails StaleHandle {}
    return
  }

  @store.add(@counters[n], amount)
  counter += amount
  @model.note(:counter(n))
}

fn Pair.run_new_stack(edit self) {
  @model.world.stacks[@stacks.size] = []
  @stacks.push(@store.new_stack())
}

fn Pair.run_push(edit self, n: Int, item: Text) {
  edit items = @model.world.stacks.get(n) else {
    expect @store.push(@stacks[n], item) fails StaleHandle {}
    return
  }

  @store.push(@stacks[n], item)
  items.push(item)
  @model.note(:item(n, items.size - 1))
}

fn Pair.run_pop(edit self, n: Int) {
  edit items = @model.world.stacks.get(n) else {
    expect @store.pop(@stacks[n]) fails StaleHandle {}
    return
  }

  popped = items.pop()
  expect @store.pop(@stacks[n]) == popped
  if popped is not none { @model.note(:item(n, items.size)) }
}

fn Pair.run_truncate(edit self, n: Int, size: Size) {
  edit items = @model.world.stacks.get(n) else {
    expect @store.truncate(@stacks[n], size) fails StaleHandle {}
    return
  }

  @store.truncate(@stacks[n], size)
  size_before = items.size
  items.truncate(size)
  for position in size..size_before { @model.note(:item(n, position)) }
}

fn Pair.run_new_table(edit self) {
  @model.world.tables[@tables.size] = []
  @tables.push(@store.new_table())
}

fn Pair.run_put(edit self, n: Int, key: Text, value: Text) {
  edit entries = @model.world.tables.get(n) else {
    expect @store.put(@tables[n], key, value) fails StaleHandle {}
    return
  }

  @store.put(@tables[n], key, value)
  if entries.find_where(entry => entry.0 == key) is some(at) {
    entries[at].1 = value
  } else {
    entries.push((key, value))
  }

  @model.note(:entry(n, key))
}

fn Pair.run_update_key(edit self, n: Int, key: Text, ending: Ending) {
  edit entries = @model.world.tables.get(n) else {
    expect @store.update_key(@tables[n], key, (edit text) => text.add("!")) fails StaleHandle {}
    return
  }

  var runs = 0, answer: Bool? = none
  seen = ending_of(() => {
    answer = @store.update_key(@tables[n], key, (edit text) => {
      runs += 1
      text.add("!")
      end(ending)
    })
  })

  at = entries.find_where(entry => entry.0 == key) else {
    expect answer == false and runs == 0
    return
  }

  expect runs == 1 and seen == ending and answer != false
  entries[at].1.add("!")
  @model.note(:entry(n, key))
}

fn Pair.run_remove(edit self, n: Int, key: Text) {
  edit entries = @model.world.tables.get(n) else {
    expect @store.remove(@tables[n], key) fails StaleHandle {}
    return
  }

  was_there = entries.any(entry => entry.0 == key)
  expect @store.remove(@tables[n], key) == was_there
  entries.retain(entry => entry.0 != key)
  if was_there { @model.note(:entry(n, key)) }
}

fn Pair.run_clear(edit self, n: Int) {
  edit entries = @model.world.tables.get(n) else {
    expect @store.clear(@tables[n]) fails StaleHandle {}
    return
  }

  @store.clear(@tables[n])
  for (key, _) in replace(edit entries, []) { @model.note(:entry(n, key)) }
}

fn Pair.run_discard(edit self, n: Int) {
  if not @model.world.tables.has(n) {
    expect @store.discard(@tables[n]) fails StaleHandle {}
    return
  }

  @store.discard(@tables[n])
  @model.world.tables.swap_remove(n)
  @model.note(:discard(n))
  @model.forget_lost_tables()
}

fn Pair.expect_agreement(self) {
  var seen = World {}
  for n, cell in @cells {
    if @store.has_cell(cell) { seen.cells[n] = @store.get(cell) }
  }

  for n, counter in @counters {
    if @store.has_counter(counter) { seen.counters[n] = @store.count(counter) }
  }

  for n, stack in @stacks {
    if not @store.has_stack(stack) { continue }
    items = @store.items(stack)
    expect @store.top(stack) == items.last() and @store.item(stack, items.size) is none
    seen.stacks[n] = items
  }

  for n, table in @tables {
    if not @store.has_table(table) { continue }
    listed = @store.keys(table)
    expect @store.key_count(table) == listed.size
    for key in all_keys {
      expect (@store.lookup(table, key) is not none) == listed.has(key)
    }

    seen.tables[n] = listed.map(key => (key, @store.lookup(table, key) else panic("it's listed")))
  }

  expect seen == @model.world
  expect @store.depth() == @model.snapshots.size
  for n, checkpoint in @checkpoints {
    expect @store.is_open(checkpoint) == (@model.level_of(n) is not none)
  }

  // Each level holds exactly one save for each thing that it wrote.
  expect @store.trail_size() == @model.snapshots.sum(snapshot => snapshot.written.size)
}

fn Pair.run_all(edit self, steps: [Step]) {
  for step in steps {
    @run(step)
    @expect_agreement()
  }
}

// Rolls back one level at a time, to bring out any save that's wrong.
fn Pair.unwind(edit self) {
  while @model.snapshots.last() is some(snapshot) {
    @store.rollback(@checkpoints[snapshot.number else panic("every attempt has ended")])
    @model.rollback(@model.snapshots.size - 1)
    @expect_agreement()
  }
}

test "the store agrees with one that's copied at each checkpoint" (steps: List<Step>) {
  var pair = Pair.new()
  pair.run_all(steps)
  pair.unwind()
}

// Any step but an attempt or a discard. It mostly closes the innermost checkpoint, so that nests
// get deep. It makes so few tables that discards would soon leave none to write to, so the runs
// that discard tables draw those steps themselves.
fn Pair.random_step(self, edit rng: random.Rng) -> Step {
  pick = u8(rng.below(6))
  value = u8(rng.below(100))
  key = u8(rng.below(all_keys.size))
  innermost = u8(@checkpoints.size - 1 - (@model.snapshots.last()?.number else 0))
  match rng.below(56) {
    0..=7 => :checkpoint
    8..=11 => :commit(innermost)
    12..=13 => :rollback(innermost)
    14 => if value < 50 { :commit(pick) } else { :rollback(pick) }
    15 => [Step.new_cell(value), :new_counter(1), :new_stack, :new_table][value % 4]
    16..=20 => :set(pick, value)
    21..=22 => :update(pick, random_ending(edit rng))
    23..=25 => :add(pick, i8(value))
    26 => :set_count(pick, i8(value))
    27..=33 => :push(pick, value)
    34..=38 => :pop(pick)
    39 => :truncate(pick, value % 4)
    40..=48 => :put(pick, key, value)
    49..=50 => :update_key(pick, key, random_ending(edit rng))
    51..=54 => :remove(pick, key)
    else => :clear(pick)
  }
}

// An attempt of a few steps, among which are other attempts until `depth` runs out.
fn Pair.random_attempt(self, edit rng: random.Rng, depth: Int) -> Step {
  var steps = List<Step>()
  for _ in 0..rng.below(6) {
    is_nested = depth > 0 and rng.below(3) == 0
    steps.push(
      if is_nested { @random_attempt(edit rng, depth - 1) } else { @random_step(edit rng) }
    )
  }

  :attempt(steps, random_ending(edit rng))
}

// Generated lists are short, and close most of their checkpoints early. These runs are long, nest
// deeply, and mostly commit the innermost checkpoint, so that levels of all sizes get merged.
test "they agree over long runs with deep nests" {
  var rng = random.new(each(0..40)), pair = Pair.new()
  for _ in 0..3 { pair.run_all([:new_cell(0), :new_counter(0), :new_stack]) }
  for _ in 0..560 { pair.run_all([pair.random_step(edit rng)]) }
  pair.unwind()
}

test "they agree over long runs of nested attempts" {
  var rng = random.new(each(0..40)), pair = Pair.new()
  for _ in 0..3 { pair.run_all([:new_cell(0), :new_counter(0), :new_stack]) }
  for _ in 0..70 {
    pair.run_all([pair.random_step(edit rng), pair.random_attempt(edit rng, 3)])
  }

  pair.unwind()
}

// Tables come and go among the other steps, so that their room is used again at every depth. The
// runs differ in how many they make, so that a level may have more tables than saves, or fewer.
test "they agree over long runs that discard tables" {
  var rng = random.new(each(0..40)), pair = Pair.new()
  new_share = 1 + rng.below(4)
  for _ in 0..200 {
    step: Step = match rng.below(12 + new_share) {
      0..=6 => pair.random_step(edit rng)
      7..=9 => :discard(u8(rng.below(8)))
      10..=11 => :attempt(
        [:discard(u8(rng.below(8))), :new_table, :put(0, 0, 0), pair.random_attempt(edit rng, 1)],
        random_ending(edit rng),
      )
      else => :new_table
    }

    pair.run_all([step])
  }

  pair.unwind()
}

// A copy is given all the handles and checkpoints that its original had. The two then take turns,
// so that anything that they still shared would show.
test "a store and its copy each agree with a model of their own" (
  before: List<Step>,
  turns: List<(Step, Step)>,
) {
  var original = Pair.new()
  original.run_all(before)
  var duplicate = copy original
  for (first, second) in turns {
    original.run_all([first])
    duplicate.run_all([second])
  }

  original.unwind()
  duplicate.expect_agreement()
  duplicate.unwind()
}

test "they agree when a long run is handed from copy to copy" {
  var rng = random.new(each(0..20)), pair = Pair.new()
  for _ in 0..10 {
    for _ in 0..20 { pair.run_all([pair.random_step(edit rng)]) }

    // The original is rolled all the way back, and the run carries on in its copy.
    duplicate = copy pair
    pair.unwind()
    pair = duplicate
    pair.expect_agreement()
  }

  pair.unwind()
}

// Tries every call with everything that a store with another label has made. The model takes no
// step, since none of them may change anything.
fn Pair.expect_refusals(edit self, other: Pair) {
  for cell in other.cells {
    expect not @store.has_cell(cell)
    expect @store.get(cell) fails StaleHandle {}
    expect @store.set(cell, "?") fails StaleHandle {}
    expect @store.update(cell, (edit text) => text.add("?")) fails StaleHandle {}
  }

  for counter in other.counters {
    expect not @store.has_counter(counter)
    expect @store.count(counter) fails StaleHandle {}
    expect @store.set_count(counter, 1000) fails StaleHandle {}
    expect @store.add(counter, 1000) fails StaleHandle {}
  }

  for stack in other.stacks {
    expect not @store.has_stack(stack)
    expect @store.size(stack) fails StaleHandle {}
    expect @store.top(stack) fails StaleHandle {}
    expect @store.item(stack, 0) fails StaleHandle {}
    expect @store.items(stack) fails StaleHandle {}
    expect @store.push(stack, "?") fails StaleHandle {}
    expect @store.pop(stack) fails StaleHandle {}
    expect @store.truncate(stack, 0) fails StaleHandle {}
  }

  for table in other.tables { expect_refused(edit @store, table, "a", "?") }

  for checkpoint in other.checkpoints {
    expect not @store.is_open(checkpoint)
    expect @store.commit(checkpoint) fails ClosedCheckpoint {}
    expect @store.rollback(checkpoint) fails ClosedCheckpoint {}
  }

  @expect_agreement()
}

fn are_all_different<K: Key + Plain>(keys: [K]) -> Bool { Set.of(keys).size == keys.size }

// The twins take the same steps, so each handle of one differs only by its label from one of the
// other's.
test "stores with different labels refuse each other's handles, and no two handles are equal" (
  label: Int,
  steps: List<Step>,
) {
  set_time_limit(120s)
  var pair = Pair.new(label), twin = Pair.new(label ^ each(1, Int.min_value()))
  for step in steps {
    pair.run_all([step])
    twin.run_all([step])
    pair.expect_refusals(twin)
  }

  pair.unwind()
  expect are_all_different(pair.cells + twin.cells)
  expect are_all_different(pair.counters + twin.counters)
  expect are_all_different(pair.stacks + twin.stacks)
  expect are_all_different(pair.tables + twin.tables)
  expect are_all_different(pair.checkpoints + twin.checkpoints)
}
