// Compacts the store for strands that are anywhere in the caller's data, by walking over it twice.
//
// The first walk marks the bytes that survive, which then slide down. The second gives each strand
// its new address. survivors.stet works out where the bytes go.
//
// During a walk, the store is moved into a Frozen that the keeper shares. A keeper that borrowed it
// couldn't be passed to a helper along with a record that holds a borrow. The keeper is gone by the
// time that the store is moved back, so that copies nothing.

part of twowords

// What `compact_with` lends to its closure.
pub unique type Keeper { stage: Stage }

type Stage = first(FirstWalk) | second(SecondWalk)

type FirstWalk { old_store: Frozen<Store>, marks: Marks }
  claim @marks.fits(@old_store.size())

// By now the old store is gone. Only the claims can still read it, and the code has just its range
// of addresses.
type SecondWalk {
  old_store: ProofOnly<Store>,
  old_base: Base,
  old_size: Size,
  moves: Moves,
  new_store: Frozen<Store>,
}
  claim @old_base == @old_store.base and @old_size == @old_store.size()
  claim @new_store.base == @old_base + @old_size
  claim @moves.turns(@old_store.buffer.bytes(), @new_store.buffer.bytes())

// Has a strand survive the compaction. It panics if the store doesn't hold it.
pub inline fn Keeper.keep(edit self, edit s: Strand) {
  // The first walk only marks the text. In the second, a strand gets the same text in the new
  // store, unless it's already there. Neither walk accepts any other strand.
  claim if (old self).is_first_walk() {
    s == old s and @is_first_walk() and @old_store().holds(s)
  } else {
    identical(self, old self)
      and (@old_store().holds(old s) or @new_store().holds(old s))
      and (if @old_store().holds(old s) { @new_store().reads(s, @old_store().text_of(old s)) })
      and (if @new_store().holds(old s) { s == old s })
  }

  claim identical(@old_store(), (old self).old_store())

  if s.is_inline() { return }
  match edit @stage {
    :first(first) => first.mark(s)
    :second(second) => second.update(edit s)
  }
}

// Marks a long strand's text as surviving.
inline fn FirstWalk.mark(edit self, s: Strand) {
  proved require not s.is_inline()

  start = @old_store.start_of(s)
  @marks.mark(start, start + s.size())
}

// Points a long strand at its text in the new store.
inline fn SecondWalk.update(self, edit s: Strand) {
  proved require not s.is_inline()

  if @new_store.holds(s) { return }  // The walk has already been here.
  start = locate(s, @old_base, @old_size) else panic(not_held)
  new_start = @moves.new_position(start)
  if @moves.new_position(start + s.size()) - new_start != s.size() {
    panic("the second walk kept a strand that the first one didn't")
  }

  proof survivors.range_moves(
    @moves,
    @old_store.buffer.bytes(),
    @new_store.buffer.bytes(),
    start,
    s.size(),
  )
  s = strand.long(s.prefix(), @new_store.base + new_start, s.size())

  // The first walk may not have seen this strand.
  if not @new_store.holds(s) { panic(not_held) }
}

inline fn Store.walk_twice(edit self, walk: fn(edit Keeper)) {
  (old_base, old_size) = (@base, @size())
  old_store: ProofOnly<Store> = proof_only(self)

  moves = @find_survivors(walk).into_moves()
  moves.apply(edit @buffer.bytes())
  @buffer.bytes().shrink_to_fit()
  @base += old_size

  new_store = Frozen.of(replace(edit self, Store.new()))
  _ = run_walk(walk, :second(SecondWalk { old_store, old_base, old_size, moves, new_store }))
  self = new_store.into_owned()
}

// Runs the first walk, which leaves the store as it was.
inline fn Store.find_survivors(edit self, walk: fn(edit Keeper)) -> Marks {
  old_store = Frozen.of(replace(edit self, Store.new()))
  marks = {
    walked = run_walk(walk, :first(FirstWalk { old_store, marks: Marks.new(old_store.size()) }))
    :first(first) = take walked else panic("a keeper stays in its pass")
    take first.marks
  }

  self = old_store.into_owned()
  marks
}

// Lends a keeper to the walk, and returns what it has become. The walk could swap it for that of
// another compaction, whose marks might not fit this store.
inline fn run_walk(walk: fn(edit Keeper), take stage: Stage) -> Stage {
  old_size = stage.old_size()
  var keeper = Keeper { stage }
  walk(edit keeper)
  if keeper.stage.old_size() != old_size { panic("a keeper stays with its store") }
  take keeper.stage
}

inline fn Stage.old_size(self) -> Size {
  match self {
    :first(first) => first.old_store.size()
    :second(second) => second.old_size
  }
}

// The terms that claims about a keeper use.

internal spec fn Keeper.is_first_walk(self) -> Bool { @stage is :first(_) }

// The store before the compaction.
internal spec fn Keeper.old_store(self) -> Store {
  match @stage {
    :first(first) => first.old_store.value
    :second(second) => second.old_store
  }
}

// The store after the compaction. In the first walk there's none yet, so this is empty.
internal spec fn Keeper.new_store(self) -> Store {
  if @stage is :second(second) { second.new_store.value } else { Store.new() }
}
