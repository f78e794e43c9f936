// Compacts the store for strands that are anywhere in the caller's data, by walking over it twice.
//
// The first walk marks the bytes that survive, which then slide down. The second gives each strand
// its new address. survivors.stet works out where the bytes go.

part of twowords

inline fn Store.walk_twice(edit self, walk: fn(edit Keeper)) {
  (old_base, old_size) = (@base, @size())
  before: ProofOnly<Store> = proof_only(self)
  found = @run_walk(walk, old_base, old_size, :finding(Marks.new(old_size)), before)
  :finding(marks) = take found else panic("a keeper stays in its pass")

  moves = marks.into_moves()
  moves.apply(edit @buffer.bytes())
  @buffer.bytes().shrink_to_fit()
  @base += old_size
  _ = @run_walk(walk, old_base, old_size, :moving(moves), before)
}

// Runs one pass, and returns what it has become. The keeper shares the store, since one that
// borrowed it couldn't be passed to a helper along with a record that holds a borrow.
inline fn Store.run_walk(
  edit self,
  walk: fn(edit Keeper),
  base: Base,
  old_size: Size,
  take pass: Pass,
  before: ProofOnly<Store>,
) -> Pass {
  store = Frozen.of(replace(edit self, Store.new()))
  walked = {
    var keeper = Keeper { base, old_size, pass, store, before }
    walk(edit keeper)
    if keeper.old_size != old_size { panic("a keeper stays with its store") }
    take keeper.pass
  }

  self = store.into_owned()  // The keeper is gone, so this copies nothing.
  walked
}

// What `compact_with` lends to its closure. Its base and size are the store's before the
// compaction. It reads the store as it is, which in the second walk is already compacted. For the
// claims, it also has the store as it was.
pub unique type Keeper {
  base: Base,
  old_size: Size,
  pass: Pass,
  store: Frozen<Store>,
  before: ProofOnly<Store>,
}
  claim @before.base == @base and @before.size() == @old_size
  claim match @pass {
    :finding(marks) => marks.fits(@old_size) and identical(@store.value, @before)
    :moving(moves) => @store.base == @base + @old_size
      and moves.turns(@before.buffer.bytes(), @store.buffer.bytes())
  }

type Pass = finding(Marks) | moving(Moves)

// Has a strand survive the compaction. It panics if the store doesn't hold it.
pub inline fn Keeper.keep(edit self, edit s: Strand) {
  // The first walk only marks the text. In the second, a strand gets the same text in the new
  // store, unless it's already there. Neither walk accepts any other strand.
  claim match old @pass {
    :finding(_) => s == old s and @pass is :finding(_) and @before.holds(s)
    :moving(_) => identical(self, old self)
      and (@before.holds(old s) or @store.holds(old s))
      and (if @before.holds(old s) { @store.reads(s, @before.text_of(old s)) })
      and (if @store.holds(old s) { s == old s })
  }

  claim identical(@before, old @before)
  claim not @before.is_stale(old s)

  if s.is_inline() { return }
  match edit @pass {
    :finding(marks) => {
      start = @store.start_of(s)
      marks.mark(start, start + s.size())
    }
    :moving(moves) => {
      if @store.holds(s) { return }  // The walk has already been here.
      start = locate(s, @base, @old_size) else panic(not_held)
      new_start = moves.new_position(start)
      if moves.new_position(start + s.size()) - new_start != s.size() {
        panic("the second walk kept a strand that the first one didn't")
      }

      proof survivors.range_moves(
        moves,
        @before.buffer.bytes(),
        @store.buffer.bytes(),
        start,
        s.size(),
      )
      s = strand.long(s.prefix(), @store.base + new_start, s.size())

      // The first walk may not have seen this strand.
      if not @store.holds(s) { panic(not_held) }
    }
  }
}
