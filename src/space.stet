// Hands out the joined volume's blocks for its new bookkeeping.
import bitset { BitSet }
import ./ext/superblock { Block }

pub type Space {
  first: Block,
  end: Block,
  pub readonly taken: BitSet,

  // What the old volumes used. It's handed out first, which leaves free blocks for the merge's
  // journal.
  used_before: BitSet,

  // Each search goes on from where it last stopped.
  next_reused: Size = 0,
  next_free: Size,
  next_run: Size,
}

pub fn Space.new(first: Block, end: Block, take taken: BitSet, take used_before: BitSet) -> Space {
  Space { first, end, taken, used_before, next_free: first, next_run: first }
}

// Returns how many blocks are free both before and after the merge. Its journal needs such blocks.
pub fn Space.spare_count(self) -> Size {
  var busy = copy @taken
  busy.add_all(@used_before)
  @end - @first - busy.count_in(@first, @end)
}

spec fn Space.has_just_taken(self, before: Space, block: Int) -> Bool {
  @first <= block < @end and @taken.has(block) and not before.taken.has(block)
}

spec fn Space.keeps_taken(self, before: Space) -> Bool {
  every block: Int { not before.taken.has(block) or @taken.has(block) }
}

// Takes these very blocks, or none of them.
pub fn Space.take_exactly(edit self, start: Size, count: Size) -> Bool {
  claim result
    == (@first <= start
      and start + count <= @end
      and every block in start..start + count { not (old @taken).has(block) })
  claim every block: Int {
    @taken.has(block) == ((old @taken).has(block) or (result and start <= block < start + count))
  }

  if start < @first or start + count > @end { return false }
  for block in start..start + count {
    if @taken.has(block) { return false }
  }

  for block in start..start + count { @taken.add(block) }
  true
}

// Takes blocks that follow each other and aren't `avoided`, and returns the first. It doesn't go
// back to a gap that an earlier call passed, since it's meant for inode tables, which are all
// alike.
pub fn Space.take_run(edit self, count: Size, avoided: BitSet) -> Block? {
  claim if result is some(start) {
    every block in start..start + count { @has_just_taken(old self, block) }
  }

  claim @keeps_taken(old self)

  while @next_run + count <= @end {
    start = @next_run
    if avoided.first_from(start) is some(block) and block < start + count {
      @next_run = block + 1
      continue
    }

    if @take_exactly(start, count) { return start }
    @next_run = (@taken.first_from(start) else @end) + 1
  }

  none
}

pub fn Space.take_block(edit self, preferred: Block?) -> Block? {
  claim if result is some(block) { @has_just_taken(old self, block) }
  claim @keeps_taken(old self)

  if preferred is some(block) and @take_exactly(block, 1) { return block }
  while @used_before.first_from(@next_reused) is some(block) {
    @next_reused = block + 1
    if @take_exactly(block, 1) { return block }
  }

  @next_reused = @end
  while @next_free < @end {
    block = @next_free
    @next_free += 1
    if @take_exactly(block, 1) { return block }
  }

  none
}

// Returns the blocks of both volumes in one set, at their addresses in the joined one.
pub fn joined_blocks(first: BitSet, second: BitSet, offset: Block) -> BitSet {
  claim every block: Int {
    if first.has(block) { result.has(block) }
  }

  claim every block: Size {
    if second.has(block) { result.has(block + offset) }
  }

  var blocks = copy first, next = 0
  while second.first_from(next) is some(block) {
    invariant every done: Size {
      if done < next and second.has(done) { blocks.has(done + offset) }
    }

    blocks.add(block + offset)
    next = block + 1
  }

  blocks
}
