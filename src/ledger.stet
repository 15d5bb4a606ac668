// Each slot's block, now and in the recent past. A moment is only known to be the worst once the
// trace has ended, so the past is kept for as long as a worse one may soon replace it.
import ./block { Block, no_block }
import ./holes { NodeId }
import ./ids { Slot }
import ./rows { Word }

// What a slot held before an event. That block's guess at its leaf is no longer of use.
data Change<W: Word> { slot: Slot, start: W, size: W, rounding: u16, sliver: u16 }

// Has one change for each event, from the one at this index on.
data Page<W: Word> { first_event: Size, changes: List<Change<W>> = [] }

pub type Ledger<W: Word> {
  blocks: List<Block<W>>,
  // No changes are kept while there's no moment to go back to.
  is_watching: Bool = false,
  page: Page<W> = Page { first_event: 0 },
  full_pages: List<Page<W>> = [],
}

pub fn Ledger.new(slot_count: Size) -> Ledger<W> {
  Ledger { blocks: List.filled(slot_count, no_block<W>()) }
}

// Returns `no_block` if the slot has none.
pub inline fn Ledger.get(self, slot: Slot) -> Block<W> { @blocks[slot] }

// The slot may be a wrong guess.
pub inline fn Ledger.peek(self, slot: Slot) -> Block<W> { @blocks.get(slot) else no_block<W>() }

pub inline fn Ledger.prefetch(self, slot: Slot) { @blocks.prefetch(slot) }

pub inline fn Ledger.set_leaf(edit self, slot: Slot, leaf: NodeId) { @blocks[slot].leaf = leaf }

// Call this once for each event, even one that changed nothing.
pub inline fn Ledger.record(edit self, slot: Slot, block: Block<W>) {
  if @is_watching {
    Block { start, size, rounding, sliver, .. } = @blocks[slot]
    @page.changes.push(Change { slot, start, size, rounding, sliver })
  }

  @blocks[slot] = block
}

// Says that this moment, which is now, may be asked about.
pub inline fn Ledger.watch(edit self, events_done: Size) {
  if not replace(edit @is_watching, true) { @page.first_event = events_done }
}

fn Page.end(self) -> Size { @first_event + @changes.size }

// Says that no moment before this one will be asked about, or that none will.
pub fn Ledger.forget_before(edit self, oldest: Size?) {
  events_done = oldest else {
    @is_watching = false
    @full_pages.clear()
    @page.changes.clear()
    return
  }

  now = @page.end()
  @full_pages.push(replace(edit @page, Page { first_event: now }))
  @page.changes.reserve(@full_pages[@full_pages.size - 1].changes.size * 9 / 8)
  @full_pages.retain(page => page.end() > events_done)
}

// Visits the blocks that were live at a moment that's being watched, in no particular order.
pub fn Ledger.each_block_at(self, events_done: Size, visit: fn(Block<W>)) {
  require @is_watching
  require (@full_pages.first()?.first_event else @page.first_event) <= events_done

  // A slot's first change since that moment says what it held then.
  var has_changed = List.filled(@blocks.size, false)
  for index in 0..=@full_pages.size {
    page = @full_pages.get(index) else @page
    for change in page.changes.last_items(max(page.end() - events_done, 0)) {
      if replace(edit has_changed[change.slot], true) { continue }
      Change { start, size, rounding, sliver, .. } = change
      if size > 0 { visit(Block { start, size, rounding, sliver }) }
    }
  }

  for slot, block in @blocks {
    if not has_changed[slot] and block.exists() { visit(block) }
  }
}
