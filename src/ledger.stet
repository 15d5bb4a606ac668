// Each slot's block, now and in the recent past. A moment is only known to be the worst once the
// trace has ended, so the past is kept for as long as a worse one may soon replace it.
import ./block { Block, no_block }
import ./ids { Slot }
import ./rows { Word }

data Change<W: Word> { slot: Slot, before: Block<W> }

// Has one change for each event, from the one at this index on.
data Page<W: Word> { first_event: Size, changes: List<Change<W>> = [] }

pub type Ledger<W: Word> {
  blocks: List<Block<W>>,
  full_pages: List<Page<W>> = [],
  page: Page<W> = Page { first_event: 0 },
}

pub fn Ledger.new(slot_count: Size) -> Ledger<W> {
  Ledger { blocks: List.filled(slot_count, no_block<W>()) }
}

pub inline fn Ledger.get(self, slot: Slot) -> Block<W>? {
  if @blocks[slot].exists() { @blocks[slot] } else { none }
}

// This is for a prefetch, so the slot may be a wrong guess.
pub inline fn Ledger.peek(self, slot: Slot) -> Block<W> { @blocks.get(slot) else no_block<W>() }

pub inline fn Ledger.prefetch(self, slot: Slot) { @blocks.prefetch(slot) }

// Call this once for each event, even one that changed nothing.
pub inline fn Ledger.record(edit self, slot: Slot, block: Block<W>?) {
  before = replace(edit @blocks[slot], block else no_block<W>())
  @page.changes.push(Change { slot, before })
}

pub inline fn Ledger.events_done(self) -> Size { @page.end() }

fn Page.end(self) -> Size { @first_event + @changes.size }

// Says that no moment before this one will be asked about.
pub fn Ledger.forget_before(edit self, events_done: Size) {
  now = @events_done()
  @full_pages.retain(page => page.end() > events_done)
  if events_done < now {
    @full_pages.push(replace(edit @page, Page { first_event: now }))
    @page.changes.reserve(@full_pages[@full_pages.size - 1].changes.size * 9 / 8)
  } else {
    @page.first_event = now
    @page.changes.clear()
  }
}

// Visits the blocks that were live after this many events, in no particular order.
pub fn Ledger.each_block_at(self, events_done: Size, visit: fn(Block<W>)) {
  require (@full_pages.first()?.first_event else @page.first_event) <= events_done

  // A slot's first change since that moment says what it held then.
  var has_changed = List.filled(@blocks.size, false)
  for index in 0..=@full_pages.size {
    page = @full_pages.get(index) else @page
    for change in page.changes.last_items(max(page.end() - events_done, 0)) {
      if replace(edit has_changed[change.slot], true) { continue }
      if change.before.exists() { visit(change.before) }
    }
  }

  for slot, block in @blocks {
    if not has_changed[slot] and block.exists() { visit(block) }
  }
}
