// What every policy is replayed with.
import ./heap { Limit }
import ./layout { Layout }
import ./region { max_size }
import ./trace { Trace }
import ./usage { Meter }

pub data Setup {
  layout: Layout = Layout {},
  limit: Limit = max_size,
  timeline_size: Size = 0,
  // With more holes than this, the index's leaves may not stay in the cache, so they're looked up
  // ahead. That only affects speed.
  many_holes: Size = 5000,
}

// What every policy's bytes are counted by.
pub fn Setup.meter(self, trace: Trace) -> Meter {
  claim result.layout == @layout
  claim result.smallest_usable_hole == @layout.block_size(trace.smallest_request else 0)

  Meter.new(@layout, trace.smallest_request else 0)
}
