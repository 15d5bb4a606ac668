// Chooses which copy of the replay runs. Narrow addresses have 32 bits, and reach at least 16 GiB.
// They're quicker, and each policy has a copy of its own for them. One copy serves every policy
// with wide addresses, which are rarely needed.
//
// A limit that no request meets changes nothing. So narrow addresses are used under a limit that's
// lowered to their reach, whenever that gives the same results.
import ./layout { Layout }
import ./policy { BestFit, FirstFit, NextFit, Policy, Rule, WorstFit }
import ./rows { Word }
import ./setup { Setup }
import ./trace { Trace }

pub type Width = narrow | wide

// A pass over a trace, which any copy of the replay can make.
pub trait Pass {
  type Result
  make<W: Word, R: Rule>(self, trace: Trace, setup: Setup, rule: R) -> Self.Result
}

// The largest region that narrow addresses can serve.
fn narrow_reach(layout: Layout) -> Int { (Int(i32.max_value()) - 1) * layout.alignment }

// A first replay can't know its peak, so it's tried with narrow addresses. It has to be made again
// with wide ones if it failed a request, and the lowered limit may be why.
pub fn must_widen(setup: Setup, narrow_failures: Size) -> Bool {
  setup.limit > narrow_reach(setup.layout) and narrow_failures > 0
}

// A second replay knows its peak, and needs no try. A limit that's no lower than the peak refuses
// just the requests that the user's limit did, so it may be narrow even if the first had to widen.
pub fn for_peak(layout: Layout, peak_size: Size) -> Width {
  if peak_size > narrow_reach(layout) { :wide } else { :narrow }
}

pub fn make<P: Pass>(
  pass: P,
  width: Width,
  trace: Trace,
  setup: Setup,
  policy: Policy,
) -> P.Result {
  if width is :wide { return pass.make<Int, Policy>(trace, setup, policy) }

  near = Setup { ..setup, limit: min(setup.limit, narrow_reach(setup.layout)) }
  match policy {
    :first => pass.make<i32, FirstFit>(trace, near, FirstFit {})
    :next => pass.make<i32, NextFit>(trace, near, NextFit {})
    :best => pass.make<i32, BestFit>(trace, near, BestFit {})
    :worst => pass.make<i32, WorstFit>(trace, near, WorstFit {})
  }
}
