// The four rules for choosing a hole. free_list.stet carries them out.

pub table Policy | title: Str {
  first          | "first fit"
  next           | "next fit"
  best           | "best fit"
  worst          | "worst fit"
}

// Says which policy is in force. A Policy says so as the program runs. Each of the types below says
// so as it's built, which gives that policy a copy of the replay with no other policy's code in it.
pub trait Rule: Plain {
  policy(self) -> Policy

  // What the index of holes has to keep up to date. If sizes are kept but aren't exact, one that's
  // too high is put right when it misleads a search.
  keeps_ranks(self) -> Bool { @policy() is not :worst }
  keeps_sizes(self) -> Bool { @policy() is not :best }
  keeps_exact_sizes(self) -> Bool { @policy() is :first | :worst }
  keeps_largest(self) -> Bool { @policy() is :worst }
  keeps_links(self) -> Bool { @policy() is :best }
}

pub data FirstFit {}
pub data NextFit {}
pub data BestFit {}
pub data WorstFit {}

pub Policy is Rule {
  fn policy(self) -> Policy { self }
}

pub FirstFit is Rule {
  fn policy(self) -> Policy { :first }
}

pub NextFit is Rule {
  fn policy(self) -> Policy { :next }
}

pub BestFit is Rule {
  fn policy(self) -> Policy { :best }
}

pub WorstFit is Rule {
  fn policy(self) -> Policy { :worst }
}
