// The two ways to say which times are wanted. Both include their ends.
import cli
import ./times { Time }

// --from and --to where either may be left out. The comments on the fields are their help.
pub data Bounds {
  from: Time? = none,  // start here, and not at the first record
  to: Time? = none,    // stop here, and not at the last record
}

pub Bounds is cli.Cli { from as "--from TIME", to as "--to TIME" }

pub fn Bounds.are_backward(self) -> Bool {
  @from is some(first) and @to is some(last) and first > last
}

pub fn Bounds.contains(self, time: Time) -> Bool { (@from else time) <= time <= (@to else time) }

// What's cut or checked, once both ends are known. It has at least one instant.
pub data Interval { from: Time, to: Time } where from <= to
