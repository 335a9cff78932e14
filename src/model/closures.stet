// When the operator has closed the dome.
pub module

import ./times { Second }

// The dome is open again at `until`. With none, it's closed until further notice.
pub data Closure { from: Second, until: Second?, why: Text }
