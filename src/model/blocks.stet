// What an astronomer asks for.
pub module

import ./times { Second }

// In seconds.
pub type Length = Int where 1 <= it <= times.last_second

// `earliest` and `latest` both limit the start. The larger priority wins.
pub data Block { target: Text, length: Length, earliest: Second, latest: Second, priority: Int }
