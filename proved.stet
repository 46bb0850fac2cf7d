// Stet proves all that a file of this name imports. Those are the package's laws: its promises
// about several calls together. The package's users can't import them, and never build them.

import ./laws/json_round_trip
import ./laws/loading
import ./laws/times
