// Gathers the laws for the prover. They are rules about several calls, stated in terms of what a
// user can see, and users can't import them. A rule about one call is a claim on that call, in
// core/.
//
// README.md names the claims behind each rule that it calls proved.

import ./laws/availability
import ./laws/failures
import ./laws/periods
import ./laws/retirement
import ./laws/trackers
import ./laws/visits
