// Checks and times the package on heaps of a million claims, in the shapes that are hardest for it.
// A call that looked beyond its neighborhood would take hours over these, and not a second.
part scale/withdrawals
part scale/notices
part scale/choices
part scale/replacements
part scale/slow_calls

// The helpers that those share.
part scale/heaps
part scale/timing

import random
import support { Entry, Fact, FactHeap }

const claim_count = 1_000_000

fn main() {
  check_withdrawals()
  check_notices()
  check_choices()
  check_replacements()
  check_slow_calls()
}
