// What each report does to a timeline's visits, silences and moves.

import ../core/timeline { Timeline }
import ./terms { Effect, is_within }

// Compares the summaries just before and just after a report, both for the moment of that report.
pub fn effect_of_report(edit timeline: Timeline<Int>, state: Int, at: Moment) -> Effect {
  spec previous = old timeline.latest_state()
  spec is_in_time = is_within(at - old timeline.latest_report, old timeline.expires_after)
  spec is_repeat = is_in_time and state == previous
  spec is_move = is_in_time and state != previous

  claim succeeds == (at >= old timeline.latest_report and not (old timeline).is_retired_before(at))

  // A repeat never starts a visit unless the previous report had expired. Any other report does.
  claim if succeeds {
    every other: Int {
      is_new = other == state and not is_repeat
      result.after.of(other).visit_count() == result.before.of(other).visit_count() + Int(is_new)
    }
  }

  // A report says nothing about the time before it, so it can't fill in a silence.
  claim if succeeds { result.after.unknown == result.before.unknown }
  claim if succeeds {
    every other: Int {
      result.after.of(other).exact_time() == result.before.of(other).exact_time()
    }
  }

  // Each change that's seen is counted once, and nothing is counted across a silence.
  claim if succeeds {
    every from: Int {
      every to: Int {
        is_counted = is_move and from == previous and to == state
        result.after.move_count(from, to) == result.before.move_count(from, to) + Int(is_counted)
      }
    }
  }

  before = timeline.summary(at)
  timeline.report(state, at)
  Effect { before, after: timeline.summary(at) }
}

// A silence hides the end of one visit and the start of the next. So however soon the state changes
// after one, no average moves.
pub fn change_after_silence(
  edit timeline: Timeline<Int>,
  first: (Int, Moment),
  second: (Int, Moment),
  now: Moment,
) -> Effect {
  require timeline.expires_after is some(lifetime) and first.1 - timeline.latest_report > lifetime

  claim succeeds == (first.1 <= second.1 <= now and not (old timeline).is_retired_before(second.1))
  claim if succeeds {
    every state: Int {
      result.after.of(state).complete == result.before.of(state).complete
    }
  }

  before = timeline.summary(timeline.latest_report)
  timeline.report(first.0, first.1)
  timeline.report(second.0, second.1)
  Effect { before, after: timeline.summary(now) }
}
