// Finds the epochs that are so far from the span that they may be mistyped.
import ./windows { Span }

const max_distance = 30 * 24h

pub data FarEpochs { count: Int, farthest: Moment }

// How many microseconds an epoch is before the span's start or after its end.
spec fn micros_off(epoch: Moment, span: Span) -> Int {
  max(span.start * 1_000_000 - epoch.micros(), epoch.micros() - span.end * 1_000_000)
}

spec fn is_far(epoch: Moment, span: Span) -> Bool {
  micros_off(epoch, span) > 30 * 86_400 * 1_000_000
}

// Returns none if no epoch is more than 30 days from the span.
pub fn far_from(epochs: [Moment], span: Span) -> FarEpochs? {
  claim (result is not none) == epochs.any(epoch => is_far(epoch, span))
  claim if result is some(far) { far.count == epochs.count(epoch => is_far(epoch, span)) }
  claim if result is some(far) {
    far.farthest == epochs.first_where(
      epoch => epochs.all(other => micros_off(other, span) <= micros_off(epoch, span))
    )
  }

  farthest = try epochs.max_by(epoch => distance(epoch, span))
  count = epochs.count(epoch => distance(epoch, span) > max_distance)
  if count > 0 { FarEpochs { count, farthest } } else { none }
}

// This is negative inside the span.
fn distance(epoch: Moment, span: Span) -> Duration {
  max(Moment.from_seconds(span.start) - epoch, epoch - Moment.from_seconds(span.end))
}
