// When a lunch is served.

pub data Hours { opens_at: Moment, closes_at: Moment } where is_valid(opens_at, closes_at)

pub fn is_valid(opens_at: Moment, closes_at: Moment) -> Bool { 1m <= closes_at - opens_at <= 24h }

pub fn Hours.length(self) -> Duration { @closes_at - @opens_at }

// How long the counter has been open by `time`.
pub fn Hours.elapsed(self, time: Moment) -> Duration {
  min(max(time, @opens_at), @closes_at) - @opens_at
}

// The same in minutes, counting one that has only begun.
pub fn Hours.minutes_begun(self, time: Moment) -> Int { @elapsed(time).ms().ceil_div(60_000) }
