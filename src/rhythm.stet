// What a deer makes of the clacks that it has heard, and when it expects the next.
import ./promised

// A deer can't tell apart two times that differ by this many ticks or fewer. It's wide enough that
// a beat which a player keeps by hand counts as regular.
pub const slack = 6

// A guess at the intervals between clacks. `repeating` begins with the interval that's due next.
pub type Guess = repeating(List<Size>) | roughly(Size)

pub fn Guess.next_interval(self) -> Size {
  match self {
    :repeating(pattern) => pattern[0]
    :roughly(interval) => interval
  }
}

fn sound_alike(a: Size, b: Size) -> Bool { (a - b).abs() <= slack }

// How many of the latest intervals, without a break, sound like the one `period` places earlier.
fn echoes(intervals: [Size], period: Size) -> Size {
  require period <= intervals.size

  claim result <= intervals.size - period
  claim every i in intervals.size - result..intervals.size {
    sound_alike(intervals[i], intervals[i - period])
  }

  claim result == intervals.size - period
    or not sound_alike(
      intervals[intervals.size - result - 1],
      intervals[intervals.size - result - 1 - period],
    )

  for i in reverse period..intervals.size {
    if not sound_alike(intervals[i], intervals[i - period]) { return intervals.size - 1 - i }
  }

  intervals.size - period
}

// The length of a pattern that has just been heard twice over. Of several, it's the one that goes
// back furthest, and then the shortest.
fn best_period(intervals: [Size]) -> Size? {
  claim if result is some(chosen) {
    1 <= chosen <= intervals.size / 2 and echoes(intervals, chosen) >= chosen
  }

  claim every period in 1..intervals.size / 2 + 1 {
    if echoes(intervals, period) >= period {
      result is some(chosen)
        and echoes(intervals, chosen) >= echoes(intervals, period)
        and (chosen <= period or echoes(intervals, chosen) > echoes(intervals, period))
    }
  }

  var best: Size? = none, most_echoes = 0
  for period in 1..intervals.size / 2 + 1 {
    invariant if best is some(chosen) {
      most_echoes == echoes(intervals, chosen)
    } else {
      most_echoes == 0
    }

    // No pattern that's been tried so far goes back further than the best one.
    invariant every tried in 1..period {
      if echoes(intervals, tried) >= tried { most_echoes >= echoes(intervals, tried) }
    }

    invariant if best is some(chosen) {
      every shorter in 1..chosen { echoes(intervals, shorter) < most_echoes }
    }

    count = echoes(intervals, period)
    if count >= period and count > most_echoes { (best, most_echoes) = (period, count) }
  }

  best
}

// The last `length` intervals are each within 0.3 seconds of the one `length` places earlier.
spec fn ends_twice_over(intervals: [Size], length: Int) -> Bool {
  1 <= length <= intervals.size / 2 and every i in intervals.size - length..intervals.size {
    (intervals[i] - intervals[i - length]).abs() <= promised.slack
  }
}

// A rhythm that began after `start` other intervals, and has `period` intervals in each round. Each
// is within `waver` ticks of the one a round earlier.
pub spec data Beat { start: Int, period: Int, waver: Int }

// It has gone on for at least two rounds, and up to the latest interval.
spec fn Beat.runs_through(self, intervals: [Size]) -> Bool {
  @start >= 0
    and @period >= 1
    and 0 <= @waver <= slack
    and @start + 2 * @period <= intervals.size
    and every i in @start + @period..intervals.size {
      (intervals[i] - intervals[i - @period]).abs() <= @waver
    }
}

// It's only the end of a longer pattern, which has just been heard twice over too. A listener can't
// expect both to go on, and may be surprised when they part.
pub spec fn Beat.is_in_longer_pattern(self, intervals: [Size]) -> Bool {
  any length in intervals.size - @start - @period + 1..intervals.size / 2 + 1 {
    ends_twice_over(intervals, length)
  }
}

// It has had two rounds, and besides those as many intervals as came before it.
pub spec fn Beat.has_outlasted_the_rest(self, intervals: [Size]) -> Bool {
  intervals.size - @start >= 2 * @period + @start
}

// The pattern that's chosen goes back at least as far as the beat. If a round of each fits in the
// beat, then the two intervals that they put next both sound like the one a round of each ago.
proof fn chosen_pattern_keeps_the_beat(intervals: [Size], beat: Beat) {
  require beat.runs_through(intervals) and not beat.is_in_longer_pattern(intervals)

  spec size = intervals.size
  claim best_period(intervals) is some(chosen)
    and (intervals[size - chosen] - intervals[size - beat.period]).abs() <= slack + beat.waver

  prove echoes(intervals, beat.period) >= size - beat.start - beat.period
  chosen = best_period(intervals) else return
  prove ends_twice_over(intervals, chosen)
}

// With no pattern to go on, the guess is the average of the last `averaging_span` intervals.
pub fn guess(intervals: [Size], averaging_span: Size) -> Guess? {
  require averaging_span >= 1

  // Any regular rhythm is learned, however long its pattern and whatever came before it.
  claim every beat: Beat {
    if beat.runs_through(intervals) and not beat.is_in_longer_pattern(intervals) {
      result is some(guessed)
        and guessed is :repeating(_)
        and (guessed.next_interval() - intervals[intervals.size - beat.period]).abs()
          <= slack + beat.waver
    }
  }

  claim (result is none) == intervals.is_empty()

  // A pattern that it names is one that it has just heard twice over.
  claim if result is some(:repeating(pattern)) {
    ends_twice_over(intervals, pattern.size)
      and pattern == intervals[intervals.size - pattern.size..]
  }

  prove every beat: Beat {
    if beat.runs_through(intervals) and not beat.is_in_longer_pattern(intervals) {
      best_period(intervals) is some(chosen)
        and (intervals[intervals.size - chosen] - intervals[intervals.size - beat.period]).abs()
          <= slack + beat.waver
    }
  } by {
    chosen_pattern_keeps_the_beat(intervals, beat)
  }

  if intervals.is_empty() { return none }
  if best_period(intervals) is some(period) { return :repeating(intervals.last_items(period)) }

  recent = intervals.last_items(averaging_span)
  :roughly(recent.sum() / recent.size)
}

pub type Ear {
  pub readonly averaging_span: Size,  // how many intervals it averages when it hears no pattern
  pub readonly last_clack: Size? = none,  // tonight's
  pub readonly intervals: List<Size>,  // the whole season's
  pub readonly earlier_count: Size,  // how many of those are from earlier nights
  pub readonly was_misled: Bool = false,  // by those, at a clack that tonight's alone foretold
  pub readonly heard: ProofOnly<List<Size>> = proof_only([]),  // the tick of each clack tonight
} where averaging_span >= 1
  claim @last_clack == @heard.last()
  // Tonight's intervals follow on from the earlier ones, with nothing for the gap between nights.
  claim @intervals.size == @earlier_count + max(@heard.size - 1, 0)
  claim every i in 1..@heard.size {
    @intervals[@earlier_count + i - 1] == @heard[i] - @heard[i - 1]
  }

// It has heard nothing yet tonight, and these intervals on earlier nights.
pub fn Ear.new(averaging_span: Size, earlier_intervals: [Size] = []) -> Ear {
  Ear { averaging_span, intervals: copy earlier_intervals, earlier_count: earlier_intervals.size }
}

pub fn Ear.hear(edit self, now: Size) {
  claim @heard == old @heard + [now] and @earlier_count == old @earlier_count
  claim @last_clack == now
  claim if old @last_clack is some(last) {
    @intervals == old @intervals + [now - last]
  } else {
    @intervals == old @intervals
  }

  // Earlier nights can only once make it miss an exact rhythm that tonight alone would have taught.
  claim if old @was_misled { @was_misled }
  spec tonight = (old @intervals)[old @earlier_count..]
  claim if (old self).prediction() returns expected {
    every beat: Beat {
      if beat.waver == 0
          and beat.runs_through(tonight)
          and beat.has_outlasted_the_rest(tonight)
          and old @last_clack is some(last)
          and now - last == tonight[tonight.size - beat.period] {
        @was_misled or (expected is some(tick) and (now - tick).abs() <= promised.slack)
      }
    }
  }

  if @last_clack is some(last) {
    if @is_misled_about(now - last) { @was_misled = true }
    @intervals.push(now - last)
  }

  @last_clack = now
  @heard = proof_only(@heard + [now])
}

// The guess that it's going by, which is also the one that it gives at dawn.
//
// When a rhythm is kept up across two nights, the join usually skips part of a round. Then, once in
// every round, all of tonight so far repeats the end of last night, and passes for a longer
// pattern. That would keep the rhythm working all night, so a deer that's been misled puts tonight
// first.
pub fn Ear.best_guess(self) -> Guess? {
  // A pattern that it names is one that it has just heard twice over.
  claim if result is some(:repeating(pattern)) {
    ends_twice_over(@intervals, pattern.size)
      and pattern == @intervals[@intervals.size - pattern.size..]
  }

  // Until it hears a clack tonight, it guesses from its earlier nights.
  claim if @heard.size == 0 {
    result == guess(@intervals[..@earlier_count], @averaging_span)
  }

  if @was_misled { @tonights_pattern() else @seasons_guess() } else { @seasons_guess() }
}

// What it makes of the whole season.
fn Ear.seasons_guess(self) -> Guess? { guess(@intervals, @averaging_span) }

// The pattern in tonight's intervals alone, if they have one.
fn Ear.tonights_pattern(self) -> Guess? {
  guessed = try guess(@intervals[@earlier_count..], @averaging_span)
  if guessed is :repeating(_) { guessed } else { none }
}

fn Ear.is_misled_about(self, interval: Size) -> Bool {
  @tonights_pattern() is some(fresh)
    and sound_alike(fresh.next_interval(), interval)
    and @seasons_guess() is some(usual)
    and not sound_alike(usual.next_interval(), interval)
}

// The tick at which the next clack is expected.
pub fn Ear.prediction(self) -> Size? {
  // It has none for a night's first clack, nor for the second if it remembers no interval.
  claim (result is none) == (@heard.size == 0 or (@heard.size == 1 and @earlier_count == 0))

  // Its guess begins with the time from the last clack that it heard to the one that it expects.
  claim if result is some(tick) {
    @best_guess() is some(told) and match told {
      :repeating(pattern) => @heard.last() == tick - pattern[0]
      :roughly(interval) => @heard.last() == tick - interval
    }
  }

  (try @last_clack) + (try @best_guess()).next_interval()
}

// The intervals in which it's sure to find a rhythm.
pub spec fn Ear.trusted(self) -> [Size] {
  if @was_misled { @intervals[@earlier_count..] } else { @intervals }
}

// This rhythm has been heard for two rounds or more, and its next clack is due now.
pub spec fn Ear.is_on_the_beat(self, beat: Beat, now: Int) -> Bool {
  beat.runs_through(@trusted())
    and @last_clack is some(last)
    and (now - last - @intervals[@intervals.size - beat.period]).abs() <= beat.waver
}
