// Finds the delay from the music itself, and follows it when it jumps.
//
// Each frame of the track and the recording is whitened, and added to a correlation of all lags.
// Its peaks go on trial, and one that wins often enough sets the delay. The work on a frame is done
// in small jobs while the next hop is recorded. They're due at fixed samples, so no block has much
// to do, and block sizes can't matter.
//
// The constants here and in the parts were tuned on synthesized songs, with and without a leak.

import ./audio { SampleRate }
import ./band { Edges }
import ./by_samples { Stepper }
import ./correlation { Correlation }
import ./evidence { credit_to_find, credit_to_move }
import ./fourier { RowCount }
import ./rows { WeightCount, lanes }
import ./spectrum { Spectrum, Whitener }
import ./trial { Trial, Win, covers, seats }

// A frame's size is a power of two, so it lasts from this long to twice as long.
const most_frames_per_second = 12

// A delay of a second has at most 14 parts, or 22 with the span of a hint. That leaves enough of
// these for the other jobs.
const jobs_per_hop = 32
const first_seat_job = 2
const first_part_job = first_seat_job + seats.size

// The scores are brought up to date this often, and sink by a factor of e in `memory_seconds`.
const reviews_per_second = 6
const memory_seconds = 1.0

// A trial ends at the first review after this. It has to last for more than one beat of a drum.
const trial_ms = 750

// A hint's echo has shown itself once the track has played for this much longer than the hint. With
// a hint of a second, that still leaves time to set another delay within two.
const hint_wait_ms = 650

// The delay is this share of the weights before the echo, where a sixteenth to a quarter is
// allowed.
const weights_per_lead = 8

// A hop lasts from 42 to 83 ms.
type Timing { hops_per_review: Size, hops_per_trial: Size, kept: F32, edges: Edges }
  where 0 < hops_per_review <= hops_per_trial

fn Timing.new(sample_rate: SampleRate, hop: Size) -> Timing {
  require 0 < hop <= sample_rate / 10

  hops_per_review = (sample_rate / reviews_per_second + hop / 2) / hop
  Timing {
    hops_per_review,
    hops_per_trial: (sample_rate / 1000 * trial_ms).ceil_div(hop).round_up(hops_per_review),
    kept: F32((-F64(hops_per_review * hop) / F64(sample_rate) / memory_seconds).exp()),
    edges: Edges.new(sample_rate, 2 * hop),
  }
}

pub type Search {
  // The longest delay that it may set. In a retake, the correlation's last lag can be later.
  pub readonly longest: Size,
  pub readonly delay: Size? = none,
  // A retake's delay, from the last take. It's only used if it covers the first echo that's found,
  // or one that's about as strong.
  pub readonly hint: Size?,
  // How many hops it takes for the hint's echo to show, and how many of those have gone by since
  // the track's first sound.
  hint_wait: Size,
  waited: Size = 0,
  weights: WeightCount,
  timing: Timing,
  // The last whole frame and the hop that's being recorded. The track has the last lag too.
  heard: List<F32>,
  played: List<F32>,
  // How much of that hop has been recorded, and how much will have been at the next job.
  recorded: Size = 0,
  due: Size,
  // How many hops there are until the next review, and until the trial has run its time. Both count
  // the one that's being recorded.
  hops_to_review: Size,
  hops_to_verdict: Size,
  whitener: Whitener,
  heard_spectrum: Spectrum,
  played_spectrum: Spectrum,
  correlation: Correlation,
  trial: Trial,
  // The last trial's winner, unless it has set the delay.
  leader: Win? = none,
}
  claim @whitener.rows() == @correlation.rows and @trial.last_lag == @correlation.last_lag
  claim @heard_spectrum.bins.size == @correlation.rows
  claim @played_spectrum.bins.size == @correlation.rows
  claim @heard.size == 3 * @hop() and @played.size == @correlation.last_lag + 3 * @hop()
  claim @recorded < @due <= @hop()
  claim if @leader is some(win) { win.credit < credit_to_move }
  claim if @delay is some(delay) { delay <= @longest }
  claim (@hint else 0) <= @longest <= @correlation.last_lag

pub fn Search.new(
  sample_rate: SampleRate,
  longest: Size,
  weights: WeightCount,
  hint: Size? = none,
) -> Search {
  require (hint else 0) <= longest <= sample_rate

  claim result.delay is none and result.longest == longest and result.hint == hint

  var rows: RowCount = 64
  while rows * lanes * most_frames_per_second < sample_rate { rows *= 2 }
  hop = rows * lanes / 2

  // A hint can be right for an echo that's past the longest delay.
  last_lag = if hint is some(delay) { max(longest, delay + weights / 2 - 1) } else { longest }
  timing = Timing.new(sample_rate, hop)
  Search {
    longest,
    hint,
    hint_wait: ((hint else 0) + sample_rate / 1000 * hint_wait_ms) / hop,
    weights,
    timing,
    heard: List.filled(3 * hop, F32(0)),
    played: List.filled(last_lag + 3 * hop, F32(0)),
    due: hop / jobs_per_hop,
    hops_to_review: timing.hops_per_review,
    hops_to_verdict: timing.hops_per_trial,
    whitener: Whitener.new(rows),
    heard_spectrum: Spectrum.new(rows),
    played_spectrum: Spectrum.new(rows),
    correlation: Correlation.new(rows, last_lag),
    trial: Trial.empty(last_lag),
  }
}

inline fn Search.last_lag(self) -> Size { @correlation.last_lag }

// The delay to learn at, which a retake has before any is found.
pub inline fn Search.learning_delay(self) -> Size? { @delay else @hint }

fn Search.open_hint(self) -> Size? {
  if @delay is none { @hint } else { none }
}

inline fn Search.hop(self) -> Size { @correlation.rows * lanes / 2 }

// Takes the next sample of the recording and of the track. The delay may then have changed.
pub inline fn Search.hear(edit self, heard: F32, played: F32) {
  claim @longest == old @longest and @hint == old @hint
  claim if old @delay is not none { @delay is not none }

  @heard[2 * @hop() + @recorded] = heard
  @played[@last_lag() + 2 * @hop() + @recorded] = played
  if @recorded + 1 < @due { @recorded += 1 } else { @work() }
}

fn Search.work(edit self) {
  claim @longest == old @longest and @hint == old @hint
  claim if old @delay is not none { @delay is not none }

  (hop, spacing) = (@hop(), @hop() / jobs_per_hop)
  @do_job((@due - 1) / spacing)
  if @due + spacing <= hop {
    (@recorded, @due) = (@due, @due + spacing)
    return
  }

  @heard.copy_items(hop, 0, @heard.size - hop)
  @played.copy_items(hop, 0, @played.size - hop)
  (@recorded, @due) = (0, spacing)
}

fn Search.do_job(edit self, job: Size) {
  last_job = first_part_job + @correlation.parts
  if job == 0 {
    @whiten_track(0)
    @correlation.add_track(@played_spectrum.bins)
    if @waited < @hint_wait and (@waited > 0 or not @played_spectrum.is_silent) { @waited += 1 }
  } else if job == 1 {
    @whitener.whiten(edit @heard_spectrum, @heard[..2 * @hop()], :microphone)
  } else if job < first_part_job {
    seat = seats[job - first_seat_job]
    @whiten_track(@trial.lag(seat) else return)
    @trial.hear(seat, @heard_spectrum, @played_spectrum, @timing.edges)
  } else if job < last_job {
    part = job - first_part_job
    @correlation.add_recording(part, @heard_spectrum.bins)
    if @is_review() { @correlation.update(part, @timing.kept, @whitener.fourier) }
  } else if job == last_job {
    @end_hop()
  }
}

fn Search.whiten_track(edit self, lag: Size) {
  require lag <= @last_lag()

  start = @last_lag() - lag
  @whitener.whiten(edit @played_spectrum, @played[start..start + 2 * @hop()], :track)
}

inline fn Search.is_review(self) -> Bool { @hops_to_review <= 1 }

fn Search.end_hop(edit self) {
  if @hops_to_verdict > 0 { @hops_to_verdict -= 1 }
  if @is_review() {
    @hops_to_review = @timing.hops_per_review
    @review()
  } else {
    @hops_to_review -= 1
  }
}

// Begins the next trial if this one has run its time, or is upset.
fn Search.review(edit self) {
  is_over = @hops_to_verdict == 0
  if is_over and @open_hint() is some(hint) and @is_too_soon_for(hint) {
    // The verdict waits for the next review. Beginning again would hold up the winner too long.
    @trial.add_hint(hint, @weights, @correlation)
    return
  }

  if is_over { @end_trial() }
  var next = Trial.new(@correlation, @delay, @weights)
  if @open_hint() is some(hint) { next.add_hint(hint, @weights, @correlation) }
  if is_over or @trial.is_upset_by(next, @correlation) {
    (@trial, @hops_to_verdict) = (next, @timing.hops_per_trial)
  }
}

// Whether an echo would win before the hint's could be heard, which may be the stronger.
fn Search.is_too_soon_for(self, hint: Size) -> Bool {
  @waited < @hint_wait
    and @trial.winner(@timing.hops_per_trial, @leader, @correlation) is some(win)
    and win.lag < hint
}

fn Search.end_trial(edit self) {
  win = @trial.winner(@timing.hops_per_trial, @leader.take(), @correlation) else return
  needed = if @delay is none { credit_to_find } else { credit_to_move }
  if win.credit < needed { @leader = win } else { @delay = @delay_for(win.lag) }
}

fn Search.delay_for(self, lag: Size) -> Size? {
  if @open_hint() is some(hint)
      and (covers(hint, @weights, lag) or @trial.upholds_hint(lag, @correlation)) {
    return hint
  }

  if lag > @longest { return @delay }
  max(lag - @weights / weights_per_lead, 0)
}

// A claim can't call a method that edits, so this makes the call on a copy.
pub Search is Stepper {
  fn stepped(take self, heard: F32, played: F32) -> (Search, F32) {
    claim never panics
    claim terminates

    @hear(heard, played)
    (self, heard)
  }
}
