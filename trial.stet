// Tries a few peaks on audio that came after they were picked, so that a peak by chance can't pass.
//
// The rivals are the highest peaks that the delay in use doesn't cover. They have to beat the best
// lag that it does cover, which is the holder.

import ./band { Band, Completeness, Edges, band_for }
import ./correlation { Correlation, least_sharpness }
import ./evidence { beats_chance, credit_to_move, evidence_for, is_fresh, margin }
import ./rows { WeightCount }
import ./spectrum { Spectrum }
import ./witness { Witness }

const most_rivals = 3

// The rivals are ranked by their scores, from the top down.
pub type Rank = Int where 0 <= it < most_rivals

const top: Rank = 0

// Each seat may have a witness, who has to hear every frame.
pub type Seat = incumbent | rival(Rank)

pub const seats = [Seat.incumbent, :rival(0), :rival(1), :rival(2)]

// A peak that's under this share of the holder's or the first rival's score isn't worth trying.
const least_share: F32 = 0.15

// A trial begins again for a peak that's this many times as high as the rival whose seat it'd take.
// Unless that's the first rival, it also has to be sharp, or the notes' many peaks would never let
// a trial end.
const upset: F32 = 1.5
const upset_sharpness: F32 = 8.0

// Whether an echo is in the first half of the span that the weights cover from this delay.
pub fn covers(delay: Size, weights: WeightCount, lag: Size) -> Bool {
  delay <= lag < delay + weights / 2
}

// The credit is for all of this echo's wins in a row.
pub data Win { lag: Size, credit: Size }

// Whom the rivals are compared with.
type Incumbent =
  | nobody
  // The best lag that the delay in use covers, which a rival has to beat.
  | holder(Witness)
  // The best lag that a retake's hint covers, while there's no delay yet. It keeps no rival from
  // winning, and only decides whether the hint is then kept.
  | hinted(Witness)

fn Incumbent.witness(self) -> Witness? {
  match self {
    :nobody => none
    :holder(witness) | :hinted(witness) => witness
  }
}

pub type Trial {
  pub readonly last_lag: Size,
  incumbent: Incumbent = :nobody,
  rivals: [Witness?; most_rivals] = [none; most_rivals],
}
  claim if @incumbent.witness() is some(witness) { witness.lag <= @last_lag }
  claim every rank in 0..most_rivals {
    if @rivals[rank] is some(witness) { witness.lag <= @last_lag }
  }

pub fn Trial.empty(last_lag: Size) -> Trial { Trial { last_lag } }

// A trial of the peaks as they are now. It has no holder unless there's a rival to compare it with.
pub fn Trial.new(correlation: Correlation, delay: Size?, weights: WeightCount) -> Trial {
  require if delay is some(first) { first <= correlation.last_lag }

  claim result.last_lag == correlation.last_lag

  last_lag = correlation.last_lag
  var trial = Trial.empty(last_lag)
  if delay is some(first) {
    trial.incumbent = :holder(best_covered(correlation, first, weights))
  }

  for start in 0..=last_lag by correlation.segment_size() {
    lag = correlation.peak_from(start) else continue
    if delay is some(first) and covers(first, weights, lag) { continue }
    trial.admit(lag, correlation)
  }

  highest = max(trial.height(:incumbent, correlation), trial.height(:rival(top), correlation))
  for rank in 0..most_rivals {
    if trial.height(:rival(rank), correlation) < least_share * highest { trial.rivals[rank] = none }
  }

  if not trial.has_rivals() { trial.incumbent = :nobody }
  trial
}

fn best_covered(correlation: Correlation, delay: Size, weights: WeightCount) -> Witness {
  require delay <= correlation.last_lag

  Witness(correlation.highest(delay, min(delay + weights / 2 - 1, correlation.last_lag)))
}

// Seats a retake's hint, in a trial that has no holder. Doing so again moves it to a better lag.
pub fn Trial.add_hint(edit self, hint: Size, weights: WeightCount, correlation: Correlation) {
  require hint <= @last_lag, @last_lag == correlation.last_lag

  if not @has_rivals() { return }
  best = best_covered(correlation, hint, weights)
  if @lag(:incumbent) != best.lag { @incumbent = :hinted(best) }
}

fn Trial.has_rivals(self) -> Bool { @rivals[top] is not none }

fn Trial.witness(self, seat: Seat) -> Witness? {
  match seat {
    :incumbent => @incumbent.witness()
    :rival(rank) => @rivals[rank]
  }
}

// Puts a rival in the last seat if it's higher than the one there, and moves it up past lower ones.
fn Trial.admit(edit self, lag: Size, correlation: Correlation) {
  require lag <= @last_lag, @last_lag == correlation.last_lag

  height = correlation.score(lag).abs()
  for rank in reverse 0..most_rivals {
    if height <= @height(:rival(rank), correlation) { return }
    if rank + 1 < most_rivals { @rivals[rank + 1] = @rivals[rank] }
    @rivals[rank] = Witness(lag)
  }
}

pub fn Trial.lag(self, seat: Seat) -> Size? {
  claim if result is some(lag) { lag <= @last_lag }

  @witness(seat)?.lag
}

fn Trial.height(self, seat: Seat, correlation: Correlation) -> F32 {
  require @last_lag == correlation.last_lag

  if @lag(seat) is some(lag) { correlation.score(lag).abs() } else { 0.0 }
}

pub fn Trial.hear(edit self, seat: Seat, heard: Spectrum, played: Spectrum, edges: Edges) {
  require heard.bins.size == played.bins.size

  match seat {
    :incumbent => if edit @incumbent is :holder(witness) | :hinted(witness) {
      witness.hear(heard, played, edges)
    }
    :rival(rank) => if edit @rivals[rank] is some(witness) { witness.hear(heard, played, edges) }
  }
}

// Whether a newer trial has a rival that this one can't do without.
pub fn Trial.is_upset_by(self, newer: Trial, correlation: Correlation) -> Bool {
  require @last_lag == correlation.last_lag, newer.last_lag == correlation.last_lag

  for rank in 0..most_rivals {
    lag = newer.lag(:rival(rank)) else break
    height = correlation.score(lag).abs()
    var about_as_high = 0
    for other in 0..most_rivals {
      if upset * @height(:rival(other), correlation) >= height { about_as_high += 1 }
    }

    if about_as_high <= rank and (rank == top or correlation.sharpness(lag) > upset_sharpness) {
      return true
    }
  }

  false
}

// All of its echoes are judged in one band, so that their strengths can be compared.
fn Trial.band(self) -> Band {
  var best = Completeness {}
  for seat in seats {
    if @witness(seat) is some(witness) { best = best.or_better(witness.completeness()) }
  }

  band_for(best)
}

// The strongest rival, if it has proved to be an echo and beats the holder. A trial is meant to
// have this many `frames`, and `last` is the last one's winner.
pub fn Trial.winner(self, frames: Size, last: Win?, correlation: Correlation) -> Win? {
  require @last_lag == correlation.last_lag, if last is some(win) { win.credit < credit_to_move }

  claim if result is some(win) { win.lag <= @last_lag }

  band = @band()
  best = try @strongest_rival(band, last, correlation)
  if not (beats_chance(best, frames) and is_fresh(best, correlation.score(best.lag))) {
    return none
  }

  evidence = try evidence_for(best, @holder(), correlation.sharpness(best.lag), band)
  Win { lag: best.lag, credit: earlier_credit(best.lag, last, correlation) + evidence.credit }
}

// The last trial's winner has a margin over the others.
fn Trial.strongest_rival(self, band: Band, last: Win?, correlation: Correlation) -> Witness? {
  claim if result is some(rival) { rival.lag <= @last_lag }

  var best = try @rivals[top], most = F32(0)
  for rank in 0..most_rivals {
    rival = @rivals[rank] else break
    has_won = earlier_credit(rival.lag, last, correlation) > 0
    strength = rival.strength(band) * if has_won { margin } else { 1.0 }
    if strength > most { (best, most) = (rival, strength) }
  }

  best
}

// The credit that the echo at this lag brings from the last trial. The peak of a dull sound is
// broad, so it may be a few samples from where it was.
fn earlier_credit(lag: Size, last: Win?, correlation: Correlation) -> Size {
  near = correlation.segment_size() / 4
  if last is some(win) and (lag - win.lag).abs() <= near { win.credit } else { 0 }
}

fn Trial.holder(self) -> Witness? {
  if @incumbent is :holder(witness) { witness } else { none }
}

// Whether the hint covers an echo of its own, which is about as strong as the winner at this lag.
// The last take may well have found that one.
pub fn Trial.upholds_hint(self, lag: Size, correlation: Correlation) -> Bool {
  require @last_lag == correlation.last_lag

  :hinted(hinted) = @incumbent else return false
  band = @band()

  // Within a millisecond or so, it's only the flank of the winner's peak.
  (hinted.lag - lag).abs() > correlation.segment_size() / 16
    and correlation.sharpness(hinted.lag) > least_sharpness
    and seats.all(
      seat => (@witness(seat)?.strength(band) else 0.0) <= margin * hinted.strength(band)
    )
}
