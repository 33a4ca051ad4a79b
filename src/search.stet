// Looks for a better setting by changing neighboring controls together. For each window of
// neighbors, a branch and bound finds their best steps while the other controls stay as they are.
import ./bounds { Bounds, is_good }
import ./device { Step }
import ./gains { Gains, is_at_most }
import ./region { Region, Score, bounds_score }
import ./verdict { Verdict }

// On trial devices, windows of this size cost little, and wider ones seldom found more.
const max_neighbors = 8

// While a smaller miss is sought, the pitches without a tolerance rule nothing out, so many more
// regions are left. On trial devices, this did far more than a cleverer choice of band to halve.
const tolerance_effort_factor = 5

// How many regions each stage of the search may examine, except that a stage which rules out the
// other settings may get `tolerance_effort_factor` times as many (see `effort_to_settle`). It's a
// count and not a time, so that the same files always give the same answer.
pub type Effort = Int where it >= 1, "must be at least 1"

// The verdict goes by the table alone, so it never says that the bands don't add.
pub data Proposal { steps: List<Step>, verdict: Verdict }

// Looking only for a smaller worst miss or error is far quicker, since it needn't compare all the
// ties. Only a smaller miss may be bought with a larger worst error.
type Goal = better_score | smaller_miss | smaller_worst

// `steps` is the best setting so far, and `score` is its score.
type Search { steps: List<Step>, score: Score, effort_left: Int }

// A region that's still to be examined, and the band whose range was halved to make it.
type Branch { region: Region, band: Size }

spec fn all_match(pending: [Branch], gains: Gains) -> Bool {
  every branch in pending { branch.region.matches(gains) }
}

spec fn any_covers(pending: [Branch], steps: [Step]) -> Bool {
  any branch in pending { branch.region.covers(steps) }
}

// The best setting so far is in range, and its worst miss and error are no more than its score
// says.
spec fn Search.matches(self, gains: Gains) -> Bool {
  gains.allows(@steps)
    and gains.misses_by_at_most(@steps, @score.miss)
    and gains.is_within(@steps, @score.worst)
}

// It has a smaller worst miss, or the same one and no larger a worst error.
spec fn is_no_worse(score: Score, other: Score) -> Bool {
  score.miss < other.miss or (score.miss == other.miss and score.worst <= other.worst)
}

// The setting is safe, and has the smaller worst miss or error that the goal asks for.
spec fn Goal.is_reached(self, gains: Gains, steps: [Step], to_beat: Score) -> Bool {
  gains.allows(steps)
    and if self is :smaller_miss {
      is_good(gains, steps, to_beat.miss - 1, none)
    } else {
      is_good(gains, steps, to_beat.miss, to_beat.worst - 1)
    }
}

// The bounds admit every setting that would reach the goal, and only those under the ceiling.
// Unless the goal is a smaller miss, they admit none with a larger worst error.
spec fn Goal.is_served_by(self, gains: Gains, bounds: Bounds, to_beat: Score) -> Bool {
  bounds.loudest.size == gains.base_errors.size and every steps: List<Step> {
    (if @is_reached(gains, steps, to_beat) { bounds.admits(gains, steps) })
      and if bounds.admits(gains, steps) {
        gains.is_under_ceiling(steps)
          and (self is :smaller_miss or gains.is_within(steps, to_beat.worst))
      }
  }
}

// What a setting has to stay within to reach the goal. Returns none if no setting could.
fn Goal.bounds(self, gains: Gains, to_beat: Score) -> Bounds? {
  claim if result is some(bounds) {
    @is_served_by(gains, bounds, to_beat)
  } else {
    self is :smaller_miss and to_beat.miss == 0
  }

  match self {
    :better_score => Bounds.of(gains, to_beat.miss, to_beat.worst)
    :smaller_miss => if to_beat.miss == 0 { none } else { Bounds.of(gains, to_beat.miss - 1, none) }
    :smaller_worst => Bounds.of(gains, to_beat.miss, to_beat.worst - 1)
  }
}

// Returns none if only one setting is left. Bands that led to dead ends go first, which keeps the
// search on the part of the curve that's hard to fit.
fn band_to_halve(region: Region, dead_ends: [Int]) -> Size? {
  proved require is_at_most(region.low, region.high), every count in dead_ends { count >= 0 }
  claim if result is some(band) {
    band < region.low.size and region.low[band] < region.high[band]
  }

  claim if result is none { region.low == region.high }

  var chosen: Size? = none, top_priority = 0
  for band, low in region.low {
    invariant if chosen is none {
      top_priority == 0 and every i in 0..band { region.low[i] == region.high[i] }
    }

    priority = (region.high[band] - low) * (1 + dead_ends[band])
    if priority > top_priority { (chosen, top_priority) = (band, priority) }
  }

  chosen
}

// Pushes both halves. The one nearer to `step` goes last, so it's examined first.
fn push_halves(edit pending: List<Branch>, gains: Gains, region: Region, band: Size, step: Step) {
  proved require region.matches(gains), band < region.low.size, region.low[band] < region.high[band]
  claim if all_match(old pending, gains) { all_match(pending, gains) }

  // No setting is lost between the halves.
  claim every steps: List<Step> {
    if region.covers(steps) or any_covers(old pending, steps) { any_covers(pending, steps) }
  }

  middle = (region.low[band] + region.high[band]).floor_div(2)
  var near = region, far = region
  near.set_high(gains, band, middle)
  far.set_low(gains, band, middle + 1)
  if step > middle { swap(edit near, edit far) }
  pending.push(Branch { region: far, band })
  pending.push(Branch { region: near, band })
}

// Moves to the best setting that differs only in the bands from `first` up to `end`. If the effort
// runs out, it keeps the best that it found and returns false.
fn Search.explore(edit self, gains: Gains, first: Size, end: Size, goal: Goal) -> Bool {
  proved require @matches(gains), end <= @steps.size
  claim @matches(gains) and is_no_worse(@score, old @score)
  claim (@steps == old @steps and @score == old @score) or gains.is_under_ceiling(@steps)
  claim if result and first == 0 and end == @steps.size {
    every rival: List<Step> { not goal.is_reached(gains, rival, @score) }
  }

  spec is_whole = first == 0 and end == @steps.size

  var bounds = goal.bounds(gains, @score) else return true
  var window = Region.of(gains, @steps)
  for band in first..end {
    invariant every i in first..band {
      window.low[i] == gains.min_step(i) and window.high[i] == gains.max_step(i)
    }

    window.set_low(gains, band, gains.min_step(band))
    window.set_high(gains, band, gains.max_step(band))
  }

  var pending: List<Branch> = [Branch { region: window, band: first }]
  var dead_ends = List.filled(gains.band_count(), 0)
  while @effort_left > 0 and pending.pop() is some(branch) {
    invariant @matches(gains) and all_match(pending, gains)
    invariant is_no_worse(@score, old @score) and goal.is_served_by(gains, bounds, @score)

    // A setting that beats the best so far is always in a region that's still to be examined.
    invariant every rival: List<Step> {
      if is_whole and goal.is_reached(gains, rival, @score) { any_covers(pending, rival) }
    }

    @effort_left -= 1
    var region = take branch.region
    if not region.narrow(gains, bounds) {
      dead_ends[branch.band] += 1
      continue
    }

    best_case = region.best_case(gains)
    proof bounds_score(region, gains, best_case)
    if best_case >= @score { continue }
    if band_to_halve(region, dead_ends) is some(band) {
      push_halves(edit pending, gains, region, band, @steps[band])
    } else {
      (@steps, @score) = (region.low, best_case)
      bounds = goal.bounds(gains, @score) else return true
    }
  }

  pending.is_empty()
}

// Slides a window along the bands until that stops helping, and then widens it.
fn Search.adjust_neighbors(edit self, gains: Gains) {
  proved require @matches(gains)
  claim @matches(gains) and is_no_worse(@score, old @score)
  claim (@steps == old @steps and @score == old @score) or gains.is_under_ceiling(@steps)

  for width in 1..=min(max_neighbors, gains.band_count()) {
    while @effort_left > 0 {
      score_before = @score
      for first in 0..=gains.band_count() - width {
        _ = @explore(gains, first, first + width, :smaller_miss)
        _ = @explore(gains, first, first + width, :better_score)
      }

      if @score == score_before { break }
    }
  }
}

// The effort for a window over all the bands. A wide device gets no extra, as it's seldom settled
// and would only take longer.
fn effort_to_settle(gains: Gains, effort: Effort) -> Int {
  has_tolerances = gains.tolerances.any(tolerance => tolerance is not none)
  if has_tolerances and gains.band_count() <= max_neighbors {
    effort.saturating_mul(tolerance_effort_factor)
  } else {
    effort
  }
}

// Returns true if it ruled out every setting that would reach the goal.
fn Search.explore_all(edit self, gains: Gains, goal: Goal, effort: Effort) -> Bool {
  proved require @matches(gains)
  claim @matches(gains) and is_no_worse(@score, old @score)
  claim (@steps == old @steps and @score == old @score) or gains.is_under_ceiling(@steps)
  claim if result and (goal is :smaller_miss or @score.miss == old @score.miss) {
    every rival: List<Step> { not goal.is_reached(gains, rival, @score) }
  }

  score_before = @score
  @effort_left = effort_to_settle(gains, effort)
  is_settled = @explore(gains, 0, gains.band_count(), goal)

  // That paid no heed to the smaller errors, so smooth out any setting that it found.
  if @score < score_before {
    @effort_left = effort
    @adjust_neighbors(gains)
  }

  is_settled
}

// Ruling out a smaller worst error shows nothing while a smaller miss may be left.
table verdict_on(has_least_miss: Bool, has_least_worst: Bool) -> Verdict {
  true  | true  => :best_possible
  true  | false => :least_miss
  false | _     => :unsettled
}

// `start` has to be safe.
pub fn improve(gains: Gains, start: [Step], effort: Effort) -> Proposal {
  proved require gains.allows(start)

  // By the table, the proposal is in range, under the ceiling if `start` is, and no worse.
  claim gains.allows(result.steps)
  claim if gains.is_under_ceiling(start) { gains.is_under_ceiling(result.steps) }
  claim every miss: Int, worst: Int {
    if gains.does_as_well_as(start, miss, worst) {
      gains.does_as_well_as(result.steps, miss, worst)
    }
  }

  // If it's said to miss least, or called the best, no other safe setting does better.
  claim result.verdict.bands_add()
  claim if result.verdict.has_least_miss() {
    every rival: List<Step>, miss: Int {
      if gains.allows(rival)
          and gains.is_under_ceiling(rival)
          and gains.misses_by_at_most(rival, miss) {
        gains.misses_by_at_most(result.steps, miss)
      }
    }
  }

  claim if result.verdict == :best_possible {
    every rival: List<Step>, miss: Int, worst: Int {
      if gains.allows(rival)
          and gains.is_under_ceiling(rival)
          and gains.does_as_well_as(rival, miss, worst) {
        gains.does_as_well_as(result.steps, miss, worst)
      }
    }
  }

  score = Region.of(gains, start).best_case(gains)
  var search = Search { steps: start, score, effort_left: effort }
  search.adjust_neighbors(gains)

  // With a good setting to beat, a window over all the bands can often rule out every other.
  has_least_miss = search.explore_all(gains, :smaller_miss, effort) or search.score.miss == 0
  has_least_worst = search.explore_all(gains, :smaller_worst, effort)
  Proposal { steps: search.steps, verdict: verdict_on(has_least_miss, has_least_worst) }
}
