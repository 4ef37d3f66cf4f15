// What crosses where two stretches meet: the lesser of one cell's offer and the other's room.

import ./cells
import ./law { Law, unchecked_flux }
import ./peaks { Height, Point }
import ./problem { CapProblem }
import ./stretch { Regime }
import ./survey { State }

// Where a law's flux peaks in each direction. The heights are fluxes in that direction.
pub type Crests { rightward: List<Point>, leftward: List<Point> }

// An offer and a room go by densities that no cell may hold, so this surveys all that can be
// counted, once for the whole run. `unit` is the density of a single unit.
fn Crests.new(law: Law, unit: F64) -> Crests {
  densest = min(F64(Int.max_value()) * unit, law.max_density else F64.max_value())
  finest = min(survey.finest_part * unit, densest)
  Crests {
    rightward: find_crests(finest, densest, density => to_height(unchecked_flux(law, density))),
    leftward: find_crests(finest, densest, density => to_height(-unchecked_flux(law, density))),
  }
}

// A law may have no answer at a density that the run never reaches, and that's no crest.
fn to_height(flux: F64) -> Height {
  if flux.is_nan() { -F64.infinity() } else { flux }
}

// A flux that grows forever has an infinite crest, at an infinite density.
fn find_crests(finest: F64, densest: F64, flux: fn(F64) -> Height) -> List<Point> {
  var samples = peaks.sample(0.0, finest, finest, flux)
  loop {
    last = samples[samples.size - 1]
    next = 2.0 * last.at
    is_growing = last.height > samples[samples.size - 2].height
    if last.at < densest {
      samples.extend(peaks.sample(last.at, min(next, F64.max_value()), finest, flux)[1..])
    } else if is_growing and next.is_finite() {
      samples.push(Point { at: next, height: flux(next) })
    } else {
      var crests = peaks.find(samples, flux)
      if is_growing {
        crests.push(Point { at: F64.infinity(), height: F64.infinity() })
      }

      return crests
    }
  }
}

// A cell as it would be with left and right swapped.
fn mirrored(cell: State) -> State { State { ..cell, flux: -cell.flux } }

// Whether `rate` is no more than the cell's own flux, or than a crest that lies from `low` to
// `high`.
spec fn is_within_flux_or_crest(
  rate: F64,
  flux: F64,
  crests: [Point],
  low: F64,
  high: F64,
) -> Bool {
  rate <= flux or any crest in crests { low <= crest.at <= high and rate <= crest.height }
}

// Whether a rate in one direction is within the giving cell's offer and the receiving cell's room.
spec fn is_within_offer_and_room(
  rate: F64,
  giver: State,
  giver_crests: [Point],
  receiver: State,
  receiver_crests: [Point],
) -> Bool {
  is_within_flux_or_crest(rate, giver.flux, giver_crests, -F64.infinity(), giver.density)
    and is_within_flux_or_crest(
      rate,
      receiver.flux,
      receiver_crests,
      receiver.density,
      F64.infinity(),
    )
}

// The greatest flux at the cell's density or any lower one.
fn offer(cell: State, crests: [Point]) -> F64 {
  claim not (result < 0.0)
  claim if result > 0.0 {
    is_within_flux_or_crest(result, cell.flux, crests, -F64.infinity(), cell.density)
  }

  var greatest = max(cell.flux, 0.0)
  for crest in crests {
    if crest.at <= cell.density { greatest = max(greatest, crest.height) }
  }

  greatest
}

// The greatest flux at the cell's density or any higher one.
fn room(cell: State, crests: [Point]) -> F64 {
  claim not (result < 0.0)
  claim if result > 0.0 {
    is_within_flux_or_crest(result, cell.flux, crests, cell.density, F64.infinity())
  }

  var greatest = max(cell.flux, 0.0)
  for crest in crests {
    if crest.at >= cell.density { greatest = max(greatest, crest.height) }
  }

  greatest
}

// The most units that may cross a join in one unit of time, in either direction.
pub data Cap { join: Int, rate: F64 }

pub spec fn is_valid_cap(rate: F64?) -> Bool {
  if rate is some(most) { 0.0 <= most < F64.infinity() }
}

pub spec fn Cap.is_valid(self, join_count: Int) -> Bool {
  0 <= @join < join_count and is_valid_cap(@rate)
}

// The last of these caps that's on this join.
pub spec fn cap_on(join: Int, caps: [Cap]) -> F64? {
  last = try caps.last()
  if last.join == join { last.rate } else { cap_on(join, caps[..caps.size - 1]) }
}

// `left` and `right` are the crests of the laws on its two sides.
pub type Join { left: Crests, right: Crests, pub readonly cap: F64? = none }
  claim is_valid_cap(@cap)

// Whether this is `other` in all but its cap.
pub spec fn Join.has_sides_of(self, other: Join) -> Bool {
  identical(@left, other.left) and identical(@right, other.right)
}

pub fn Join.set_cap(edit self, rate: F64?) fails CapProblem {
  claim succeeds == is_valid_cap(rate)
  claim @has_sides_of(old self) and identical(@cap, if succeeds { rate } else { old @cap })

  if rate is some(most) and not (most.is_finite() and most >= 0.0) { fail :bad_cap(most) }
  @cap = rate
}

// A row's joins, from the left. A single stretch has none, so its law isn't surveyed.
pub fn between(regimes: [Regime], is_ring: Bool) -> List<Join> {
  claim result.size == cells.join_count(regimes.size, is_ring)
    and result.all(join => join.cap is none)

  if regimes.size == 1 { return [] }
  crests = regimes.map(regime => Crests(regime.law, regime.unit()))
  List.filled_by(cells.join_count(regimes.size, is_ring), at => {
    Join { left: crests[at], right: crests[(at + 1) % crests.size] }
  })
}

// Whether a rate is no more than the offer, the room or the cap, in the direction that it goes.
pub spec fn Join.may_pass(self, rate: F64, left: State, right: State) -> Bool {
  (if @cap is some(most) { -most <= rate <= most })
    and (if rate > 0.0 {
      is_within_offer_and_room(rate, left, @left.rightward, right, @right.rightward)
    })
    and (if rate < 0.0 {
      is_within_offer_and_room(
        -rate,
        State { ..right, flux: -right.flux },
        @right.leftward,
        State { ..left, flux: -left.flux },
        @left.leftward,
      )
    })
}

// The units that go right in one unit of time, between these two cells.
pub fn Join.rate(self, left: State, right: State) -> F64 {
  // Infinite flows both ways make a NaN, and then no step is taken.
  claim result.is_nan() or @may_pass(result, left, right)

  rightward = min(offer(left, @left.rightward), room(right, @right.rightward))
  leftward = min(offer(mirrored(right), @right.leftward), room(mirrored(left), @left.leftward))
  most = @cap else F64.infinity()
  (rightward - leftward).clamp(-most, most)
}
