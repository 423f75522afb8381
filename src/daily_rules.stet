// What a timetable has to say, in terms of where a call fits. Only proofs use this.
part of daily

spec fn start_of(forecast: Forecast, hours: Hours, date: Int, turn: Int) -> Int {
  local_minutes = date * 1440 + hours.first + turn
  utc_us = (local_minutes - hours.zone) * 60_000_000
  (utc_us - forecast.voyage.route.departure.micros()).floor_div(1000)
}

spec fn has_start_in_voyage(forecast: Forecast, hours: Hours, date: Int) -> Bool {
  any turn in 0..hours.turns() {
    0 <= start_of(forecast, hours, date, turn) < forecast.voyage.route.seconds * 1000
  }
}

// The call fits with just so much spare time, and just so long a call would fit.
spec fn Slot.is_right(self, forecast: Forecast, plan: Plan, start: Int) -> Bool {
  every spare: Size {
    fits(forecast, plan, start, plan.length_ms, spare)
      == (@spare_ms is some(most) and spare <= most)
  }
    and every length: Size {
      if length > 0 {
        fits(forecast, plan, start, length, 0) == (length <= @longest_ms)
      }
    }
}

spec fn Row.is_right(self, forecast: Forecast, plan: Plan, hours: Hours) -> Bool {
  @slots.size == hours.turns() and every turn, slot in @slots {
    slot.is_right(forecast, plan, start_of(forecast, hours, @date, turn))
  }
}

spec fn fits_on(
  forecast: Forecast,
  plan: Plan,
  hours: Hours,
  date: Int,
  turn: Int,
  spare: Int,
) -> Bool {
  fits(forecast, plan, start_of(forecast, hours, date, turn), plan.length_ms, spare)
}

// Whether the turn fits on just so many of the dates, with just that least spare time on those.
spec fn is_score(
  forecast: Forecast,
  plan: Plan,
  hours: Hours,
  dates: [Int],
  turn: Int,
  score: Score,
) -> Bool {
  score.dates == dates.count(date => fits_on(forecast, plan, hours, date, turn, 0))
    and every date in dates {
      if fits_on(forecast, plan, hours, date, turn, 0) {
        fits_on(forecast, plan, hours, date, turn, score.least_spare_ms)
      }
    }
    and if score.dates == 0 {
      score.least_spare_ms == 0
    } else {
      any date in dates {
        fits_on(forecast, plan, hours, date, turn, 0)
          and not fits_on(forecast, plan, hours, date, turn, score.least_spare_ms + 1)
      }
    }
}

// The most dates win, then the greatest least spare time, and then the earliest turn.
spec fn is_best(usual: Turn?, scores: [Score]) -> Bool {
  best = usual else return every score in scores { score.dates == 0 }
  best < scores.size and scores[best].dates > 0 and every turn, other in scores {
    other.dates < scores[best].dates
      or (other.dates == scores[best].dates
        and if turn < best {
          other.least_spare_ms < scores[best].least_spare_ms
        } else {
          other.least_spare_ms <= scores[best].least_spare_ms
        })
  }
}

spec fn are_scores(
  forecast: Forecast,
  plan: Plan,
  hours: Hours,
  dates: [Int],
  scores: [Score],
) -> Bool {
  scores.size == hours.turns()
    and every turn, score in scores { is_score(forecast, plan, hours, dates, turn, score) }
}

spec fn Booking.is_right(self, forecast: Forecast, plan: Plan, hours: Hours, date: Int) -> Bool {
  @turn < hours.turns()
    and @from == start_of(forecast, hours, date, @turn)
    and fits(forecast, plan, @from, plan.length_ms, @spare_ms)
    and not fits(forecast, plan, @from, plan.length_ms, @spare_ms + 1)
}

spec fn Verdict.is_right(
  self,
  forecast: Forecast,
  plan: Plan,
  hours: Hours,
  date: Int,
  usual: Turn?,
) -> Bool {
  match self {
    :usual(kept) => usual == kept.turn and kept.is_right(forecast, plan, hours, date)

    // No start has more spare time, and no earlier one has as much.
    :moved(other) => other.is_right(forecast, plan, hours, date)
      and not (usual is some(turn) and fits_on(forecast, plan, hours, date, turn, 0))
      and every turn in 0..hours.turns() {
        not fits_on(forecast, plan, hours, date, turn, other.spare_ms + 1)
          and (turn >= other.turn or not fits_on(forecast, plan, hours, date, turn, other.spare_ms))
      }

    :no_start(longest_ms) => every turn in 0..hours.turns() {
      not fits_on(forecast, plan, hours, date, turn, 0)
        and not fits(forecast, plan, start_of(forecast, hours, date, turn), longest_ms + 1, 0)
    }
      and (longest_ms == 0 or any turn in 0..hours.turns() {
        fits(forecast, plan, start_of(forecast, hours, date, turn), longest_ms, 0)
      })
  }
}
