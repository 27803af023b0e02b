// Whether a leg's forecasts let the party travel on it.
//
// A hole is any of its time on the leg that no forecast covers.
import ./plan { Forecast }
import ./policy { WeatherLimits }
import ./schedule { Schedule, Window }

pub table Hazard | description: Str {
  no_forecast    | "no forecast"
  not_yet_issued | "the forecast is dated in the future"
  too_old        | "the forecast is too old"
  not_covered    | "the forecast doesn't cover the time on the leg"
  wind           | "too much wind"
  visibility     | "too little visibility"
  cold           | "too cold"
}

// Returns every reason not to be on a leg during `window`.
pub fn hazards(
  forecasts: [Forecast],
  limits: WeatherLimits,
  schedule: Schedule,
  window: Window,
) -> List<Hazard> {
  claim result.is_empty() == is_fit_to_travel(forecasts, limits, schedule, window)

  prove window.from >= window.until or is_during(window, tick_of(window.from) + 1)
  if forecasts.is_empty() { return [:no_forecast] }
  none_rules = forecasts.all(forecast => overlap(forecast, window) is none)
  var found = List<Hazard>()
  if none_rules or not is_covered(window, forecasts) { found.push(:not_covered) }
  spec has_no_hole = found.is_empty()
  proof inside_is_covered_with_its_ends(window, forecasts, none)
  for at, forecast in forecasts {
    invariant found.is_empty()
      == (has_no_hole and every done in forecasts[..at] {
        is_good(done, limits, schedule) or not rules_during(window, done, forecasts)
      })

    if none_rules or rules_any_of(window, forecast, forecasts) {
      found.append(hazards_of(forecast, limits, schedule))
    }
  }

  Hazard.all.filter(hazard => found.has(hazard))
}

fn hazards_of(forecast: Forecast, limits: WeatherLimits, schedule: Schedule) -> List<Hazard> {
  claim result.is_empty() == is_good(forecast, limits, schedule)

  var found = List<Hazard>()
  if forecast.issued > schedule.reviewed { found.push(:not_yet_issued) }
  if schedule.departure - forecast.issued > limits.max_forecast_age_hours * 1h {
    found.push(:too_old)
  }

  if forecast.wind_m_s > limits.max_wind_m_s { found.push(:wind) }
  if forecast.visibility_km < limits.min_visibility_km { found.push(:visibility) }
  if forecast.temperature_c < limits.min_temperature_c { found.push(:cold) }
  found
}

// It does unless later ones cover all of its part of the window.
fn rules_any_of(window: Window, forecast: Forecast, forecasts: [Forecast]) -> Bool {
  claim if window.from < window.until { result == rules_during(window, forecast, forecasts) }

  span = overlap(forecast, window) else return false
  proof inside_is_covered_with_its_ends(span, forecasts, forecast.issued)
  not is_covered(span, forecasts, issued_after: forecast.issued)
}

// Returns the part of the window that a forecast covers, or none if it at most touches an end.
fn overlap(forecast: Forecast, window: Window) -> Window? {
  from = max(forecast.valid_from, window.from)
  until = min(forecast.valid_until, window.until)
  if until <= from { return none }
  Window { from, until }
}

// Whether the forecasts, or those issued after some time, leave no hole in the window.
fn is_covered(window: Window, forecasts: [Forecast], issued_after: Moment? = none) -> Bool {
  require window.from <= window.until
  claim result == covers_all_of(window, forecasts, issued_after)

  var reached = window.from
  loop {
    decreases window.until.micros() - reached.micros()
    invariant reached == window.from
      or (window.from < reached < window.until
        and covers_all_of(Window { ..window, until: reached }, forecasts, issued_after))

    start = reached
    spec next_tick = min(tick_of(start) + 1, tick_of(window.until))
    for at, forecast in forecasts {
      // A pass that gets no further has found a hole.
      invariant reached > start
        or (reached == start and not any_covers(forecasts[..at], issued_after, next_tick))

      if issued_after is some(time) and forecast.issued <= time { continue }
      if forecast.valid_from <= reached <= forecast.valid_until {
        if forecast.valid_until >= window.until { return true }
        reached = forecast.valid_until
      }
    }

    if reached == start { return false }
  }
}

// The proofs count time in ticks of half a microsecond, so that there's a tick inside even the
// shortest hole between two Moments.
pub spec fn tick_of(moment: Moment) -> Int { 2 * moment.micros() }

// This leaves out the window's two ends, since a forecast that only touches one doesn't rule.
pub spec fn is_during(window: Window, tick: Int) -> Bool {
  tick_of(window.from) < tick < tick_of(window.until)
}

pub spec fn covers(forecast: Forecast, tick: Int) -> Bool {
  tick_of(forecast.valid_from) <= tick <= tick_of(forecast.valid_until)
}

spec fn any_covers(forecasts: [Forecast], issued_after: Moment?, tick: Int) -> Bool {
  any forecast in forecasts {
    covers(forecast, tick) and not (issued_after is some(time) and forecast.issued <= time)
  }
}

spec fn covers_all_of(window: Window, forecasts: [Forecast], issued_after: Moment?) -> Bool {
  every tick in tick_of(window.from)..tick_of(window.until) + 1 {
    any_covers(forecasts, issued_after, tick)
  }
}

// Whichever forecast covers the tick next to an end covers that end too.
proof fn inside_is_covered_with_its_ends(
  window: Window,
  forecasts: [Forecast],
  issued_after: Moment?,
) {
  claim if window.from < window.until {
    covers_all_of(window, forecasts, issued_after) == every tick: Int {
      if is_during(window, tick) { any_covers(forecasts, issued_after, tick) }
    }
  }

  from = tick_of(window.from)
  until = tick_of(window.until)
  prove from >= until or (is_during(window, from + 1) and is_during(window, until - 1))
}

spec fn rules_during(window: Window, forecast: Forecast, forecasts: [Forecast]) -> Bool {
  any tick: Int {
    is_during(window, tick) and rules_at(forecast, forecasts, tick)
  }
}

pub spec fn rules_at(forecast: Forecast, forecasts: [Forecast], tick: Int) -> Bool {
  covers(forecast, tick)
    and every other in forecasts { not covers(other, tick) or other.issued <= forecast.issued }
}

// It's current, and within the limits.
pub spec fn is_good(forecast: Forecast, limits: WeatherLimits, schedule: Schedule) -> Bool {
  forecast.issued <= schedule.reviewed
    and schedule.departure - forecast.issued <= limits.max_forecast_age_hours * 1h
    and forecast.wind_m_s <= limits.max_wind_m_s
    and forecast.visibility_km >= limits.min_visibility_km
    and forecast.temperature_c >= limits.min_temperature_c
}

// All of the window is covered, and each forecast that rules any of it is good.
pub spec fn is_fit_to_travel(
  forecasts: [Forecast],
  limits: WeatherLimits,
  schedule: Schedule,
  window: Window,
) -> Bool {
  opaque
  window.from < window.until and every tick: Int {
    if is_during(window, tick) {
      any forecast in forecasts { covers(forecast, tick) } and every forecast in forecasts {
        if rules_at(forecast, forecasts, tick) { is_good(forecast, limits, schedule) }
      }
    }
  }
}
