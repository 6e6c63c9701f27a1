// Values that several modules' tests share.
import json
import ./hours { Hour }
import ./policy { Edition, Policy, Terms }

pub const policy_json = `
  {
    "run_hours": [0, 6, 12, 18],
    "deadline_minutes": 90,
    "pieces": [
      {"name": "wind", "rule": "required"},
      {"name": "rain", "rule": "borrow"},
      {"name": "temperature", "rule": "borrow_or_omit"}
    ]
  }
  `

pub fn hour(text: Str) -> Hour { hours.parse(text) else panic("that's an hour") }

pub fn edition(forecast_time: Str, run: Str) -> Edition {
  Edition { forecast_time: hour(forecast_time), run: hour(run) }
}

// The terms of the 06Z run's forecast for 18Z, whose deadline is 07:30.
pub fn terms(text: Str = policy_json) -> Terms {
  morning = edition("2027-01-07T18Z", "2027-01-07T06Z")
  json.decode_strict<Policy>(text).terms_for(morning, morning.run.start())
}
