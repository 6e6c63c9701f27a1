// Values that several modules' tests share.
import ./hours { Hour }
import ./policy { Edition }

pub const policy_json = `
  {
    "run_hours": [0, 6, 12, 18],
    "deadline_minutes": 90,
    "pieces": [
      {"name": "wind", "rule": "required"},
      {"name": "rain", "rule": "borrow"},
      {"name": "temperature", "rule": "borrow_or_omit"}
    ]
  }
  `

pub fn hour(text: Str) -> Hour { hours.parse(text) else panic("that's an hour") }

pub fn edition(forecast_time: Str, run: Str) -> Edition {
  Edition { forecast_time: hour(forecast_time), run: hour(run) }
}
