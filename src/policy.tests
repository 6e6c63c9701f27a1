import ./samples { edition, hour, policy_json }

fn terms_at(now: Str, forecast_time: Str, run: Str, text: Str = policy_json) -> Terms {
  json.decode_strict<Policy>(text).terms_for(edition(forecast_time, run), hour(now).start())
}

test "the deadline counts from the run, and the previous run may be yesterday's" {
  terms = terms_at("2027-01-01T00Z", "2027-01-01T18Z", "2027-01-01T00Z")
  expect "{terms.deadline}" == "2027-01-01T01:30:00.000Z"
  expect terms.previous_run == hour("2026-12-31T18Z")
  expect json.decode_saved<Terms>(json.encode(terms)) == terms
}

test "the schedule may be uneven, unsorted or daily" {
  (schedule, previous) = each(("[21, 6, 3]", "2027-01-07T03Z"), ("[6]", "2027-01-06T06Z"))
  text = policy_json.replace("[0, 6, 12, 18]", schedule)
  terms = terms_at("2027-01-07T07Z", "2027-01-07T18Z", "2027-01-07T06Z", text)
  expect terms.previous_run == hour(previous)
}

test "the first run of all has no previous one" {
  expect terms_at("1970-01-01T00Z", "1970-01-01T00Z", "1970-01-01T00Z").previous_run is none
}

test "an edition that can't exist is refused" {
  now = "2027-01-07T07Z"
  expect terms_at(now, "2027-01-07T18Z", "2027-01-07T05Z") fails Refusal.unscheduled_run
  expect terms_at(now, "2027-01-07T18Z", "2027-01-07T12Z") fails Refusal.future_run
  expect terms_at(now, "2027-01-07T05Z", "2027-01-07T06Z") fails Refusal.before_run

  endless = policy_json.replace("90", "9223372036854775807")
  expect terms_at(now, "2027-01-07T18Z", "2027-01-07T06Z", endless) fails Refusal.deadline_too_late
}

test "a policy with a mistake isn't read" {
  (right, wrong) = each(
    (`"rain"`, `"wind"`),
    (`"rain"`, `""`),
    (`"rain"`, `".rain"`),
    (`"rain"`, `"a/../b"`),
    (`"borrow"`, `"lend"`),
    (`, "rule": "required"`, ""),
    ("[0, 6, 12, 18]", "[]"),
    ("18]", "24]"),
    ("90", "-1"),
    ("deadline_minutes", "deadline"),
  )

  expect json.decode_strict<Policy>(policy_json.replace(right, wrong)) fails json.Error { .. }
}
