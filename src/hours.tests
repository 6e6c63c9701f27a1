test "an hour reads back from its name" (hour: Hour) { expect parse("{hour}") == hour }

test "an hour starts when its name says" {
  hour = parse("2027-01-07T06Z") else panic("that's an hour")
  expect "{hour.start()}" == "2027-01-07T06:00:00.000Z"
  expect hour.of_day() == 6
}

test "no other spelling is an hour" {
  text = each(
    "",
    "2027-01-07",
    "2027-01-07T6Z",
    "2027-01-07T006Z",
    "2027-01-07T06",
    "2027-01-07T24Z",
    "2027-01-07T06:00Z",
    "2027-02-30T06Z",
    "1969-12-31T23Z",
  )

  expect parse(text) is none
}

test "a folder's hours are listed newest first" {
  listed = newest_first(["2026-12-31T18Z", ".lock", "2027-01-01T00Z", "2026-12-31T06Z"])
  expect listed.map(hour => "{hour}") == ["2027-01-01T00Z", "2026-12-31T18Z", "2026-12-31T06Z"]
}
