import ./samples { edition }
import ./versioning { Deposit }

const partial_json = `
  {
    "forecast_time": "2027-01-07T18Z",
    "run": "2027-01-07T06Z",
    "revision": 1,
    "published_at": "2027-01-07T07:30:00.000Z",
    "partial": true,
    "pieces": [
      {
        "name": "wind",
        "status": "fresh",
        "from_run": "2027-01-07T06Z",
        "version": 1,
        "file": {
          "path": "pieces/wind",
          "bytes": 4,
          "sha256": "aa"
        }
      },
      {
        "name": "rain",
        "status": "borrowed",
        "from_run": "2027-01-07T00Z",
        "version": 2,
        "file": {
          "path": "pieces/rain",
          "bytes": 7,
          "sha256": "bb"
        }
      },
      {
        "name": "temperature",
        "status": "omitted"
      }
    ]
  }
  `

fn partial_manifest() -> Manifest {
  terms = samples.terms()
  deposits = [
    Deposit { edition: terms.edition, name: "wind", version: 1 },
    Deposit { edition: edition("2027-01-07T18Z", "2027-01-07T00Z"), name: "rain", version: 2 },
  ]

  revision = sealing.first_revision(terms, deposits, terms.deadline) else panic("it's due")
  files: List<File?> = [
    File { path: "pieces/wind", bytes: 4, sha256: "aa" },
    File { path: "pieces/rain", bytes: 7, sha256: "bb" },
    none,
  ]

  of(revision, files, terms.deadline)
}

test "a partial edition's manifest labels every piece" {
  expect partial_manifest().encode() == "{partial_json}\n"
}

test "a manifest is read back only on its own terms" {
  listed = json.decode_saved<Manifest>(partial_json)
  expect listed.to_revision(samples.terms())?.statuses == [:fresh, :borrowed, :omitted]

  (was, now) = each((`"borrow"`, `"required"`), ("rain", "snow"), ("[0, 6,", "[3, 6,"))
  expect listed.to_revision(samples.terms(samples.policy_json.replace(was, now))) is none
}

test "a published file is found only under its own name, version, run and forecast time" {
  lent = Deposit { edition: edition("2027-01-07T18Z", "2027-01-07T00Z"), name: "rain", version: 2 }
  expect partial_manifest().file_of(lent)?.sha256 == "bb"

  other = each(
    Deposit { ..lent, version: 1 },
    Deposit { ..lent, name: "wind" },
    Deposit { ..lent, name: "temperature" },
    Deposit { ..lent, edition: edition("2027-01-07T18Z", "2027-01-07T06Z") },
    Deposit { ..lent, edition: edition("2027-01-07T12Z", "2027-01-07T00Z") },
  )

  expect partial_manifest().file_of(other) is none
}

test "a manifest from before there were versions holds version 1 of each file" {
  older = partial_json.lines().filter(line => not line.contains("version")).join("\n")
  listed = json.decode_saved<Manifest>(older)
  expect listed.to_revision(samples.terms())?.versions == [1, 1, none]
  wind = Deposit { edition: listed.edition(), name: "wind", version: 1 }
  expect listed.file_of(wind)?.sha256 == "aa"
  expect partial_manifest().to_revision(samples.terms())?.versions == [1, 2, none]
}
