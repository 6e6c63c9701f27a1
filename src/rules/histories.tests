// The program matches the model in src/model.tests, over drawn histories.
import json
import random { Rng }
import server/scenarios { read_file, write_file }
import ../agency { shared_06, wrong_deposit }
import ../main { with_agency }
import ../model { Model, Product }
import ../policy { Piece, Policy, Rule, RunHours }
import ../samples

table Run | hour: Int {
  night   | 0
  morning | 6
  noon    | 12
}

type Step = deposit(Run, Product) | waive(Run, Product) | seal | pass_deadline

type Steps = List<Step> where it.size <= 20

fn pieces_with(rules: [Rule; 3]) -> List<Piece> {
  Product.all.map(product => Piece { name: product.name, rule: rules[Int(product)] })
}

test "under any policy, the public folder matches the model" (rules: [Rule; 3], steps: Steps)
    with scenarios {
  set_time_limit(120s)
  with_agency(() => {
    chosen = Policy { run_hours: [0, 6, 12, 18], deadline_minutes: 90, pieces: pieces_with(rules) }
    var office = Model.new(chosen, 12 * 60)  // By noon, every run has started.
    for step in steps {
      match step {
        :deposit(run, product) => office.deposit(18, run.hour, product)
        :waive(run, product) => office.waive(18, run.hour, product.name)
        :seal => office.seal(none)
        :pass_deadline => office.set_clock(13 * 60 + 30)
      }

      office.check_public_folder()
    }
  })
}

fn pick<T: Copy>(edit rng: Rng, choices: [T]) -> T { choices[rng.below(choices.size)] }

// Its pieces come in any order, and one may be left out, so a position isn't a name.
fn draw_policy(edit rng: Rng) -> Policy {
  rules: List<Rule> = [:required, :omit, :borrow, :borrow, :borrow_or_omit, :borrow_or_omit]
  var pieces = Product.all.map(product => Piece { name: product.name, rule: pick(edit rng, rules) })
  rng.shuffle(edit pieces)
  if rng.chance(0.25) { pieces.truncate(2) }
  schedules: List<RunHours> = [[0, 6, 12, 18], [0, 6, 12, 18], [12, 0], [18, 6], [18, 0, 12], [6]]
  Policy {
    run_hours: pick(edit rng, schedules),
    deadline_minutes: pick(edit rng, [0, 90, 480]),  // The last is after the next run starts.
    pieces,
  }
}

// Plays a history that runs from an evening to the next morning. Steps that are generated one by
// one seldom meet in so large a world, so these are weighted toward deposits.
fn play_night(seed: Int, has_bad_pieces: Bool = false, has_waivers: Bool = false) -> Model {
  forecast_times = [30, 36]  // They're a run apart, so a lead time could be mistaken for one.
  var rng = random.new(seed), minute = 22 * 60
  var office = Model.new(draw_policy(edit rng), minute)
  for _ in 0..70 {
    hour = pick(edit rng, forecast_times)
    match rng.below(20) {
      0 | 1 => office.set_policy(draw_policy(edit rng))
      2 => office.seal(none)
      3 => office.seal(hour)
      4..=6 => {
        minute += pick(edit rng, [-60, 30, 90, 120, 240])
        office.set_clock(minute)
      }
      else => office.deposit(
        hour,
        pick(edit rng, [6, 12, 18, 18, 24, 24, 30]),
        pick(edit rng, Product.all),
      )
    }

    office.check_links()
    if has_bad_pieces {
      (run, piece) = (pick(edit rng, [6, 12, 18, 18, 24, 24, 30]), pick(edit rng, Product.all).name)
      if rng.chance(0.4) {
        office.withdraw(hour, run, piece)
      } else {
        office.correct(hour, run, piece, rng.chance(0.25))
      }

      office.check_links()
    }

    if has_waivers {
      office.waive(hour, pick(edit rng, [6, 12, 18, 24, 30]), pick(edit rng, Product.all).name)
      office.check_links()
    }
  }

  office.check_public_folder()
  office
}

test "through a night of changing policies, two forecast times match the model" (seed: Int)
    with scenarios {
  set_time_limit(120s)
  with_agency(() => { _ = play_night(seed) })
}

test "drawn nights often borrow for both times, across midnight and across policies"
    with scenarios {
  set_time_limit(120s)
  with_agency(() => {
    nights = List.filled_by(12, seed => {
      for folder in ["shared", "public"] { agency.remove_tree(folder) }
      agency.set_up()
      play_night(seed).loans()
    })

    for_both = nights.count(loans => Set.of(loans.map(loan => loan.borrower.hour)).size == 2)
    at_midnight =
      nights.count(loans => loans.any(loan => loan.lender.run < 24 <= loan.borrower.run))
    at_change = nights.count(loans => loans.any(loan => loan.lender.policy != loan.borrower.policy))
    expect for_both >= 6 and at_midnight >= 6 and at_change >= 6
  })
}

test "through a night of corrections and withdrawals, the program matches the model" (seed: Int)
    with scenarios {
  set_time_limit(120s)
  with_agency(() => { _ = play_night(seed, has_bad_pieces: true) })
}

test "nights with bad pieces often lend a correction, and end with an edition suspended"
    with scenarios {
  set_time_limit(120s)
  with_agency(() => {
    nights = List.filled_by(6, seed => {
      for folder in ["shared", "public"] { agency.remove_tree(folder) }
      agency.set_up()
      play_night(seed, has_bad_pieces: true)
    })

    expect nights.count(night => night.has_suspended()) >= 3
    expect nights.count(night => night.loans().any(loan => loan.is_corrected())) >= 3
  })
}

test "through a night of waivers and bad pieces, the program matches the model" (seed: Int)
    with scenarios {
  set_time_limit(120s)
  with_agency(() => {
    _ = play_night(seed, has_bad_pieces: true, has_waivers: true)
  })
}

test "nights with waivers often have a waived piece in one revision, and not in another"
    with scenarios {
  set_time_limit(120s)
  with_agency(() => {
    nights = List.filled_by(6, seed => {
      for folder in ["shared", "public"] { agency.remove_tree(folder) }
      agency.set_up()
      play_night(seed, has_bad_pieces: true, has_waivers: true)
    })

    expect nights.count(night => night.has_revised_waiver()) >= 3
  })
}

// Each step may put back any earlier state of either copy, including none. The model knows nothing
// of that, since it should change nothing.
test "whichever copy of the notices is restored, the program matches the model" (seed: Int)
    with scenarios {
  set_time_limit(120s)
  with_agency(() => {
    var rng = random.new(seed), backups: List<Text?> = [none]
    var office = Model.new(json.decode<Policy>(samples.policy_json), 12 * 60)
    for run in [0, 6] {
      for product in Product.all { office.deposit(18, run, product) }
    }

    for _ in 0..12 {
      path = "{pick(edit rng, ["shared", "public"])}/2027-01-07T18Z/notices.json"
      agency.remove_tree(path)
      if pick(edit rng, backups) is some(backup) { write_file(path, backup) }

      (run, piece) = (pick(edit rng, [0, 6]), pick(edit rng, Product.all).name)
      match rng.below(3) {
        0 => office.correct(18, run, piece, rng.chance(0.25))
        1 => office.withdraw(18, run, piece)
        else => office.seal(none)
      }

      office.check_links()
      backups.push(read_file(path))
    }

    office.check_public_folder()
  })
}

// The model knows nothing of the clearing out, since all that's lost is in the last revisions.
test "whatever is cleared out, editions are put right as the model says" (seed: Int)
    with scenarios {
  set_time_limit(120s)
  with_agency(() => {
    var rng = random.new(seed)
    var office = Model.new(json.decode<Policy>(samples.policy_json), 12 * 60)
    pieces: List<(Int, Product)> = [(0, :wind), (0, :rain), (6, :temperature), (6, :wind)]
    for (run, product) in pieces {
      office.deposit(18, run, product)
      if rng.chance(0.25) { office.correct(18, run, product.name, false) }
    }

    shared_00 = "shared/2027-01-07T18Z/run-2027-01-07T00Z"
    for folder in [shared_00, shared_06] {
      agency.remove_tree("{folder}{pick(edit rng, ["", "", "/pieces", "/terms.json", "/nothing"])}")
    }

    if rng.chance(0.25) { agency.remove_tree("shared/2027-01-07T18Z") }
    for _ in 0..5 {
      (run, product) = pick(edit rng, pieces)
      command = wrong_deposit(product.name, run.zero_pad(2))
      before = agency.snapshot()
      expect agency.run(command).exit_code == 1 and agency.snapshot() == before

      if rng.chance(0.5) {
        office.withdraw(18, run, product.name)
      } else {
        office.correct(18, run, product.name, false)
      }

      office.check_links()
    }

    office.check_public_folder()
  })
}
