// These tests run the real main on a simulated machine. So do those in rules/, which has a file for
// each group of rules.
import file_details
import json
import random { Rng }
import unix { FileControl, FileInfo }
import server/scenarios { CommandResult, read_file, write_file }
import ./agency {
  correct_command, deposit_command, failure, full_command, public_06, says, shared_06,
  shared_notices, waive_command, withdraw_command, wrong_deposit,
}
import ./model { Model, Product }
import ./policy { Piece, Policy, Rule, RunHours }
import ./samples

pub fn with_agency(scene: fn()) {
  scenarios.run(main, autostart: false, () => {
    agency.set_up()
    scene()
  })
}

test "a closed output doesn't stop a publication" with scenarios {
  with_agency(() => {
    _ = agency.deposit("wind", "00")
    process = scenarios.start_command(full_command(deposit_command("rain", "00")))
    process.close_output()
    expect process.wait_for_exit(1m) == 141
    expect agency.latest() == "00 r1"
  })
}

test "status shows where each edition stands, and publishes nothing" with scenarios {
  with_agency(() => {
    expect agency.run("status") == CommandResult {}
    for piece in ["wind", "rain"] { _ = agency.deposit(piece, "00") }
    _ = agency.deposit("wind", "06")
    older = says("00", ["revision 1 (omitted temperature), latest"])
    waiting = "waiting for rain, temperature (deadline 2027-01-07T07:30:00Z)"
    expect agency.run("status") == CommandResult { stdout: says("06", [waiting]) + older }
    expect agency.run("status --for 2027-01-07T12Z") == CommandResult {}

    agency.set_clock("07:30")
    due = "revision 1 (borrowed rain; omitted temperature) is due"
    expect agency.run("status") == CommandResult { stdout: says("06", [due]) + older }
    expect agency.revision("06", 1) is none
  })
}

// Corrections and withdrawals.

// Waivers.

// Races and failures.

// The two copies of the notices.

// Retiring a forecast time.

// The public folder that a shared one belongs to.

// Editions that have been cleared out of the shared folder.

// Other users.

test "a job with umask 077 doesn't lock readers out" with scenarios {
  with_agency(() => {
    agency.publish_both()
    command = each(deposit_command("rain", "06"), correct_command("rain", "00"))
    agency.set_umask(0o077)
    _ = agency.output_of(command)
    expect agency.unreadable() == []
  })
}

test "under any umask, anyone can read all that any command leaves, and no more can write it" (
  mask: u16,
) with scenarios {
  set_time_limit(120s)
  with_agency(() => {
    agency.set_umask(Int(mask) & 0o777)
    _ = agency.deposit("wind", "06")
    _ = agency.waive("rain", "06")
    agency.set_clock("07:30")
    _ = agency.output_of("seal")
    FileControl.link_in.answer_next(:failed(:denied))
    _ = agency.deposit("rain", "06")
    _ = agency.correct("rain", "06")
    _ = agency.withdraw("rain", "06")
    expect agency.latest() == "06 r4" and agency.unreadable() == []
    for folder in ["shared", "public"] {
      for _, found in agency.details_below("{folder}/2027-01-07T18Z") {
        if found.kind is :file | :folder { expect (found.mode & Int(mask) & 0o022) == 0 }
      }
    }
  })
}

// Leaves 18Z as an older build would have, under umask 077.
fn lock_readers_out() {
  for folder in ["shared", "public"] {
    for path, found in agency.details_below(folder) {
      if path.starts_with("2027") and found.kind is :file | :folder {
        agency.set_mode("{folder}/{path}", found.mode & 0o700)
      }
    }
  }
}

test "readers can get all that's new, even if it's built on what an older build kept from them"
    with scenarios {
  with_agency(() => {
    agency.publish_both()
    _ = agency.correct("wind", "00")

    // It's only sealed.
    if each(false, true) { agency.rename("{public_06}/r1", "{public_06}/.r1") }
    lock_readers_out()
    command = agency.each_command()
    before = agency.details_below(".")
    _ = agency.output_of(command)

    locked = agency.unreadable()
    for path, found in agency.details_below(".") {
      if before.get(path)?.inode == found.inode { continue }
      expect not locked.any(above => path.starts_with(above))
      if path.ends_with("T18Z/latest") and agency.link() is some(target) {
        linked = "public/2027-01-07T18Z/{target}"
        expect not locked.any(other => other.starts_with(linked) or linked.starts_with(other))
      }
    }
  })
}

test "a command that can't open up what it would build on changes nothing" with scenarios {
  with_agency(() => {
    agency.publish_both()
    _ = agency.correct("wind", "00")
    path = each(
      shared_notices,
      "{shared_06}/receipt",
      "public/2027-01-07T18Z",
      "public/2027-01-07T18Z/notices.json",
      public_06,
      "{public_06}/r1/pieces/rain",
    )

    agency.set_mode(path, 0o700)
    command = each(
      deposit_command("temperature", "06"),
      correct_command("wind", "06"),
      withdraw_command("wind", "06"),
      waive_command("rain", "06"),
    )

    before = agency.snapshot()
    FileControl.chmod_in.answer_next(:failed(:denied))
    expect agency.run(command)
      == failure(3, "{path}: readers are locked out, and this user can't change its mode")
    expect agency.snapshot() == before
  })
}

test "files are opened up just if someone who can enter the folder couldn't read them"
    with scenarios {
  with_agency(() => {
    agency.publish_both()
    (top, user, group, was, now): (Int, Int, Int, Int, Int) = each(
      (0o700, 0, 0, 0o700, 0o700),
      (0o700, 7, 0, 0o750, 0o755),
      (0o770, 0, 0, 0o770, 0o770),
      (0o770, 0, 0, 0o700, 0o755),
      (0o750, 0, 7, 0o750, 0o755),
      (0o711, 0, 0, 0o750, 0o755),
    )

    agency.set_mode("public/2027-01-07T18Z", was)
    agency.set_mode("public", top)
    scenarios.main_host().run_function(() => file_details.chown("public", user, group))
    _ = agency.output_of("seal")
    expect agency.details_below("public").get("2027-01-07T18Z")?.mode == now
  })
}

test "a default ACL that would lock readers out is refused before anything is made" with scenarios {
  with_agency(() => {
    (folder, for_others) = (each("shared", "public"), each(0, 4, 5))
    var acl: List<u8> = [2, 0, 0, 0]
    for (tag, allowed) in [(0x01, 7), (0x04, 5), (0x20, for_others)] {
      acl.extend([u8(tag), 0, u8(allowed), 0, 255, 255, 255, 255])
    }

    // The fake disk has no ACLs, so test/run.sh tries a real one.
    if folder == "public" { FileInfo.get_attribute.answer_next(:failed(:missing)) }
    FileInfo.get_attribute.answer_next(:ok(acl))

    command = deposit_command("wind", "06")
    before = agency.snapshot()
    result = agency.run(command)
    if for_others == 5 {
      expect result.exit_code == 0
    } else {
      expect result == failure(3, "{folder}: its default ACL would keep new files from readers")
      expect agency.snapshot() == before and agency.run("status") == CommandResult {}
    }
  })
}

// Comparisons with the model in model.tests.

table Run | hour: Int {
  night   | 0
  morning | 6
  noon    | 12
}

type Step = deposit(Run, Product) | waive(Run, Product) | seal | pass_deadline
type Steps = List<Step> where it.size <= 20

fn pieces_with(rules: [Rule; 3]) -> List<Piece> {
  Product.all.map(product => Piece { name: product.name, rule: rules[Int(product)] })
}

test "under any policy, the public folder matches the model" (rules: [Rule; 3], steps: Steps)
    with scenarios {
  set_time_limit(120s)
  with_agency(() => {
    chosen = Policy { run_hours: [0, 6, 12, 18], deadline_minutes: 90, pieces: pieces_with(rules) }
    var office = Model.new(chosen, 12 * 60)  // By noon, every run has started.
    for step in steps {
      match step {
        :deposit(run, product) => office.deposit(18, run.hour, product)
        :waive(run, product) => office.waive(18, run.hour, product.name)
        :seal => office.seal(none)
        :pass_deadline => office.set_clock(13 * 60 + 30)
      }

      office.check_public_folder()
    }
  })
}

fn pick<T: Copy>(edit rng: Rng, choices: [T]) -> T { choices[rng.below(choices.size)] }

// Its pieces come in any order, and one may be left out, so a position isn't a name.
fn draw_policy(edit rng: Rng) -> Policy {
  rules: List<Rule> = [:required, :omit, :borrow, :borrow, :borrow_or_omit, :borrow_or_omit]
  var pieces = Product.all.map(product => Piece { name: product.name, rule: pick(edit rng, rules) })
  rng.shuffle(edit pieces)
  if rng.chance(0.25) { pieces.truncate(2) }
  schedules: List<RunHours> = [[0, 6, 12, 18], [0, 6, 12, 18], [12, 0], [18, 6], [18, 0, 12], [6]]
  Policy {
    run_hours: pick(edit rng, schedules),
    deadline_minutes: pick(edit rng, [0, 90, 480]),  // The last is after the next run starts.
    pieces,
  }
}

// Plays a history that runs from an evening to the next morning. Steps that are generated one by
// one seldom meet in so large a world, so these are weighted toward deposits.
fn play_night(seed: Int, has_bad_pieces: Bool = false, has_waivers: Bool = false) -> Model {
  forecast_times = [30, 36]  // They're a run apart, so a lead time could be mistaken for one.
  var rng = random.new(seed), minute = 22 * 60
  var office = Model.new(draw_policy(edit rng), minute)
  for _ in 0..70 {
    hour = pick(edit rng, forecast_times)
    match rng.below(20) {
      0 | 1 => office.set_policy(draw_policy(edit rng))
      2 => office.seal(none)
      3 => office.seal(hour)
      4..=6 => {
        minute += pick(edit rng, [-60, 30, 90, 120, 240])
        office.set_clock(minute)
      }
      else => office.deposit(
        hour,
        pick(edit rng, [6, 12, 18, 18, 24, 24, 30]),
        pick(edit rng, Product.all),
      )
    }

    office.check_links()
    if has_bad_pieces {
      (run, piece) = (pick(edit rng, [6, 12, 18, 18, 24, 24, 30]), pick(edit rng, Product.all).name)
      if rng.chance(0.4) {
        office.withdraw(hour, run, piece)
      } else {
        office.correct(hour, run, piece, rng.chance(0.25))
      }

      office.check_links()
    }

    if has_waivers {
      office.waive(hour, pick(edit rng, [6, 12, 18, 24, 30]), pick(edit rng, Product.all).name)
      office.check_links()
    }
  }

  office.check_public_folder()
  office
}

test "through a night of changing policies, two forecast times match the model" (seed: Int)
    with scenarios {
  set_time_limit(120s)
  with_agency(() => { _ = play_night(seed) })
}

test "drawn nights often borrow for both times, across midnight and across policies"
    with scenarios {
  set_time_limit(120s)
  with_agency(() => {
    nights = List.filled_by(12, seed => {
      for folder in ["shared", "public"] { agency.remove_tree(folder) }
      agency.set_up()
      play_night(seed).loans()
    })

    for_both = nights.count(loans => Set.of(loans.map(loan => loan.borrower.hour)).size == 2)
    at_midnight =
      nights.count(loans => loans.any(loan => loan.lender.run < 24 <= loan.borrower.run))
    at_change = nights.count(loans => loans.any(loan => loan.lender.policy != loan.borrower.policy))
    expect for_both >= 6 and at_midnight >= 6 and at_change >= 6
  })
}

test "through a night of corrections and withdrawals, the program matches the model" (seed: Int)
    with scenarios {
  set_time_limit(120s)
  with_agency(() => { _ = play_night(seed, has_bad_pieces: true) })
}

test "nights with bad pieces often lend a correction, and end with an edition suspended"
    with scenarios {
  set_time_limit(120s)
  with_agency(() => {
    nights = List.filled_by(6, seed => {
      for folder in ["shared", "public"] { agency.remove_tree(folder) }
      agency.set_up()
      play_night(seed, has_bad_pieces: true)
    })

    expect nights.count(night => night.has_suspended()) >= 3
    expect nights.count(night => night.loans().any(loan => loan.is_corrected())) >= 3
  })
}

test "through a night of waivers and bad pieces, the program matches the model" (seed: Int)
    with scenarios {
  set_time_limit(120s)
  with_agency(() => {
    _ = play_night(seed, has_bad_pieces: true, has_waivers: true)
  })
}

test "nights with waivers often have a waived piece in one revision, and not in another"
    with scenarios {
  set_time_limit(120s)
  with_agency(() => {
    nights = List.filled_by(6, seed => {
      for folder in ["shared", "public"] { agency.remove_tree(folder) }
      agency.set_up()
      play_night(seed, has_bad_pieces: true, has_waivers: true)
    })

    expect nights.count(night => night.has_revised_waiver()) >= 3
  })
}

// Each step may put back any earlier state of either copy, including none. The model knows nothing
// of that, since it should change nothing.
test "whichever copy of the notices is restored, the program matches the model" (seed: Int)
    with scenarios {
  set_time_limit(120s)
  with_agency(() => {
    var rng = random.new(seed), backups: List<Text?> = [none]
    var office = Model.new(json.decode<Policy>(samples.policy_json), 12 * 60)
    for run in [0, 6] {
      for product in Product.all { office.deposit(18, run, product) }
    }

    for _ in 0..12 {
      path = "{pick(edit rng, ["shared", "public"])}/2027-01-07T18Z/notices.json"
      agency.remove_tree(path)
      if pick(edit rng, backups) is some(backup) { write_file(path, backup) }

      (run, piece) = (pick(edit rng, [0, 6]), pick(edit rng, Product.all).name)
      match rng.below(3) {
        0 => office.correct(18, run, piece, rng.chance(0.25))
        1 => office.withdraw(18, run, piece)
        else => office.seal(none)
      }

      office.check_links()
      backups.push(read_file(path))
    }

    office.check_public_folder()
  })
}

// The model knows nothing of the clearing out, since all that's lost is in the last revisions.
test "whatever is cleared out, editions are put right as the model says" (seed: Int)
    with scenarios {
  set_time_limit(120s)
  with_agency(() => {
    var rng = random.new(seed)
    var office = Model.new(json.decode<Policy>(samples.policy_json), 12 * 60)
    pieces: List<(Int, Product)> = [(0, :wind), (0, :rain), (6, :temperature), (6, :wind)]
    for (run, product) in pieces {
      office.deposit(18, run, product)
      if rng.chance(0.25) { office.correct(18, run, product.name, false) }
    }

    shared_00 = "shared/2027-01-07T18Z/run-2027-01-07T00Z"
    for folder in [shared_00, shared_06] {
      agency.remove_tree("{folder}{pick(edit rng, ["", "", "/pieces", "/terms.json", "/nothing"])}")
    }

    if rng.chance(0.25) { agency.remove_tree("shared/2027-01-07T18Z") }
    for _ in 0..5 {
      (run, product) = pick(edit rng, pieces)
      command = wrong_deposit(product.name, run.zero_pad(2))
      before = agency.snapshot()
      expect agency.run(command).exit_code == 1 and agency.snapshot() == before

      if rng.chance(0.5) {
        office.withdraw(18, run, product.name)
      } else {
        office.correct(18, run, product.name, false)
      }

      office.check_links()
    }

    office.check_public_folder()
  })
}
