// Whoever can enter either folder can read what's put there.
import file_details
import unix { FileControl, FileInfo }
import server/scenarios { CommandResult }
import ../agency {
  correct_command, deposit_command, failure, public_06, shared_06, shared_notices, waive_command,
  withdraw_command,
}
import ../main { with_agency }

test "a job with umask 077 doesn't lock readers out" with scenarios {
  with_agency(() => {
    agency.publish_both()
    command = each(deposit_command("rain", "06"), correct_command("rain", "00"))
    agency.set_umask(0o077)
    _ = agency.output_of(command)
    expect agency.unreadable() == []
  })
}

test "under any umask, anyone can read all that any command leaves, and no more can write it" (
  mask: u16,
) with scenarios {
  set_time_limit(120s)
  with_agency(() => {
    agency.set_umask(Int(mask) & 0o777)
    _ = agency.deposit("wind", "06")
    _ = agency.waive("rain", "06")
    agency.set_clock("07:30")
    _ = agency.output_of("seal")
    FileControl.link_in.answer_next(:failed(:denied))
    _ = agency.deposit("rain", "06")
    _ = agency.correct("rain", "06")
    _ = agency.withdraw("rain", "06")
    expect agency.latest() == "06 r4" and agency.unreadable() == []
    for folder in ["shared", "public"] {
      for _, found in agency.details_below("{folder}/2027-01-07T18Z") {
        if found.kind is :file | :folder { expect (found.mode & Int(mask) & 0o022) == 0 }
      }
    }
  })
}

// Leaves 18Z as an older build would have, under umask 077.
fn lock_readers_out() {
  for folder in ["shared", "public"] {
    for path, found in agency.details_below(folder) {
      if path.starts_with("2027") and found.kind is :file | :folder {
        agency.set_mode("{folder}/{path}", found.mode & 0o700)
      }
    }
  }
}

test "readers can get all that's new, even if it's built on what an older build kept from them"
    with scenarios {
  with_agency(() => {
    agency.publish_both()
    _ = agency.correct("wind", "00")

    // It's only sealed.
    if each(false, true) { agency.rename("{public_06}/r1", "{public_06}/.r1") }
    lock_readers_out()
    command = agency.each_command()
    before = agency.details_below(".")
    _ = agency.output_of(command)

    locked = agency.unreadable()
    for path, found in agency.details_below(".") {
      if before.get(path)?.inode == found.inode { continue }
      expect not locked.any(above => path.starts_with(above))
      if path.ends_with("T18Z/latest") and agency.link() is some(target) {
        linked = "public/2027-01-07T18Z/{target}"
        expect not locked.any(other => other.starts_with(linked) or linked.starts_with(other))
      }
    }
  })
}

test "a command that can't open up what it would build on changes nothing" with scenarios {
  with_agency(() => {
    agency.publish_both()
    _ = agency.correct("wind", "00")
    path = each(
      shared_notices,
      "{shared_06}/receipt",
      "public/2027-01-07T18Z",
      "public/2027-01-07T18Z/notices.json",
      public_06,
      "{public_06}/r1/pieces/rain",
    )

    agency.set_mode(path, 0o700)
    command = each(
      deposit_command("temperature", "06"),
      correct_command("wind", "06"),
      withdraw_command("wind", "06"),
      waive_command("rain", "06"),
    )

    before = agency.snapshot()
    FileControl.chmod_in.answer_next(:failed(:denied))
    expect agency.run(command)
      == failure(3, "{path}: readers are locked out, and this user can't change its mode")
    expect agency.snapshot() == before
  })
}

test "files are opened up just if someone who can enter the folder couldn't read them"
    with scenarios {
  with_agency(() => {
    agency.publish_both()
    (top, user, group, was, now): (Int, Int, Int, Int, Int) = each(
      (0o700, 0, 0, 0o700, 0o700),
      (0o700, 7, 0, 0o750, 0o755),
      (0o770, 0, 0, 0o770, 0o770),
      (0o770, 0, 0, 0o700, 0o755),
      (0o750, 0, 7, 0o750, 0o755),
      (0o711, 0, 0, 0o750, 0o755),
    )

    agency.set_mode("public/2027-01-07T18Z", was)
    agency.set_mode("public", top)
    scenarios.main_host().run_function(() => file_details.chown("public", user, group))
    _ = agency.output_of("seal")
    expect agency.details_below("public").get("2027-01-07T18Z")?.mode == now
  })
}

test "a default ACL that would lock readers out is refused before anything is made" with scenarios {
  with_agency(() => {
    (folder, for_others) = (each("shared", "public"), each(0, 4, 5))
    var acl: List<u8> = [2, 0, 0, 0]
    for (tag, allowed) in [(0x01, 7), (0x04, 5), (0x20, for_others)] {
      acl.extend([u8(tag), 0, u8(allowed), 0, 255, 255, 255, 255])
    }

    // The fake disk has no ACLs, so test/run.sh tries a real one.
    if folder == "public" { FileInfo.get_attribute.answer_next(:failed(:missing)) }
    FileInfo.get_attribute.answer_next(:ok(acl))

    command = deposit_command("wind", "06")
    before = agency.snapshot()
    result = agency.run(command)
    if for_others == 5 {
      expect result.exit_code == 0
    } else {
      expect result == failure(3, "{folder}: its default ACL would keep new files from readers")
      expect agency.snapshot() == before and agency.run("status") == CommandResult {}
    }
  })
}
