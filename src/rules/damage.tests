// Damage is reported, nothing is built on it, and it holds up no other edition.
import server/scenarios { CommandResult, read_file, write_file }
import ../agency { contents, deposit_command, failure, public_06, says, shared_06 }
import ../main { with_agency }

test "nothing is built on a manifest that's been tampered with" with scenarios {
  with_agency(() => {
    agency.publish_partial()
    path = "{public_06}/r1/manifest.json"
    (was, now) = each(
      ("borrowed", "fresh"),
      ("pieces/wind", "pieces/rain"),
      ("T00Z", "T03Z"),
      ("T18Z", "T12Z"),
      (`"revision": 1`, `"revision": 2`),
    )

    write_file(path, (read_file(path) else panic("it's published")).replace(was, now))
    result = agency.run(deposit_command("temperature", "06"))
    expect result.exit_code == 3
    expect result.stderr == "lastpiece: {path}: it doesn't fit the edition's terms\n"
    expect agency.revision("06", 2) is none
  })
}

test "a published file that's been cut short or removed isn't carried over" with scenarios {
  with_agency(() => {
    agency.publish_partial()
    path = "{public_06}/r1/pieces/wind"
    if each(false, true) { write_file(path, "wi") } else { scenarios.remove_file(path) }
    expect agency.run(deposit_command("temperature", "06")) == CommandResult {
      ..failure(3, "{path}: it doesn't match its manifest"),
      stdout: says("06", ["deposited temperature"]),
    }

    expect agency.revision("06", 2) is none
    expect not agency.is_folder("{public_06}/.r2")

    write_file(path, contents("wind", "06"))
    expect agency.run("seal").exit_code == 0
    expect agency.revision("06", 2) == "wind:06 rain:00 temperature:06"
  })
}

test "a published file that's been changed, but has the same size, isn't carried over"
    with scenarios {
  with_agency(() => {
    agency.publish_partial()
    path = "{public_06}/r1/pieces/wind"
    write_file(path, contents("wind", "00"))
    expect agency.run(deposit_command("temperature", "06")) == CommandResult {
      ..failure(3, "{path}: it doesn't match its manifest"),
      stdout: says("06", ["deposited temperature"]),
    }
  })
}

type Damage = flip_bit(at: u8, bit: u8) | cut(u8) | add(u8) | remove | link | folder

fn Damage.apply(self, path: Str) {
  var bytes = (agency.read_public(path) else panic("it's there")).into_bytes()
  agency.remove_tree(path)
  match self {
    :flip_bit(at, bit) => {
      bytes[Int(at) % bytes.size] ^= u8(1) << (bit % 8)
      write_file(path, bytes)
    }
    :cut(size) => write_file(path, bytes[..Int(size) % bytes.size])
    :add(byte) => write_file(path, bytes + [byte])
    :remove => {}
    :link => agency.make_symlink("x".repeat(bytes.size), path)  // It has the file's size.
    :folder => write_file("{path}/inside", bytes)
  }
}

test "however a published piece is damaged, the next revision waits until it's mended" (
  damage: Damage,
  is_borrowed: Bool,
) with scenarios {
  with_agency(() => {
    agency.publish_partial()
    (piece, run) = if is_borrowed { ("rain", "00") } else { ("wind", "06") }
    path = "{public_06}/r1/pieces/{piece}"
    damage.apply(path)
    expect agency.run(deposit_command("temperature", "06")).exit_code == 3
    expect agency.revision_count() == 1

    agency.remove_tree(path)
    write_file(path, contents(piece, run))
    expect agency.run("seal").exit_code == 0
    expect agency.revision("06", 2) == "wind:06 rain:00 temperature:06"
  })
}

test "a sealed draft that's been damaged waits until it's mended" (damage: Damage) with scenarios {
  with_agency(() => {
    agency.seal_without_publishing()
    path = "{public_06}/.r2/pieces/temperature"
    damage.apply(path)
    expect agency.run("seal") == failure(3, "{path}: it doesn't match its manifest")
    expect agency.revision("06", 2) is none

    agency.remove_tree(path)
    write_file(path, contents("temperature", "06"))
    expect agency.run("seal").exit_code == 0
    expect agency.revision("06", 2) == "wind:06 rain:00 temperature:06"
  })
}

test "a sealed draft whose manifest is damaged isn't taken for a removed revision" with scenarios {
  with_agency(() => {
    agency.seal_without_publishing()
    path = "{public_06}/.r2/manifest.json"
    write_file(path, "")
    result = agency.run("seal")
    expect result.exit_code == 3 and result.stderr.starts_with("lastpiece: {path}: ")
  })
}

test "a damaged record is reported, and never taken for a missing one" with scenarios {
  with_agency(() => {
    agency.publish_partial()
    write_file("{shared_06}/pieces/rain", contents("rain", "06"))
    path = each("{shared_06}/receipt", "{shared_06}/terms.json", "{public_06}/r1/manifest.json")
    write_file(path, each("", "0"))
    result = agency.run("seal")
    expect result.exit_code == 3 and result.stderr.starts_with("lastpiece: {path}: ")
    expect agency.revision_count() == 1
  })
}

test "a damaged edition is reported, and doesn't hold up the others" with scenarios {
  with_agency(() => {
    _ = agency.deposit("rain", "00")
    _ = agency.deposit("wind", "06")
    damaged = "shared/2027-01-07T18Z/run-2027-01-07T12Z/terms.json"
    write_file(damaged, read_file("{shared_06}/terms.json") else panic("it's started"))
    write_file("shared/2027-01-07T21Z/.lock/in-the-way", "")

    agency.set_clock("07:30")
    expect agency.run("seal") == CommandResult {
      exit_code: 3,
      stdout: says("06", ["published revision 1 (borrowed rain; omitted temperature)"]),
      stderr: "lastpiece: shared/2027-01-07T21Z/.lock: it's a folder\n"
        + "lastpiece: {damaged}: it's for another edition\n",
    }

    expect agency.latest() == "06 r1"
  })
}

test "damage in its edition's public folder doesn't keep a first piece out" with scenarios {
  with_agency(() => {
    write_file("{public_06}{each("", "/r1", "/r1/pieces/wind", "/r1/manifest.json")}", "damage")
    result = agency.run(deposit_command("wind", "06"))
    expect result.exit_code == 3 and result.stdout == says("06", ["deposited wind"])
  })
}
