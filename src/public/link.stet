// Reads and moves a forecast time's latest link.
part of public

pub fn Public.latest(self, forecast_time: Hour) -> Address? {
  link = "{forecast_time}/latest"
  target = file_details.link_target_in(@root, link) catch io.Error { reason: :missing, .. } {
    return none
  }

  latest.parse(target.utf8_lossy()) else fail bad_file(@root, link, "it doesn't lead to a revision")
}

// Moves the latest link forward, to the newest edition whose last revision holds no bad version. It
// goes by what's in the folder, so it also finishes the work of an invocation that was killed.
pub fn Public.advance_latest(self, turn: Turn, notices: [Notice]) {
  claim before Public.last_number_unless_bad(_, _, heeded) { heeded == notices }

  // Here the link only moves to something newer than what it was just seen to lead to.
  claim before Public.point_latest(_, forecast_time, next) {
    last Public.latest(_, forecast_time) returned current
      and if current is some(was) { latest.is_newer(next, was) }
  }

  // It's moved to the successor, if there is one, and to nothing but a revision that was found
  // here.
  claim if succeeds {
    last latest.successor returned chosen
      and if chosen is some(address) {
        Public.point_latest(_, turn.forecast_time, address) returned _
      }
  }

  claim before Public.point_latest(_, forecast_time, next) {
    forecast_time == turn.forecast_time and was_found(forecast_time, next)
  }

  // No run is overlooked, unless a newer one is published.
  claim before latest.successor(current, candidates) {
    last Public.latest(_, turn.forecast_time) returned seen
      and seen == current
      and last layout.editions_in(_, turn.forecast_time) returned listed
      and (every edition in listed { Public.last_number_unless_bad(_, edition) called })
      and has_all_found(candidates)
      and every Public.last_number_unless_bad(_, unread) failed _ {
        any address in candidates { address.run.number > unread.run.number }
      }
  }

  var published = List<Address>()
  for edition in layout.editions_in(@root, turn.forecast_time) {
    invariant every address in published { was_found(turn.forecast_time, address) }

    found = @last_number_unless_bad(edition, notices) catch e {
      // Whatever an older run has published, it isn't the latest.
      if not published.any(address => address.run > edition.run) { fail e }
      none
    }

    if found is some(number) { published.push(Address { run: edition.run, number }) }
  }

  next = latest.successor(@latest(turn.forecast_time), published)
  if next is some(address) { @point_latest(turn.forecast_time, address) }

  // Even if the link was right, whoever moved it may have been killed before that was durable.
  @root.sync("{turn.forecast_time}")
}

// Takes the latest link off a bad version. That can't wait for an edition that's unreadable, so
// this passes over one, and leaves it for `advance_latest` to report.
pub fn Public.retreat_latest(self, turn: Turn, notices: [Notice]) {
  claim before Public.last_number_unless_bad(_, _, heeded) { heeded == notices }
  claim before Public.point_latest(_, forecast_time, next) {
    forecast_time == turn.forecast_time and was_found(forecast_time, next)
  }

  claim if succeeds {
    Public.point_latest returned _ or io.Folder.remove(_, "{turn.forecast_time}/latest") returned _
  }

  if @newest_sound(turn.forecast_time, notices) is some(address) {
    @point_latest(turn.forecast_time, address)
  } else {
    @root.remove("{turn.forecast_time}/latest", durable: false)
  }

  @root.sync("{turn.forecast_time}")
}

fn Public.newest_sound(self, forecast_time: Hour, notices: [Notice]) -> Address? {
  for edition in layout.editions_in(@root, forecast_time) {
    found = @last_number_unless_bad(edition, notices) catch _ { continue }
    number = found else continue
    @make_edition_readable(edition) catch _ { continue }
    return Address { run: edition.run, number }
  }

  none
}

// A new link is renamed over the old one, so readers never find it missing.
fn Public.point_latest(self, forecast_time: Hour, address: Address) {
  claim if succeeds { io.Folder.rename returned _ }
  claim before io.Folder.rename(_, from, to) {
    to == "{forecast_time}/latest"
      and last file_details.make_symlink_below(_, from, target) returned _
      and target == "run-{address.run}/r{address.number}"
  }

  // The link wouldn't come back from a stray, so a folder's name isn't enough to move it.
  claim before io.Folder.rename {
    folder = "{forecast_time}/run-{address.run}/r{address.number}"
    last Public.read_manifest(_, "{folder}/manifest.json") returned found
      and found.forecast_time == forecast_time
      and found.run == address.run
      and found.revision == address.number
  }

  edition = Edition { forecast_time, run: address.run }
  _ = @own_manifest(edition, address.number)
  @make_edition_readable(edition)

  // The link mustn't outlast its revision in a power cut.
  @make_durable(edition)

  draft = "{forecast_time}/.latest"
  @root.remove(draft, durable: false)
  file_details.make_symlink_below(@root, draft, "{address}")
  @root.rename(draft, "{forecast_time}/latest", durable: false)
}

spec fn was_found(forecast_time: Hour, address: Address) -> Bool {
  any Public.last_number_unless_bad(_, edition) returned highest {
    edition.forecast_time == forecast_time
      and edition.run == address.run
      and highest == address.number
  }
}

spec fn has_all_found(addresses: [Address]) -> Bool {
  every Public.last_number_unless_bad(_, edition) returned highest {
    if highest is some(number) { addresses.has(Address { run: edition.run, number }) }
  }
}
