// Finds the editions to settle, and their terms. One that's been cleared out of the shared folder
// is started again if its last revision holds a bad version.
part of desk

// Returns the terms that an edition would be started on now. If it has been cleared out of the
// shared folder, it keeps the waivers that its last revision shows.
pub fn Desk.starting_terms(self, edition: Edition) -> Terms {
  @shelf.policy()
    .terms_for(edition, Clock.now())
    .waiving(@public.omissions_ignoring_damage(edition))
}

// Returns them newest first. One that's been cleared out only matters if a version is bad.
pub fn Desk.editions_to_settle(self, forecast_time: Hour, notices: [Notice]) -> List<Edition> {
  claim if succeeds {
    last Shelf.editions(_, forecast_time) returned kept
      and every edition in kept { result.has(edition) }
  }

  claim if succeeds and not notices.is_empty() {
    last Public.editions(_, forecast_time) returned published
      and every edition in published { result.has(edition) }
  }

  started = @shelf.editions(forecast_time)
  if notices.is_empty() { return started }
  cleared = @public.editions(forecast_time).filter(edition => not started.has(edition))
  (started + cleared).sorted_by(edition => -edition.run.number)
}

// Returns none if the edition's first deposit was cut short, or if it's been cleared out and can
// stay so.
pub fn Desk.terms_to_settle(self, turn: Turn, edition: Edition, notices: [Notice]) -> Terms? {
  claim if succeeds {
    last Shelf.terms(_, edition) returned saved and saved == result
  }

  // An edition is started again just if it's found to need that.
  claim before Desk.restart {
    last Desk.manifest_to_replace(_, edition, notices) returned some(_)
  }

  claim if succeeds and result is none and not notices.is_empty() {
    Desk.manifest_to_replace(_, edition, notices) returned none or Desk.restart returned _
  }

  if not notices.is_empty() {
    if @shelf.binding_terms(edition) is some(terms) { return terms }
    if @manifest_to_replace(edition, notices) is some(listed) { @restart(turn, listed) }
  }

  @shelf.terms(edition)
}

// Returns the manifest of a cleared-out edition's last revision, if that holds a bad version.
fn Desk.manifest_to_replace(self, edition: Edition, notices: [Notice]) -> Manifest? {
  listed = try @public.last_manifest_ignoring_damage(edition)
  if not listed.holds_bad(notices) { return none }

  // The receipt is gone, but the link may show that the next number was used, by a removed
  // revision.
  link = @public.latest(edition.forecast_time) else return listed
  if link.run == edition.run and link.number > listed.revision { none } else { listed }
}

fn Desk.restart(self, turn: Turn, listed: Manifest) {
  // Terms that don't fit aren't kept, so it's enough to mend the policy.
  claim before Shelf.start_edition(_, _, saved) { listed.to_revision(saved) is not none }

  edition = listed.edition()
  terms = @starting_terms(edition) catch Refusal(_) { fail @shelf.unfit_policy(edition) }
  if listed.to_revision(terms) is none { fail @shelf.unfit_policy(edition) }
  @shelf.start_edition(turn, terms)
}
