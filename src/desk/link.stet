// Judges whether the latest link is on a bad version, and so has to go back.
part of desk

// Puts the latest link where it belongs. Going forward comes first, so that readers go straight to
// a revision that replaces a bad one.
pub fn Desk.settle_link(self, turn: Turn, notices: [Notice]) {
  // It goes back only to get off a bad version, and always does that unless this fails.
  claim before Public.retreat_latest(_, _, heeded) {
    heeded == notices and last Desk.is_link_bad(_, turn.forecast_time, notices) returned true
  }

  claim if succeeds {
    last Desk.is_link_bad(_, turn.forecast_time, notices) returned is_bad
      and (not is_bad or Public.retreat_latest returned _)
  }

  claim before Public.advance_latest(_, _, heeded) { heeded == notices }
  claim if succeeds { Public.advance_latest returned _ }

  @public.advance_latest(turn, notices) catch e {
    if @is_link_bad(turn.forecast_time, notices) { @public.retreat_latest(turn, notices) }
    fail e
  }

  if @is_link_bad(turn.forecast_time, notices) {
    @public.retreat_latest(turn, notices)
    @public.advance_latest(turn, notices)  // A read that failed once may have sent it too far.
  }
}

// Whether readers have this edition as the latest, in a revision that the link has to leave.
pub fn Desk.is_losing_link(self, edition: Edition, notices: [Notice]) -> Bool {
  @public.latest(edition.forecast_time) is some(link)
    and link.run == edition.run
    and @public.has_revision(edition, link.number)
    and @is_link_bad(edition.forecast_time, notices)
}

fn Desk.is_link_bad(self, forecast_time: Hour, notices: [Notice]) -> Bool {
  // A revision that's there is only cleared by its own manifest, and never condemned against it.
  claim if succeeds and not notices.is_empty() {
    last Public.latest(_, forecast_time) returned current
      and if current is some(target) {
        linked = Edition { forecast_time, run: target.run }
        (last Public.own_manifest(_, linked, target.number) returned found
            and result == found.lists_bad(notices))
          or (Public.own_manifest(_, linked, target.number) failed _
            and (result or Public.has_revision(_, linked, target.number) returned false))
      } else {
        not result
      }
  }

  claim if succeeds and notices.is_empty() { not result }

  if notices.is_empty() { return false }
  address = @public.latest(forecast_time) else return false
  edition = Edition { forecast_time, run: address.run }
  listed = @public.own_manifest(edition, address.number) catch e {
    if @has_just_gone_bad(edition, notices) { return true }
    if @public.has_revision(edition, address.number) { fail e }
    return false
  }

  listed.holds_bad(notices)
}

// Judges a revision that has no manifest to read, by the pieces that it would have been made of.
// Notices are posted after the link is settled, so only those that aren't posted yet can concern
// it.
fn Desk.has_just_gone_bad(self, edition: Edition, notices: [Notice]) -> Bool {
  terms = @shelf.terms(edition) else return false
  earlier = @shelf.own_and_lender_deposits(terms, @public.notices(edition.forecast_time))
  sealing.would_hold_bad(terms, earlier, notices)
}
