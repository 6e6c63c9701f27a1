// Brings a forecast time up to date: first its editions, then the latest link, then the notices.
import io
import ./desk { Desk }
import ./layout { BadFile }
import ./policy { Edition }
import ./public { Public }
import ./report { Outcome, Report }
import ./shelf { Turn }
import ./versioning { Notice }

// Publishes what's due in every run, since a piece may be the one that the next run has to borrow.
// It reports the outcomes that `is_news` chooses.
pub fn settle_all(
  desk: Desk,
  turn: Turn,
  edit report: Report,
  is_news: fn(Outcome) -> Bool fails io.Error | BadFile,
) {
  // Unless a problem is reported, every edition that's started or holds a bad version has been
  // settled.
  claim if succeeds and report.problems.size == old report.problems.size {
    last Desk.editions_to_settle(_, turn.forecast_time) returned listed
      and every edition in listed { was_settled(edition) }
  }

  // The link is looked at next, so it takes in all that was just published.
  claim if succeeds { Desk.settle_link called }
  claim if succeeds and report.problems.size == old report.problems.size {
    Desk.settle_link returned _
  }

  claim before Desk.settle { Desk.settle_link never called }

  // Readers are told of every notice, even if an edition or the link is in trouble.
  claim if succeeds {
    last Desk.durable_notices returned known and Public.post_notices(_, _, known) returned _
  }

  notices = desk.durable_notices(turn)
  editions = desk.editions_to_settle(turn.forecast_time, notices)
  for at, edition in editions {
    invariant if report.problems.size == old report.problems.size {
      every done in editions[..at] { was_settled(done) }
    }

    report.attempt((edit notes) => settle_one(desk, turn, edition, notices, edit notes, is_news))
  }

  report.attempt((edit _notes) => desk.settle_link(turn, notices))
  report.attempt((edit _notes) => desk.shelf.keep_notices(turn, notices))

  // These come last, so that a reader who acts on one doesn't fetch the bad version again.
  // `Desk.has_just_gone_bad` relies on that order too.
  desk.public.post_notices(turn, notices)
}

fn settle_one(
  desk: Desk,
  turn: Turn,
  edition: Edition,
  notices: [Notice],
  edit report: Report,
  is_news: fn(Outcome) -> Bool fails io.Error | BadFile,
) {
  claim if succeeds { was_settled(edition) }
  claim report.problems == old report.problems

  terms = desk.terms_to_settle(turn, edition, notices) else return
  var outcome = Outcome { edition, state: desk.settle(turn, terms), notices }
  if outcome.state is :sealed(_) {
    if is_news(outcome) { report.say_outcome(outcome) }
    outcome.state = desk.settle(turn, terms)  // More pieces may have arrived since that was sealed.
  }

  if is_news(outcome) { report.say_outcome(outcome) }
}

spec fn was_settled(edition: Edition) -> Bool {
  Desk.terms_to_settle(_, _, edition) returned none
    or any Desk.settle(_, _, terms) returned _ { terms.edition == edition }
}
