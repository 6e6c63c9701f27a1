// The agency's policy, and the terms that it sets for one edition.
import json { Json }
import ./hours { Hour, HourNumber }

// A piece's name is also its file's name, so it can't be hidden or lead to another folder.
pub type PieceName = Text
  where is_piece_name(it), "must be a-z, 0-9, '.', '_' and '-', and start with a letter or a digit"

fn is_piece_name(name: Str) -> Bool {
  name.get(0) is some('a'..='z' | '0'..='9')
    and name.bytes.all(byte => byte is 'a'..='z' | '0'..='9' | '.' | '_' | '-')
}

// What may be done about a piece that hasn't arrived by the deadline.
pub table Rule   | may_borrow: Bool | may_omit: Bool {
  required       | false            | false
  borrow         | true             | false
  omit           | false            | true
  borrow_or_omit | true             | true
}

pub data Piece { name: PieceName, rule: Rule }

pub type Pieces = List<Piece>
  where not it.is_empty(), "must list a piece", has_distinct_names(it), "must list each name once"

fn has_distinct_names(pieces: [Piece]) -> Bool {
  Set.of(pieces.map(piece => piece.name)).size == pieces.size
}

pub type HourOfDay = Int where 0 <= it <= 23
pub type RunHours = List<HourOfDay> where not it.is_empty(), "must list an hour"
pub type Minutes = Int where it >= 0

pub data Policy {
  run_hours: RunHours,
  deadline_minutes: Minutes,  // counted from the start of a run
  pieces: Pieces,
}

pub Policy is Json

// One run's forecast for one hour.
pub data Edition { forecast_time: Hour, run: Hour }

pub Edition is Json

pub Edition is Shown {
  fn text(self) -> Text { "{@forecast_time} from run {@run}" }
}

// An edition keeps the terms that its first piece arrived under, so that a change of policy can't
// revise or relabel what's been published.
pub data Terms { edition: Edition, previous_run: Hour?, deadline: Moment, pieces: Pieces }
  where is_earlier(previous_run, edition.run), "the previous run must be an earlier one"

pub Terms is Json { is_saved = true }

fn is_earlier(previous_run: Hour?, run: Hour) -> Bool {
  if previous_run is some(previous) { previous.number < run.number } else { true }
}

pub table Refusal   | message: Str {
  unscheduled_run   | "the policy has no run at that hour"
  future_run        | "that run hasn't started yet"
  before_run        | "the forecast time is before the run"
  deadline_too_late | "the deadline would be after the year 9999"
  unknown_piece     | "the edition has no piece of that name"
  empty_piece       | "the file is empty"
  other_contents    | "that piece was already deposited, with other contents"
  never_deposited   | "that run never deposited that piece"
  withdrawn_piece   | "that piece is withdrawn, until `correct` gives it a new version"
  unstarted_edition | "that edition has no deposit in the shared folder"
  required_piece    | "that piece is required, so it can't be waived"
}

// Returns the terms for an edition whose first piece arrives now.
pub fn Policy.terms_for(self, edition: Edition, now: Moment) -> Terms {
  claim if succeeds {
    result.edition == edition
      and result.pieces == @pieces
      and result.previous_run == @run_before(edition.run)
      and result.deadline.seconds() == edition.run.number * 3600 + @deadline_minutes * 60
  }

  claim succeeds
    == (@run_hours.has(edition.run.number % 24)
      and edition.run.start() <= now
      and edition.run.number <= edition.forecast_time.number
      and edition.run.number * 60 + @deadline_minutes < hours.end * 60)

  if not @run_hours.has(edition.run.of_day()) { fail Refusal.unscheduled_run }
  if edition.run.start() > now { fail Refusal.future_run }
  if edition.forecast_time < edition.run { fail Refusal.before_run }
  if @deadline_minutes >= (hours.end - edition.run.number) * 60 { fail Refusal.deadline_too_late }

  Terms {
    edition,
    previous_run: @run_before(edition.run),
    deadline: Moment.from_seconds(edition.run.number * 3600 + @deadline_minutes * 60),
    pieces: @pieces,
  }
}

fn Policy.run_before(self, run: Hour) -> Hour? {
  // It's a scheduled run, and there's none between the two.
  claim if result is some(previous) {
    previous.number < run.number
      and @run_hours.has(previous.number % 24)
      and every between in previous.number + 1..run.number { not @run_hours.has(between % 24) }
  }

  claim if result is none {
    every earlier in 0..run.number { not @run_hours.has(earlier % 24) }
  }

  for number in reverse 0..run.number {
    if @run_hours.has(number % 24) { return Hour { number } }
  }

  none
}

pub fn Terms.has_piece(self, name: Str) -> Bool { @pieces.any(piece => piece.name == name) }

// Returns the rule of a piece that may be waived. Readers count on a required one being there.
pub fn Terms.rule_to_waive(self, name: Str) -> Rule {
  claim if succeeds {
    result != :required and any piece in @pieces { piece.name == name and piece.rule == result }
  }

  claim if fails {
    not @has_piece(name) or any piece in @pieces { piece.name == name and piece.rule == :required }
  }

  piece = @pieces.first_where(listed => listed.name == name) else fail Refusal.unknown_piece
  if piece.rule == :required { fail Refusal.required_piece }
  piece.rule
}

// Returns the terms as they are once these pieces have been waived.
pub fn Terms.waiving(self, waived: [PieceName]) -> Terms {
  claim result.edition == @edition
    and result.previous_run == @previous_run
    and result.deadline == @deadline
    and result.pieces.size == @pieces.size

  // A waived piece may be left out, unless it's required. Nothing else changes.
  claim every at, piece in @pieces {
    result.pieces[at].name == piece.name
      and result.pieces[at].rule.may_borrow == piece.rule.may_borrow
      and result.pieces[at].rule.may_omit
        == (piece.rule.may_omit or (waived.has(piece.name) and piece.rule != :required))
  }

  pieces = @pieces.map(piece => {
    is_waived = piece.rule == :borrow and waived.has(piece.name)
    Piece { name: piece.name, rule: if is_waived { :borrow_or_omit } else { piece.rule } }
  })

  Terms { ..self, pieces }
}
