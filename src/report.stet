// What a command has to say, and which of the editions that it settled are worth a line.
import io
import time
import ./desk { Desk, State }
import ./layout { BadFile }
import ./policy { Edition, Terms }
import ./versioning { Notice }

// The lines go to standard output, and the problems to standard error.
pub data Report { lines: List<Text> = [], problems: List<Text> = [] }

// The state that an edition was settled in, and its forecast time's notices. A revision that was
// due or sealed has now been published, but the latest link hasn't moved yet.
pub data Outcome { edition: Edition, state: State, notices: [Notice] }

pub fn Outcome.is_publication(self) -> Bool { @state is :due(_) | :sealed(_) }

// A command about one edition also says what holds that one up.
pub fn Outcome.is_news_for(self, own: Edition) -> Bool {
  @is_publication() or (@edition == own and @state is not :published(_))
}

// A correction also says what holds up an edition that readers are losing.
pub fn Outcome.is_news_for_correction(self, own: Edition, desk: Desk) -> Bool {
  @is_news_for(own)
    or (@state is :suspended(_, _) | :closed(_) and desk.is_losing_link(@edition, @notices))
}

// A withdrawal also names every suspended edition.
pub fn Outcome.is_news_for_withdrawal(self, own: Edition, desk: Desk) -> Bool {
  @state is :suspended(_, _) or @is_news_for_correction(own, desk)
}

pub fn Report.say(edit self, edition: Edition, news: Str) { @lines.push("{edition}: {news}") }

// Notes a failure and goes on, so that trouble with one edition doesn't hold up the others.
pub fn Report.attempt(edit self, work: fn(edit Report) fails io.Error | BadFile) {
  work(edit self) catch e {
    @problems.push(match e {
      BadFile(file) => "{file}"
      io.Error(error) => error.unquoted()
    })
  }
}

pub fn Report.say_outcome(edit self, outcome: Outcome) {
  @say(outcome.edition, match outcome.state {
    :due(revision) | :sealed(revision) => "published {revision}"
    else => describe(outcome.state)
  })
}

pub fn Report.say_status(edit self, terms: Terms, state: State, is_latest: Bool) {
  var news = describe(state)
  if state is :waiting(_) | :suspended(_, _) {
    news += " (deadline {time.Timestamp.of(terms.deadline)})"
  }

  if is_latest { news += ", latest" }
  @say(terms.edition, news)
}

fn describe(state: State) -> Text {
  match state {
    :waiting(names) => describe_wait(names)
    :suspended(_, names) => "suspended, {describe_wait(names)}"
    :due(revision) | :sealed(revision) => "{revision} is due"
    :published(revision) => "{revision}"
    :closed(number) => "closed, since revision {number} was removed from the public folder"
  }
}

fn describe_wait(names: [Text]) -> Text {
  "waiting for {if names.is_empty() { "a piece of its own" } else { names.join(", ") }}"
}
