// A plain model of the agency, written from the spec. Each of its actions is also taken on the real
// program, which has to agree. Hours and minutes are counted from the start of 7 January 2027.
import json
import server/scenarios { CommandResult, write_file }
import ./agency
import ./policy { Policy }

pub type Product = wind | rain | temperature

// One run's forecast for one hour. Each revision is given by its labels, as `agency.revision` has
// them.
pub data Forecast {
  hour: Int,
  run: Int,
  policy: Policy,
  arrived: List<Text> = [],
  revisions: List<Text> = [],
  corrected: List<Text> = [],  // A piece is here once for each correction.
  withdrawn: List<Text> = [],
  waived: List<Text> = [],
}

pub type Model {
  policy: Policy,
  minute: Int,
  forecasts: List<Forecast> = [],
  notices: List<Notice> = [],
}

// `label` is the bad version's, and `line` is as `agency.notices` has it.
data Notice { hour: Int, label: Text, line: Text }

fn Forecast.has(self, piece: Str) -> Bool { @arrived.has(piece) and not @withdrawn.has(piece) }
fn Forecast.version(self, piece: Str) -> Int { 1 + @corrected.count(other => other == piece) }

fn Forecast.label(self, piece: Str) -> Text {
  "{piece}:{name(@run)}{agency.version_label(@version(piece))}"
}

fn Forecast.notice(self, piece: Str, news: Str) -> Notice {
  Notice {
    hour: @hour,
    label: @label(piece),
    line: "{name(@run)} {piece} {@version(piece)} {news}",
  }
}

fn Forecast.is_partial(self) -> Bool {
  @revisions.last() is some(labels) and labels.count(":{name(@run)}") < @policy.pieces.size
}

pub fn Model.new(chosen: Policy, minute: Int) -> Model {
  var model = Model { policy: chosen, minute }
  model.set_policy(chosen)
  model.set_clock(minute)
  model
}

pub fn Model.set_policy(edit self, chosen: Policy) {
  write_file("shared/policy.json", json.encode(chosen))
  @policy = chosen
}

pub fn Model.set_clock(edit self, minute: Int) {
  agency.set_clock("{name(minute / 60)}:{(minute % 60).zero_pad(2)}")
  @minute = minute
}

pub fn Model.deposit(edit self, hour: Int, run: Int, product: Product) {
  result = agency.run(agency.deposit_command(product.name, name(run), name(hour)))
  if not @accept(hour, run, product.name) {
    expect result.exit_code == 1 and result.stdout == ""
    return
  }

  @publish(hour, result)
}

// If `is_repeat`, this hands in the bytes that are in force, where there are any.
pub fn Model.correct(edit self, hour: Int, run: Int, piece: Str, is_repeat: Bool) {
  at = @find_depositor(hour, run, piece) else {
    expect agency.run(agency.correct_command(piece, name(run), 2, name(hour))).exit_code == 1
    return
  }

  edit forecast = @forecasts[at]
  var news = "already has {piece}"
  if not is_repeat or not forecast.has(piece) {
    @notices.push(forecast.notice(piece, "corrected: rerun"))
    forecast.corrected.push(piece)
    forecast.withdrawn.retain(other => other != piece)
    news = "corrected {piece} to version {forecast.version(piece)}"
  }

  result = agency.run(agency.correct_command(piece, name(run), forecast.version(piece), name(hour)))
  expect result.stdout.starts_with(agency.says(name(run), [news], name(hour)))
  @publish(hour, result)
  expect result.stdout.count("suspended") == if @holds_bad(@forecasts[at]) { 1 } else { 0 }
}

pub fn Model.withdraw(edit self, hour: Int, run: Int, piece: Str) {
  result = agency.run(agency.withdraw_command(piece, name(run), name(hour)))
  at = @find_depositor(hour, run, piece) else {
    expect result.exit_code == 1
    return
  }

  edit forecast = @forecasts[at]
  expect result.stdout.contains("already withdrew") == not forecast.has(piece)
  if forecast.has(piece) {
    @notices.push(forecast.notice(piece, "withdrawn: faulty"))
    forecast.withdrawn.push(piece)
  }

  @publish(hour, result)
  for other in @forecasts {
    news = agency.says(name(other.run), ["suspended,"], name(other.hour))
    expect result.stdout.contains(news.trim_end()) == (other.hour == hour and @holds_bad(other))
  }
}

pub fn Model.waive(edit self, hour: Int, run: Int, piece: Str) {
  result = agency.run(agency.waive_command(piece, name(run), name(hour)))
  found = @forecasts.find_where(other => other.hour == hour and other.run == run)
  at = found else return expect_refusal(result)
  edit forecast = @forecasts[at]
  listed = forecast.policy.pieces.first_where(other => other.name == piece)
  rule = listed?.rule else return expect_refusal(result)
  if rule == :required { return expect_refusal(result) }

  is_new = not rule.name.contains("omit") and not forecast.waived.has(piece)
  if is_new { forecast.waived.push(piece) }
  news = if is_new { "waived {piece}" } else { "already waived {piece}" }
  expect result.stdout.starts_with(agency.says(name(run), [news], name(hour)))
  @publish(hour, result)
  expect result.stdout.count("suspended") == if @holds_bad(@forecasts[at]) { 1 } else { 0 }
}

fn expect_refusal(result: CommandResult) { expect result.exit_code == 1 and result.stdout == "" }

fn Model.find_depositor(self, hour: Int, run: Int, piece: Str) -> Int? {
  @forecasts.find_where(
    other => other.hour == hour and other.run == run and other.arrived.has(piece)
  )
}

fn Model.holds_bad(self, forecast: Forecast) -> Bool {
  labels = forecast.revisions.last() else return false
  @notices.any(notice => notice.hour == forecast.hour and labels.words().has(notice.label))
}

pub fn Model.seal(edit self, only: Int?) {
  command = if only is some(hour) { "seal --for {agency.in_full(name(hour))}" } else { "seal" }
  @publish(only, agency.run(command))
}

fn name(hour: Int) -> Text { hour.zero_pad(2) }

fn Model.accept(edit self, hour: Int, run: Int, piece: Str) -> Bool {
  for edit forecast in @forecasts {
    if forecast.hour != hour or forecast.run != run { continue }
    if not forecast.policy.pieces.any(listed => listed.name == piece) { return false }
    if forecast.withdrawn.has(piece) or forecast.corrected.has(piece) { return false }
    forecast.arrived.push(piece)
    return true
  }

  if not @policy.run_hours.has(run % 24) or run * 60 > @minute { return false }
  if not @policy.pieces.any(listed => listed.name == piece) { return false }
  @forecasts.push(Forecast { hour, run, policy: @policy, arrived: [piece] })
  true
}

fn Model.lender(self, borrower: Forecast) -> Forecast? {
  var run = borrower.run - 1
  while not borrower.policy.run_hours.has(run.floor_mod(24)) { run -= 1 }
  @forecasts.first_where(other => other.hour == borrower.hour and other.run == run)
}

// Returns the labels of what could be published now, or none if the forecast has to wait.
fn Model.labels(self, forecast: Forecast) -> Text? {
  if not forecast.arrived.any(piece => forecast.has(piece)) { return none }
  is_early = @minute < forecast.run * 60 + forecast.policy.deadline_minutes
  var labels = List<Text>()
  for piece in forecast.policy.pieces {
    if forecast.has(piece.name) {
      labels.push(forecast.label(piece.name))
    } else if is_early and not forecast.is_partial() {
      return none
    } else if piece.rule.name.contains("borrow")
        and @lender(forecast) is some(lender)
        and lender.has(piece.name) {
      labels.push(lender.label(piece.name))
    } else if piece.rule.name.contains("omit") or forecast.waived.has(piece.name) {
      labels.push("{piece.name}:-")
    } else {
      return none
    }
  }

  labels.join(" ")
}

// Publishes what's due, and checks that the real command announced just the same revisions.
fn Model.publish(edit self, only: Int?, result: CommandResult) {
  expect result == CommandResult { stdout: result.stdout }
  var count = 0
  for at in 0..@forecasts.size {
    labels = @labels(@forecasts[at]) else continue
    edit forecast = @forecasts[at]
    if (only is not none and only != forecast.hour) or forecast.revisions.last() == labels {
      continue
    }

    forecast.revisions.push(labels)
    news = "published revision {forecast.revisions.size} ("
    expect result.stdout.contains(
      agency.says(name(forecast.run), [news], name(forecast.hour)).trim_end()
    )
    count += 1
  }

  expect result.stdout.count("published") == count
}

pub fn Model.check_public_folder(self) {
  for forecast in @forecasts {
    (run, hour, expected) = (name(forecast.run), name(forecast.hour), forecast.revisions)
    for at in 0..=expected.size {
      expect agency.revision(run, at + 1, hour) == expected.get(at)
    }
  }

  expect agency.revision_count() == @forecasts.sum(forecast => forecast.revisions.size)
  @check_links()
}

pub fn Model.check_links(self) {
  var newest = Map<Int, Text?>()
  for forecast in @forecasts.sorted_by(forecast => forecast.run) {
    edit link = newest.get_or_insert(forecast.hour, none)
    if not forecast.revisions.is_empty() and not @holds_bad(forecast) {
      link = "{name(forecast.run)} r{forecast.revisions.size}"
    }
  }

  for hour, link in newest {
    expect agency.latest(name(hour)) == link
    lines = @notices.filter(notice => notice.hour == hour).map(notice => notice.line)
    expect agency.notices(name(hour)) == if lines.is_empty() { none } else { some(lines) }
  }
}

pub fn Model.has_suspended(self) -> Bool { @forecasts.any(forecast => @holds_bad(forecast)) }

// Whether a forecast has gone without a waived piece, and has had that piece in another revision.
pub fn Model.has_revised_waiver(self) -> Bool {
  @forecasts.any(forecast => forecast.waived.any(piece => {
    0 < forecast.revisions.count(labels => labels.contains("{piece}:-")) < forecast.revisions.size
  }))
}

// A forecast that has been published with a piece of its lender's.
pub data Loan { borrower: Forecast, lender: Forecast }

pub fn Model.loans(self) -> List<Loan> {
  @forecasts.filter_map(borrower => {
    lender = try @lender(borrower)
    if not borrower.revisions.any(labels => labels.contains(":{name(lender.run)}")) { return none }
    Loan { borrower, lender }
  })
}

pub fn Loan.is_corrected(self) -> Bool {
  @borrower.revisions.any(labels => labels.contains(":{name(@lender.run)}v"))
}
