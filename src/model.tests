// A plain model of the agency, written from the spec. Each of its actions is also taken on the real
// program, which has to agree. Hours and minutes are counted from the start of 7 January 2027.
import json
import server/scenarios { CommandResult, write_file }
import ./agency
import ./policy { Policy }

pub type Product = wind | rain | temperature

// One run's forecast for one hour. Each revision is given by its labels, as `agency.revision` has
// them.
pub data Forecast {
  hour: Int,
  run: Int,
  policy: Policy,
  arrived: List<Text> = [],
  revisions: List<Text> = [],
}

pub type Model { policy: Policy, minute: Int, forecasts: List<Forecast> = [] }

pub fn Model.new(chosen: Policy, minute: Int) -> Model {
  var model = Model { policy: chosen, minute }
  model.set_policy(chosen)
  model.set_clock(minute)
  model
}

pub fn Model.set_policy(edit self, chosen: Policy) {
  write_file("shared/policy.json", json.encode(chosen))
  @policy = chosen
}

pub fn Model.set_clock(edit self, minute: Int) {
  agency.set_clock("{name(minute / 60)}:{(minute % 60).zero_pad(2)}")
  @minute = minute
}

pub fn Model.deposit(edit self, hour: Int, run: Int, product: Product) {
  result = agency.run(agency.deposit_command(product.name, name(run), name(hour)))
  if not @accept(hour, run, product.name) {
    expect result.exit_code == 1 and result.stdout == ""
    return
  }

  @publish(hour, result)
}

pub fn Model.seal(edit self, only: Int?) {
  command = if only is some(hour) { "seal --for {agency.in_full(name(hour))}" } else { "seal" }
  @publish(only, agency.run(command))
}

fn name(hour: Int) -> Text { hour.zero_pad(2) }

fn Model.accept(edit self, hour: Int, run: Int, piece: Str) -> Bool {
  for edit forecast in @forecasts {
    if forecast.hour != hour or forecast.run != run { continue }
    if not forecast.policy.pieces.any(listed => listed.name == piece) { return false }
    forecast.arrived.push(piece)
    return true
  }

  if not @policy.run_hours.has(run % 24) or run * 60 > @minute { return false }
  if not @policy.pieces.any(listed => listed.name == piece) { return false }
  @forecasts.push(Forecast { hour, run, policy: @policy, arrived: [piece] })
  true
}

fn Model.lender(self, borrower: Forecast) -> Forecast? {
  var run = borrower.run - 1
  while not borrower.policy.run_hours.has(run.floor_mod(24)) { run -= 1 }
  @forecasts.first_where(other => other.hour == borrower.hour and other.run == run)
}

// Returns the labels of what could be published now, or none if the forecast has to wait.
fn Model.labels(self, forecast: Forecast) -> Text? {
  is_early = @minute < forecast.run * 60 + forecast.policy.deadline_minutes
  var labels = List<Text>()
  for piece in forecast.policy.pieces {
    if forecast.arrived.has(piece.name) {
      labels.push("{piece.name}:{name(forecast.run)}")
    } else if is_early and forecast.revisions.is_empty() {
      return none
    } else if piece.rule.name.contains("borrow")
        and @lender(forecast) is some(lender)
        and lender.arrived.has(piece.name) {
      labels.push("{piece.name}:{name(lender.run)}")
    } else if piece.rule.name.contains("omit") {
      labels.push("{piece.name}:-")
    } else {
      return none
    }
  }

  labels.join(" ")
}

// Publishes what's due, and checks that the real command announced just the same revisions.
fn Model.publish(edit self, only: Int?, result: CommandResult) {
  expect result == CommandResult { stdout: result.stdout }
  var count = 0
  for at in 0..@forecasts.size {
    labels = @labels(@forecasts[at]) else continue
    edit forecast = @forecasts[at]
    if (only is not none and only != forecast.hour) or forecast.revisions.last() == labels {
      continue
    }

    forecast.revisions.push(labels)
    news = "published revision {forecast.revisions.size} ("
    expect result.stdout.contains(
      agency.says(name(forecast.run), [news], name(forecast.hour)).trim_end()
    )
    count += 1
  }

  expect result.stdout.count("published") == count
}

pub fn Model.check_public_folder(self) {
  for forecast in @forecasts {
    (run, hour, expected) = (name(forecast.run), name(forecast.hour), forecast.revisions)
    for at in 0..=expected.size {
      expect agency.revision(run, at + 1, hour) == expected.get(at)
    }
  }

  expect agency.revision_count() == @forecasts.sum(forecast => forecast.revisions.size)
  @check_links()
}

pub fn Model.check_links(self) {
  var newest = Map<Int, Text?>()
  for forecast in @forecasts.sorted_by(forecast => forecast.run) {
    edit link = newest.get_or_insert(forecast.hour, none)
    if not forecast.revisions.is_empty() {
      link = "{name(forecast.run)} r{forecast.revisions.size}"
    }
  }

  for hour, link in newest { expect agency.latest(name(hour)) == link }
}

// A forecast that has been published with a piece of its lender's.
pub data Loan { borrower: Forecast, lender: Forecast }

pub fn Model.loans(self) -> List<Loan> {
  @forecasts.filter_map(borrower => {
    lender = try @lender(borrower)
    if not borrower.revisions.any(labels => labels.contains(":{name(lender.run)}")) { return none }
    Loan { borrower, lender }
  })
}
