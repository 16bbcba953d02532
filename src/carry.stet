// Carries readings over to the hunt that begins when a mark moves. That may start at another pad,
// so it has to work out which side of the break the meter's other lead was on.
part of hunt

// What the meter showed between two pads. Unlike a reading, this doesn't depend on the marks.
pub data Measurement { pad: Int, against: Int, has_continuity: Bool }

// A measurement, and the places of its two pads on a route.
data Placed { taken: Measurement, probe: Stop, lead: Stop }

// Readings that all fit one break, and explain each measurement.
type Account = List<Reading>

// What was measured for each reading, oldest first.
pub fn Hunt.measurements(self) -> List<Measurement> {
  @readings.map(each => each.carried
    else Measurement { pad: each.stop.pad, against: @from, has_continuity: each.has_continuity })
}

fn Hunt.placed(self, loaded: Circuit, measured: [Measurement]) -> List<Placed> {
  // A place on a branch takes a search, and most measurements share their lead.
  var places = Map<Int, Stop>()
  for taken in measured {
    for pad in [taken.pad, taken.against] {
      if places.has(pad) { continue }
      places[pad] = @place_of(loaded, pad) else panic("it's on the same connection")
    }
  }

  measured.map(taken => Placed { taken, probe: places[taken.pad], lead: places[taken.against] })
}

// Adds a measurement to an account, supposing that its lead was on the start's side of the break,
// or that it wasn't. Returns none if that doesn't fit.
fn Placed.added_to(self, account: Account, is_lead_live: Bool) -> Account? {
  lead = Reading { stop: @lead, has_continuity: is_lead_live }
  has_continuity = @taken.has_continuity == is_lead_live
  probe = Reading { stop: @probe, has_continuity, carried: @taken }
  longer = account + [lead, probe]
  if longer.any(each => each.contradicts(lead) or each.contradicts(probe)) { none } else { longer }
}

// Each way in which one break on the route could explain the measurements.
fn Hunt.accounts_of(self, measured: [Placed]) -> List<Account> {
  var accounts: List<Account> = [@evidence()]
  for each in measured {
    accounts = accounts.flat_map(
      account => [true, false].filter_map(is_lead_live => each.added_to(account, is_lead_live))
    )
  }

  accounts
}

// Whether the account leaves any track or via for the break to be in. Readings can fit without
// that, since places at one spot have an order too.
fn Hunt.leaves_room(self, loaded: Circuit, account: Account) -> Bool {
  supposed = Hunt { ..self, readings: account }
  supposed.suspect_legs().any(leg => leg.line.length() > 0)
    or not supposed.suspect_vias(loaded).is_empty()
}

fn Reading.is_turned(self) -> Bool {
  @carried is some(taken) and taken.has_continuity != @has_continuity
}

// The accounts that leave room for a break, or if none does, any that takes each reading as given.
fn Hunt.plausible(self, loaded: Circuit, accounts: [Account]) -> List<Account> {
  roomy = accounts.filter(account => @leaves_room(loaded, account))
  if not roomy.is_empty() { return roomy }
  accounts.filter(account => not account.any(each => each.is_turned()))
}

// Goes on from measurements on the hunt's connection. Each is kept if it reads the same wherever
// they leave the break, and is news.
pub fn Hunt.carry_over(edit self, loaded: Circuit, measured: [Measurement]) {
  accounts = @plausible(loaded, @accounts_of(@placed(loaded, measured)))
  first = accounts.first() else return
  for reading in first {
    if reading.carried is not none and accounts.all(account => account.has(reading)) {
      _ = @offer(reading)
    }
  }
}
