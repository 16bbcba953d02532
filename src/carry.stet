// Carries readings over to the hunt that begins when a mark moves. That may start at another pad,
// so it has to work out which side of the break the meter's other lead was on.
part of hunt

// What the meter showed between a place and the pad that its lead was on. Unlike a reading, this
// doesn't depend on the marks.
pub data Measurement { place: Int, against: Int, has_continuity: Bool }

// A measurement, and the stops of its two ends on a route. `face` is the probe's.
data Placed { taken: Measurement, probe: Stop, face: Face, lead: Stop }

// Whether a meter could show this, with the break at `site`. It finds continuity just when both
// ends are on one side.
spec fn Placed.is_true_of(self, site: Site) -> Bool {
  is_live = (@probe.could_read(@face, true, site), @lead.could_read(:same, true, site))
  is_dead = (@probe.could_read(@face, false, site), @lead.could_read(:same, false, site))
  if @taken.has_continuity {
    is_live.0 and is_live.1 or is_dead.0 and is_dead.1
  } else {
    is_live.0 and is_dead.1 or is_dead.0 and is_live.1
  }
}

// Readings that all fit one break, and explain each measurement.
type Account = List<Reading>

// What was measured for each reading, oldest first.
pub fn Hunt.measurements(self) -> List<Measurement> {
  claim result.size == @readings.size
  claim every at, taken in result { taken.place == @readings[at].stop.place }

  @readings.map(each => each.carried else Measurement {
    place: each.stop.place,
    against: @from,
    has_continuity: each.has_continuity,
  })
}

fn Hunt.placed(self, loaded: Circuit, measured: [Measurement]) -> List<Placed> {
  claim result.size == measured.size
  claim every at, each in result {
    each.taken == measured[at]
      and each.probe.place == each.taken.place
      and each.lead.place == each.taken.against
  }

  // A place on a branch takes a search, and most measurements share their lead.
  var stops = Map<Int, Stop>()
  for place in measured.flat_map(taken => [taken.place, taken.against]) {
    invariant every found, stop in stops { stop.place == found }

    if stops.has(place) { continue }
    stops[place] = @stop_of(loaded, place) else panic("it's on the same connection")
  }

  measured.map(taken => {
    probe = stops[taken.place]
    Placed { taken, probe, face: probe.probed_face(loaded), lead: stops[taken.against] }
  })
}

// Adds a measurement to an account, supposing that its lead was on the start's side of the break,
// or that it wasn't. Returns none if that doesn't fit.
fn Placed.added_to(self, account: Account, is_lead_live: Bool) -> Account? {
  // What's true always fits.
  claim every site: Site {
    if are_true_of(account, site)
        and @lead.could_read(:same, is_lead_live, site)
        and @probe.could_read(@face, @taken.has_continuity == is_lead_live, site) {
      result is some(longer) and are_true_of(longer, site)
    }
  }

  lead = Reading.of_lead(@lead, is_lead_live)
  has_continuity = @taken.has_continuity == is_lead_live
  probe = Reading { stop: @probe, face: @face, has_continuity, carried: @taken }
  longer = account + [lead, probe]
  if longer.any(each => each.contradicts(lead) or each.contradicts(probe)) { none } else { longer }
}

// Whether the account's only new carried readings are of these measurements.
spec fn adds_only(account: [Reading], known: [Reading], measured: [Placed]) -> Bool {
  every reading in account {
    reading.carried is none
      or known.has(reading)
      or any each in measured { reading.carried == each.taken }
  }
}

// Each way in which one break on the route could explain the measurements.
fn Hunt.accounts_of(self, measured: [Placed]) -> List<Account> {
  // Wherever the break is, true measurements have an account that's true of it.
  claim every site: Site {
    if are_true_of(@evidence(), site) and every each in measured { each.is_true_of(site) } {
      any account in result { are_true_of(account, site) }
    }
  }

  claim every account in result { adds_only(account, @evidence(), measured) }

  var accounts: List<Account> = [@evidence()]
  for done, each in measured {
    invariant every site: Site {
      if are_true_of(@evidence(), site)
          and every past in measured[..done] { past.is_true_of(site) } {
        any account in accounts { are_true_of(account, site) }
      }
    }

    invariant every account in accounts { adds_only(account, @evidence(), measured) }

    accounts = accounts.flat_map(
      account => [true, false].filter_map(is_lead_live => each.added_to(account, is_lead_live))
    )
  }

  accounts
}

// Whether the account leaves any track or via for the break to be in. Readings can fit without
// that, since places at one spot have an order too.
fn Hunt.leaves_room(self, loaded: Circuit, account: Account) -> Bool {
  supposed = Hunt { ..self, readings: account }
  supposed.suspect_legs().any(leg => leg.line.length() > 0)
    or not supposed.suspect_vias(loaded).is_empty()
}

fn Reading.is_turned(self) -> Bool {
  @carried is some(taken) and taken.has_continuity != @has_continuity
}

// The accounts that leave room for a break, or if none does, any that takes each reading as given.
fn Hunt.plausible(self, loaded: Circuit, accounts: [Account]) -> List<Account> {
  claim every account in result { accounts.has(account) }
  claim every account in accounts {
    if @leaves_room(loaded, account) { result.has(account) }
  }

  roomy = accounts.filter(account => @leaves_room(loaded, account))
  if not roomy.is_empty() { return roomy }
  accounts.filter(account => not account.any(each => each.is_turned()))
}

// The carried readings that all of the accounts have. If nothing fits, there are none.
fn common_to(accounts: [Account]) -> List<Reading> {
  claim every reading in result {
    reading.carried is not none
      and accounts.size > 0
      and every account in accounts { account.has(reading) }
  }

  first = accounts.first() else return []
  first.filter(each => each.carried is not none and accounts.all(account => account.has(each)))
}

// Goes on from measurements on the hunt's connection. Each is kept if it reads the same wherever
// they leave the break, and is news.
pub fn Hunt.carry_over(edit self, loaded: Circuit, measured: [Measurement]) {
  require @readings.is_empty()
  claim identical(self, Hunt { ..old self, readings: @readings })

  // No reading is made up.
  claim every reading in @readings { reading.carried is some(taken) and measured.has(taken) }

  // True measurements give true readings, wherever there's room for the break to be.
  claim every site: Site {
    placed = (old self).placed(loaded, measured)
    has_room = every account in (old self).accounts_of(placed) {
      if are_true_of(account, site) { (old self).leaves_room(loaded, account) }
    }

    if has_room
        and are_true_of((old self).evidence(), site)
        and every each in placed { each.is_true_of(site) } {
      are_true_of(@readings, site)
    }
  }

  agreed = common_to(@plausible(loaded, @accounts_of(@placed(loaded, measured))))
  for reading in agreed {
    invariant every kept in @readings { agreed.has(kept) }

    _ = @offer(reading)
  }
}

// Keeps just the readings that a move to the present marks would.
fn Hunt.judge_again(edit self, loaded: Circuit) {
  measured = @measurements()
  @readings.clear()
  @carry_over(loaded, measured)
}
