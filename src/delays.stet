// What the desk knows of a service's delays, in two parts. `Delays` is what has been announced. It
// belongs to the service, and outlasts an amendment. `DelayClocks` time the news that hasn't been
// announced yet. Each departure has its own, and an amendment starts them again.

import ./policy { Policy }
import ./visit { Train, TrainId }

// Passengers aren't troubled with a smaller difference than this.
const notable_minutes = 2

// After this many settling times, a rough estimate is better than leaving passengers misinformed.
const stale_settling_times = 3

// How late a train was said to be, in whole minutes. None means until further notice.
pub data Delay { train: TrainId, minutes: Int? }

// The field can only be changed here, so that nothing else can forget an announcement.
pub type Delays { pub readonly announced: List<Delay> = [] }

pub fn Delays.new() -> Delays { Delays {} }

// A train is taken to be on time until it's said not to be.
pub fn Delays.last_for(self, train: TrainId) -> Int? {
  delay = @announced.last_where(each => each.train == train) else return 0
  delay.minutes
}

pub fn Delays.record(edit self, trains: [TrainId], minutes: Int?) {
  claim @announced.size == (old @announced).size + trains.size
  claim every id: TrainId {
    @last_for(id) == if trains.has(id) { minutes } else { (old self).last_for(id) }
  }

  for train in trains { @announced.push(Delay { train, minutes }) }
}

// Whether what was last said of a train is notably different from `minutes`.
pub fn Delays.misstate(self, train: Train, minutes: Int?) -> Bool {
  announced = @last_for(train.id)
  if minutes is some(late) and announced is some(said) {
    (late - said).abs() >= notable_minutes
  } else {
    minutes != announced
  }
}

// Whether any of the trains was last said to be notably later than `minutes`, or suspended. Trains
// that couple may have been told different things, if they were portions before an amendment.
pub fn Delays.overstate(self, trains: [Train], minutes: Int?) -> Bool {
  late = minutes else return false
  trains.any(train => if @last_for(train.id) is some(said) {
    said - late >= notable_minutes
  } else {
    true
  })
}

// How late the plan has had a departure since a certain time, in whole minutes. None means until
// further notice.
pub data Forecast { minutes: Int? = 0, since: Int = 0 }

// Every piece of advice since a certain time has differed from what was last said of a train.
pub data StaleNews { train: TrainId, since: Int }

pub data DelayClocks {
  forecast: Forecast = Forecast {},
  // Trains that couple may have been told different things, so each has its own count.
  stale_news: List<StaleNews> = [],
}

// Returns the clocks after a piece of advice that has the departure's trains `minutes` late.
pub fn DelayClocks.advanced(
  self,
  delays: Delays,
  trains: [Train],
  minutes: Int?,
  now: Int,
) -> DelayClocks {
  // Time in which the delay was too small to announce doesn't count toward its settling.
  is_settling = delays.misstate(trains[0], minutes)
    and delays.misstate(trains[0], @forecast.minutes)
    and @forecast.has_held(minutes, now)
  forecast = if is_settling { @forecast } else { Forecast { minutes, since: now } }

  stale_news = trains.filter_map(train => {
    if not delays.misstate(train, minutes) { return none }
    since = @stale_news.first_where(stale => stale.train == train.id)?.since else now
    StaleNews { train: train.id, since }
  })

  DelayClocks { forecast, stale_news }
}

// An overdue train's delay grows with the clock, and would never settle if that counted as a
// change.
fn Forecast.has_held(self, minutes: Int?, now: Int) -> Bool {
  if minutes is some(late) and @minutes is some(planned) {
    -notable_minutes < late - planned < notable_minutes + (now - @since) / 60
  } else {
    minutes == @minutes
  }
}

// Whether the plan has kept to its forecast for the settling time.
pub fn DelayClocks.have_settled(self, policy: Policy, now: Int) -> Bool {
  now >= @forecast.since + policy.settle_seconds
}

// Whether any train's passengers have been misinformed for too long to wait for that.
pub fn DelayClocks.are_stale(self, policy: Policy, now: Int) -> Bool {
  limit = stale_settling_times * Int(policy.settle_seconds)
  @stale_news.any(stale => now >= stale.since + limit)
}

// Notes that `minutes` has been announced.
pub fn DelayClocks.restart(edit self, minutes: Int?) {
  @forecast.minutes = minutes
  @stale_news = []
}
