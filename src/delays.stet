// The delays that have been announced for a service's trains.

import ./visit { TrainId }

// How late a train was said to be, in whole minutes. None means until further notice.
pub data Delay { train: TrainId, minutes: Int? }

// The field can only be changed here, so that nothing else can forget an announcement.
pub type Delays { pub readonly announced: List<Delay> = [] }

pub fn Delays.new() -> Delays { Delays {} }

// A train is taken to be on time until it's said not to be.
pub fn Delays.last_for(self, train: TrainId) -> Int? {
  delay = @announced.last_where(each => each.train == train) else return 0
  delay.minutes
}

pub fn Delays.record(edit self, trains: [TrainId], minutes: Int?) {
  claim @announced.size == (old @announced).size + trains.size
  claim every id: TrainId {
    @last_for(id) == if trains.has(id) { minutes } else { (old self).last_for(id) }
  }

  for train in trains { @announced.push(Delay { train, minutes }) }
}
