// The stations and services that the tests share. This is the junction:
//
//   main_in ---+---------- 1 (250 m) ---+--- main_out
//              +-- 20 -+-- 2 (250 m) ---+
//                      |                |       1 and 2 share an island.
//   branch_in -+-- 20 -+                |
//              +---------- 3 (130 m) ---+       3 is over the bridge.
//
// The main line reaches 3 by crossing 20 too, and the branch can't reach 1.

import ./station { Platform, Route, Station, Track, Walk }
import ./visit { DividingService, Portion, Service, Time, Train, TrainId }

pub const main_in: Track = 10
pub const branch_in: Track = 11
pub const main_out: Track = 12
pub const crossing: Track = 20

pub fn junction() -> Station {
  Station {
    platforms: [
      Platform { number: 1, metres: 250 },
      Platform { number: 2, metres: 250 },
      Platform { number: 3, metres: 130 },
    ],
    routes: [
      Route { line: main_in, platform: 1, via: [], seconds: 30 },
      Route { line: main_in, platform: 2, via: [crossing], seconds: 30 },
      Route { line: main_in, platform: 3, via: [crossing], seconds: 30 },
      Route { line: branch_in, platform: 2, via: [crossing], seconds: 30 },
      Route { line: branch_in, platform: 3, via: [], seconds: 30 },
      Route { line: main_out, platform: 1, via: [], seconds: 20 },
      Route { line: main_out, platform: 2, via: [], seconds: 20 },
      Route { line: main_out, platform: 3, via: [], seconds: 20 },
    ],
    walks: [
      Walk { from: 1, to: 2, step_free_seconds: 20, crosses_bridge: false },
      Walk { from: 1, to: 3, step_free_seconds: 240, crosses_bridge: true },
      Walk { from: 3, to: 2, step_free_seconds: 240, crosses_bridge: true },
    ],
    margin_seconds: 10,
  }
}

// The platforms are listed in this order, and are four minutes apart over the bridge. Lines 10 to
// 14 reach them all, with no crossings.
pub fn plain_station(platforms: [Track]) -> Station {
  var station = Station { platforms: [], routes: [], walks: [], margin_seconds: 15 }
  for at, platform in platforms {
    station.platforms.push(Platform { number: platform, metres: 250 })
    for line in 10..=14 {
      station.routes.push(Route { line: Track(line), platform, via: [], seconds: 30 })
    }

    for from in platforms[..at] {
      station.walks.push(Walk { from, to: platform, step_free_seconds: 240, crosses_bridge: true })
    }
  }

  station
}

// A plain station whose platforms 1 and 2 have these lengths.
pub fn station_of_lengths(first: u16, second: u16) -> Station {
  platforms = [Platform { number: 1, metres: first }, Platform { number: 2, metres: second }]
  Station { ..plain_station([1, 2]), platforms }
}

pub fn without_route(take station: Station, line: Track, platform: Track) -> Station {
  station.routes.retain(route => route.line != line or route.platform != platform)
  station
}

pub fn train(id: TrainId, from_line: Track, arrival: Time, metres: u16 = 100) -> Train {
  Train {
    id,
    japanese_name: "{id}号",
    english_name: "Train {id}",
    metres,
    from_line,
    arrival,
    riders: 100,
    boarders: 100,
  }
}

pub fn service(take trains: List<Train>, platform: Track, departure: Time) -> Service {
  Service { trains, platform, to_line: main_out, departure, dwell_seconds: 60 }
}

// A service of one train. The times are its line in, its arrival, its line out and its departure.
pub fn single(
  id: TrainId,
  times: (Track, Time, Track, Time),
  riders: u16 = 100,
  boarders: u16 = 100,
  platform: Track = 1,
) -> Service {
  (from_line, arrival, to_line, departure) = times
  crowded = Train { ..train(id, from_line, arrival), riders, boarders }
  Service { ..service([crowded], platform, departure), to_line }
}

pub fn portion(id: TrainId, to_line: Track, departure: Time, metres: u16 = 100) -> Portion {
  Portion {
    id,
    japanese_name: "{id}号",
    english_name: "Train {id}",
    metres,
    riders: 100,
    boarders: 100,
    to_line,
    departure,
  }
}

pub fn dividing(take portions: List<Portion>, arrival: Time = 400) -> DividingService {
  DividingService { portions, from_line: main_in, arrival, platform: 1, dwell_seconds: 60 }
}
