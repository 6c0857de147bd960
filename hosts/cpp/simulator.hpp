// A small stand-in for the training simulator. It keeps the trains, and sets its signals just as
// the desk advises.
#pragma once

#include <algorithm>
#include <functional>
#include <map>

#include "reassigner.hpp"

namespace simulator {

using namespace reassigner;

enum : Track { main_in = 10, main_out, branch_in, branch_out, up_in, up_out, west_points = 20, diamond };

// Three islands: 1 and 2, 3 and 4, and the short 5 and 6. The main line runs from the west, the up
// line from the east, and the branch crosses the up line on the flat to reach 1 and 2.
inline Station junction() {
  Station station{{{1, 320}, {2, 320}, {3, 320}, {4, 250}, {5, 130}, {6, 130}}, {}, {}, 15};
  for (Track p = 1; p <= 6; p++) {
    auto add = [&](Track line, std::vector<Track> via) {
      station.routes.push_back({line, p, via, std::uint16_t(30 + 10 * via.size())});
    };
    if (p <= 3) add(main_in, p == 3 ? std::vector<Track>{west_points} : std::vector<Track>{});
    if (p <= 3) add(main_out, {});
    if (p >= 3 && p <= 5) add(up_in, {});
    if (p >= 3 && p <= 5) add(up_out, {west_points});
    add(branch_in, p <= 2 ? std::vector<Track>{west_points, diamond} : std::vector<Track>{diamond});
    if (p >= 4) add(branch_out, {});
    for (Track other = 1; other < p; other++) {
      int islands = (p - 1) / 2 - (other - 1) / 2;
      station.walks.push_back({other, p, std::uint16_t(islands ? 150 + 45 * islands : 25), islands > 0});
    }
  }
  return station;
}

// Seven services every 20 minutes, one of which is two trains that couple at platform 2.
inline std::vector<Service> timetable(Time from, Time until) {
  std::vector<Service> services;
  TrainId id = 0;
  auto train = [&](const char *japanese, const char *english, std::uint16_t metres, Track line, Time arrival,
                   std::uint16_t riders, std::uint16_t boarders) {
    std::string number = std::to_string(++id);
    return Train{id, japanese + number + "号", english + (" " + number), metres, line, arrival, riders, boarders};
  };
  for (Time t = from; t < until; t += 1200) {
    services.push_back({{train("普通", "Local", 160, main_in, t, 250, 120)}, 1, main_out, t + 180, 45});
    services.push_back({{train("普通", "Local", 160, up_in, t + 60, 300, 200)}, 4, up_out, t + 240, 45});
    services.push_back({{train("しおかぜ", "Shiokaze", 180, main_in, t + 240, 280, 90),
                         train("いしづち", "Ishizuchi", 100, branch_in, t + 360, 120, 30)},
                        2, main_out, t + 600, 150});
    services.push_back({{train("快速", "Rapid", 240, up_in, t + 480, 600, 400)}, 3, up_out, t + 630, 60});
    services.push_back({{train("ワンマン", "Shuttle", 40, branch_in, t + 600, 40, 25)}, 5, branch_out, t + 960, 180});
    services.push_back({{train("快速", "Rapid", 240, main_in, t + 720, 550, 350)}, 1, main_out, t + 870, 60});
    services.push_back({{train("普通", "Local", 120, up_in, t + 840, 150, 60)}, 4, up_out, t + 1020, 45});
  }
  return services;
}

class Simulator {
 public:
  static constexpr Time tick_seconds = 5;

  Station station = junction();
  Desk desk;
  Time now;
  // Every service that hasn't left, under the id of its first train.
  std::map<TrainId, Service> services;

  std::function<void(const Advice &)> on_advice = [](auto &) {};
  std::function<void(const Service &, const Train &, const reassigner_Movement &)> on_entry = [](auto &, auto &, auto &) {};
  std::function<void(const Service &, const reassigner_Movement &)> on_exit = [](auto &, auto &) {};

  Simulator(Time from, Time until, Policy policy = reassigner_default_policy()) : desk(station, policy), now(from - 600) {
    for (const Service &service : timetable(from, until)) {
      desk.add(service);
      services[service.trains[0].id] = service;
    }
  }

  // Holds up a train that's yet to arrive, and with it any on its line that would catch it up.
  void delay(TrainId id, Time seconds) {
    std::vector<Train *> trains;
    for (auto &[_, service] : services) {
      for (Train &train : service.trains) trains.push_back(&train);
    }
    std::stable_sort(trains.begin(), trains.end(), [](Train *a, Train *b) { return a->arrival < b->arrival; });
    auto late = std::find_if(trains.begin(), trains.end(), [&](Train *train) { return train->id == id; });
    if (late == trains.end() || (*late)->arrival <= now) return;

    Track line = (*late)->from_line;
    Time earliest = (*late)->arrival + seconds;
    for (; late != trains.end(); ++late) {
      if ((*late)->from_line != line) continue;
      if ((*late)->arrival >= earliest) break;
      (*late)->arrival = earliest;
      desk.revise_arrival((*late)->id, earliest);
      earliest += 90;
    }
  }

  void tick() {
    Advice advice = desk.advise(now);
    on_advice(advice);
    now += tick_seconds;

    // Every route takes longer than a tick, so the movements of one tick don't depend on each other.
    for (const auto &assignment : advice.assignments()) {
      const Service &service = services.at(assignment.train);
      if (assignment.entries.size > 0 && assignment.entries.data[0].starts < now) {
        const auto &entry = assignment.entries.data[0];
        desk.report_entry(entry.train, assignment.platform.value, Time(entry.starts));
        for (const Train &train : service.trains) {
          if (train.id == entry.train) on_entry(service, train, entry);
        }
      } else if (assignment.exit.is_some && assignment.exit.value.starts < now) {
        desk.report_departure(assignment.train, Time(assignment.exit.value.starts));
        on_exit(service, assignment.exit.value);
        services.erase(assignment.train);
      }
    }
  }
};

}  // namespace simulator
