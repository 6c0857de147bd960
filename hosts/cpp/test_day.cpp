// Runs the junction through a day of random delays and blocks, with the whole timetable loaded at
// the start. It checks what really happened to the trains, and that the advice was worth taking.
#include <chrono>
#include <random>

#include "expect.hpp"
#include "simulator.hpp"

using namespace simulator;

namespace {

struct Outcome {
  int services = 0, changes = 0, second_changes = 0;
  // Seconds late at departure, and seconds walked, added up over every passenger.
  std::int64_t lost = 0;
  double mean_ms = 0, worst_ms = 0;
};

Outcome play(Time hours, unsigned seed, Policy policy) {
  const Time from = 5 * 3600, until = from + hours * 3600;
  Simulator sim(from, until, policy);
  Outcome outcome;
  std::map<Track, TrainId> standing;
  std::map<Track, std::int64_t> empty_at, blocked_until;
  std::map<TrainId, std::int64_t> gathered_at;
  std::map<TrainId, Track> told;
  for (const auto &[id, service] : sim.services) told[id] = service.platform;

  auto expect_open = [&](const Route &route, std::int64_t time) {
    EXPECT(blocked_until[route.line] <= time && blocked_until[route.platform] <= time);
    for (Track track : route.via) EXPECT(blocked_until[track] <= time);
  };
  sim.on_advice = [&](const Advice &advice) {
    for (const auto &announcement : advice.announcements()) {
      if (announcement.news.kind != reassigner_News_platform_change) continue;
      const auto &change = announcement.news.platform_change;
      TrainId id = announcement.train;
      outcome.changes++;
      outcome.second_changes += gathered_at.count(id);
      gathered_at[id] = std::max<std::int64_t>(gathered_at[id], sim.now) + change.walk_seconds;
      told[id] = change.to;
      for (const Train &train : sim.services.at(id).trains) outcome.lost += train.boarders * change.walk_seconds;
    }
  };
  sim.on_entry = [&](const Service &service, const Train &, const reassigner_Movement &entry) {
    const Route &route = sim.station.routes[entry.route];
    expect_open(route, entry.starts);
    TrainId id = service.trains[0].id;
    EXPECT(standing.emplace(route.platform, id).first->second == id && empty_at[route.platform] <= entry.starts);
    int metres = 0;
    for (const Train &train : service.trains) metres += train.metres;
    EXPECT(metres <= sim.station.platforms[route.platform - 1].metres);
  };
  sim.on_exit = [&](const Service &service, const reassigner_Movement &exit) {
    const Route &route = sim.station.routes[exit.route];
    expect_open(route, exit.starts);
    EXPECT(told[exit.train] == route.platform && exit.starts >= service.departure);
    EXPECT(!gathered_at.count(exit.train) || gathered_at[exit.train] <= exit.starts);
    standing.erase(route.platform);
    empty_at[route.platform] = exit.ends;
    outcome.services++;
    for (const Train &train : service.trains) outcome.lost += (train.riders + train.boarders) * (exit.starts - service.departure);
  };

  std::mt19937 random(seed);
  int ticks = 0;
  while (!sim.services.empty()) {
    EXPECT(sim.now < until + 3 * 3600);
    if (sim.now % 300 == 0 && sim.now < until) {
      TrainId next_due = (sim.now + 600 - from) / 1200 * 8 + 1;
      TrainId late = next_due + random() % 8;
      sim.delay(late, 60 + random() % 420);
      Track track = std::vector<Track>{1, 2, 3, 4, 5, 6, west_points, diamond}[random() % 8];
      Time seconds = 120 + random() % (track <= 6 ? 1500 : 300);
      if (random() % 4 == 0) {
        sim.desk.block(track, sim.now + seconds);
        blocked_until[track] = sim.now + seconds;
      }
    }

    auto began = std::chrono::steady_clock::now();
    sim.tick();
    double ms = std::chrono::duration<double, std::milli>(std::chrono::steady_clock::now() - began).count();
    outcome.mean_ms += (ms - outcome.mean_ms) / ++ticks;
    outcome.worst_ms = std::max(outcome.worst_ms, ms);
  }
  return outcome;
}

Outcome report(const char *name, Outcome outcome) {
  std::printf("%-13s %d services, %3d changes (%d of a train already moved), %5ld passenger-hours lost, "
              "%.1f ms a tick (worst %.0f)\n",
              name, outcome.services, outcome.changes, outcome.second_changes, long(outcome.lost / 3600),
              outcome.mean_ms, outcome.worst_ms);
  return outcome;
}

}  // namespace

// Takes the hours to play and a seed.
int main(int argc, char **argv) {
  EXPECT(argc == 3);
  Time hours = std::atoi(argv[1]);
  unsigned seed = std::atoi(argv[2]);
  Policy usual = reassigner_default_policy(), never_move = usual;
  never_move.change_seconds = UINT16_MAX;

  Outcome advised = report("as advised", play(hours, seed, usual));
  Outcome holding = report("only holding", play(hours, seed, never_move));
  EXPECT(advised.services == int(hours) * 21);
  EXPECT(advised.lost < holding.lost);
  EXPECT(advised.second_changes * 5 < advised.changes);
}
