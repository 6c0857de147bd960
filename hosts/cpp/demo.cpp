// Plays 40 minutes of a bad morning, and prints what the staff would see.
#include <cstdio>

#include "simulator.hpp"

using namespace simulator;

static void say(std::int64_t time, const std::string &text) {
  std::printf("%02d:%02d:%02d  %s\n", int(time / 3600), int(time / 60 % 60), int(time % 60), text.c_str());
}

static std::string minutes(std::int64_t seconds) { return std::to_string((seconds + 30) / 60) + " min"; }

int main() {
  const Time eight = 8 * 3600;
  Simulator sim(eight, eight + 2400);
  for (AttendantId id = 1; id <= 3; id++) sim.desk.place_attendant(id, Track(2 * id - 1));
  auto platform_of = [&](const reassigner_Movement &movement) {
    return std::to_string(sim.station.routes[movement.route].platform);
  };

  sim.on_advice = [&](const Advice &advice) {
    for (const auto &announcement : advice.announcements()) {
      say(sim.now, "ANNOUNCE  " + std::string(view(announcement.japanese)));
      std::printf("%20s%s\n", "", std::string(view(announcement.english)).c_str());
    }
    for (const auto &move : advice.staff_moves()) {
      const char *duty = move.job.duty == reassigner_Duty_couple  ? "couple "
                         : move.job.duty == reassigner_Duty_guide ? "guide the crowd for "
                                                                  : "help people board ";
      say(sim.now, "STAFF     Attendant " + std::to_string(move.attendant) + " to platform " +
                       std::to_string(move.job.platform) + ", to " + duty +
                       sim.services.at(move.job.train).trains[0].english_name);
    }
  };
  sim.on_entry = [&](const Service &, const Train &train, const reassigner_Movement &entry) {
    auto held = entry.starts - train.arrival;
    say(entry.starts, "in        " + train.english_name + " to platform " + platform_of(entry) +
                          (held >= 30 ? ", after " + minutes(held) + " outside" : ""));
  };
  sim.on_exit = [&](const Service &service, const reassigner_Movement &exit) {
    auto late = exit.starts - service.departure;
    say(exit.starts, "out       " + service.trains[0].english_name + " from platform " + platform_of(exit) +
                         (late >= 30 ? ", " + minutes(late) + " late" : ""));
  };

  while (!sim.services.empty()) {
    if (sim.now == eight - 120) {
      say(sim.now, "REPORT    Ishizuchi 4 is 9 minutes late");
      sim.delay(4, 540);
    } else if (sim.now == eight + 300) {
      say(sim.now, "REPORT    Platform 1 is blocked until 08:14");
      sim.desk.block(1, eight + 840);
    } else if (sim.now == eight + 1080) {
      say(sim.now, "REPORT    Platform 4 is blocked until 08:40");
      sim.desk.block(4, eight + 2400);
    }
    sim.tick();
  }
}
