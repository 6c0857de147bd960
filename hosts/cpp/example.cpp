// The shortest useful caller: one train, whose platform is blocked.
#include <iostream>

#include "reassigner.hpp"

int main() {
  enum : reassigner::Track { in = 10, out = 11 };
  reassigner::Desk desk({
      {{1, 250}, {2, 250}},  // Platforms: number, metres.
      // Routes: line, platform, the crossings on the way, seconds.
      {{in, 1, {}, 30}, {in, 2, {}, 40}, {out, 1, {}, 20}, {out, 2, {}, 20}},
      {{1, 2, 240, true}},  // Walks: from, to, step-free seconds, whether it's over the bridge.
      15,                   // The margin between movements.
  });

  // Id, names, metres, line, arrival, riders, boarders.
  reassigner::Train train{7, "しなの7号", "Shinano 7", 130, in, 180, 200, 80};
  desk.add({{train}, 1, out, 300, 60});  // Trains, platform, line out, departure, dwell.
  desk.block(1);

  for (reassigner::Time now = 0; now <= 120; now += 10) {
    reassigner::Advice advice = desk.advise(now);
    for (const auto &announcement : advice.announcements()) {
      std::cout << now << ": " << reassigner::view(announcement.english) << "\n";
      std::cout << "It leaves at " << advice.assignments().data[0].exit.value.starts << ".\n";
    }
  }
}
