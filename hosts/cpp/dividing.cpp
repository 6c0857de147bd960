// Adds a train that divides, and reads when each portion leaves.
#include <iostream>

#include "reassigner.hpp"

static void show(reassigner::TrainId train, const reassigner_MovementOrNone &exit) {
  if (exit.is_some) {
    std::cout << "Train " << train << " leaves at " << exit.value.starts << ".\n";
  } else {
    std::cout << "Train " << train << " can't leave.\n";
  }
}

int main() {
  enum : reassigner::Track { in = 10, coast = 11, hills = 12 };
  reassigner::Desk desk({{{1, 320}}, {{in, 1, {}, 30}, {coast, 1, {}, 30}, {hills, 1, {}, 30}}, {}, 15});

  // Id, names, metres, riders, boarders, line out, departure.
  reassigner::Portion front{1, "しおかぜ1号", "Shiokaze 1", 180, 280, 90, coast, 500};
  reassigner::Portion rear{2, "いしづち1号", "Ishizuchi 1", 100, 120, 30, hills, 520};
  // Portions in leaving order, line in, arrival, platform, dwell.
  desk.add_dividing({{front, rear}, in, 400, 1, 60});

  reassigner::Advice advice = desk.advise(0);
  for (const auto &assignment : advice.assignments()) {
    show(assignment.train, assignment.exit);
    for (const auto &portion : reassigner::rear_portions(assignment)) show(portion.train, portion.exit);
  }
}
