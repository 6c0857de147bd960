// Times advice at a station as large as any in Japan: 20 platforms, 16 lines and 3,000 services in
// a day, with every train late and more and more of the platforms blocked.
#include <chrono>
#include <random>
#include <string>

#include "expect.hpp"
#include "reassigner.hpp"

using namespace reassigner;
using std::to_string;

namespace {

const Track platform_count = 20, first_line_in = 100, first_line_out = 110, first_crossing = 120;

// Every line reaches every platform, across the points of each group of platforms in between.
Station terminus() {
  Station station{{}, {}, {}, 10};
  for (Track p = 0; p < platform_count; p++) {
    station.platforms.push_back({p, 300});
    for (Track line = 0; line < 8; line++) {
      std::vector<Track> in, out;
      for (int at = std::min<int>(line, p * 2 / 5); at <= std::max<int>(line, p * 2 / 5); at++) {
        in.push_back(first_crossing + at);
        out.push_back(first_crossing + 8 + at);
      }
      station.routes.push_back({Track(first_line_in + line), p, in, 30});
      station.routes.push_back({Track(first_line_out + line), p, out, 30});
    }
    for (Track other = 0; other < p; other++) {
      bool is_far = p / 2 != other / 2;
      station.walks.push_back({other, p, std::uint16_t(is_far ? 150 + 10 * (p - other) : 20), is_far});
    }
  }
  return station;
}

void add_services(Desk &desk, TrainId count) {
  std::mt19937 random(1);
  for (TrainId id = 0; id < count; id++) {
    Track platform = id * 7 % platform_count, line = platform * 2 / 5;
    Time due = id * 22, late = random() % 600;
    Train train{id, "列車", "Train", 200, Track(first_line_in + line), due + late, 500, 300};
    desk.add({{train}, platform, Track(first_line_out + line), due + 150, 60});
  }
}

// Prints how long some work takes, and returns whatever it does.
template <class Work>
auto timed(const std::string &label, Work work) {
  struct Stopwatch {
    const std::string &label;
    std::chrono::steady_clock::time_point began = std::chrono::steady_clock::now();
    ~Stopwatch() {
      std::chrono::duration<double> taken = std::chrono::steady_clock::now() - began;
      std::printf("%s: %.2f s\n", label.c_str(), taken.count());
    }
  } stopwatch{label};
  return work();
}

void time_advice(Track blocked, Time now) {
  Desk desk(terminus());
  add_services(desk, 3000);
  for (Track p = 0; p < blocked; p++) desk.block(p * 3 % platform_count);

  std::string label =
      to_string(blocked) + " platforms blocked, " + to_string(now / 60) + " minutes of trains waiting";
  Advice advice = timed(label, [&] { return desk.advise(now); });
  EXPECT(advice.assignments().size == 3000);
  for (const auto &assignment : advice.assignments()) EXPECT(assignment.exit.is_some);
}

// Six of the eight ways out are blocked, so trains queue to leave or are stranded.
void time_blocked_ways_out(std::optional<Time> until) {
  Desk desk(terminus());
  add_services(desk, 3000);
  for (Track line = 0; line < 6; line++) desk.block(first_line_out + line, until);

  std::string label = until ? "6 ways out blocked for a time" : "6 ways out blocked until further notice";
  Advice advice = timed(label, [&] { return desk.advise(3600); });
  int leaving = 0;
  for (const auto &assignment : advice.assignments()) leaving += assignment.exit.is_some;
  EXPECT(leaving == (until ? 3000 : 750));
}

// Each service divides, and its portions leave by different lines.
void time_dividing(TrainId service_count, TrainId portion_count) {
  Desk desk(terminus());
  std::mt19937 random(1);
  for (TrainId number = 0; number < service_count; number++) {
    Track platform = number * 7 % platform_count, line = platform * 2 / 5;
    Time due = number * 22, late = random() % 600;
    DividingService service{{}, Track(first_line_in + line), due + late, platform, 60};
    for (TrainId at = 0; at < portion_count; at++) {
      service.portions.push_back({number * portion_count + at, "列車", "Train", std::uint16_t(300 / portion_count),
                                  200, 100, Track(first_line_out + (line + at) % 8), due + 150 + at * 60});
    }
    desk.add_dividing(service);
  }

  desk.advise(0);
  std::string label = to_string(service_count) + " services of " + to_string(portion_count) + " portions";
  Advice advice = timed(label, [&] { return desk.advise(3600); });
  EXPECT(advice.assignments().size == service_count);
  for (const auto &assignment : advice.assignments()) {
    EXPECT(rear_portions(assignment).size == portion_count - 1);
    reassigner_Movement ahead = assignment.exit.value;
    for (const auto &portion : rear_portions(assignment)) {
      EXPECT(portion.exit.is_some && ahead.ends + 10 <= portion.exit.value.starts);
      ahead = portion.exit.value;
    }
  }
}

void time_cancellations() {
  Desk desk(terminus());
  add_services(desk, 3000);
  Advice advice = timed("all cancelled, and half added again", [&] {
    for (TrainId id = 0; id < 3000; id++) desk.cancel(id);
    add_services(desk, 1500);
    return desk.advise(66000);
  });
  TrainId next = 1500;
  for (const auto &said : advice.announcements()) {
    EXPECT(said.news.kind == reassigner_News_cancelled && said.train == next++);
  }
  EXPECT(next == 3000 && advice.assignments().size == 1500);
}

// Every lift fails, while as many crowds as can be are on their way to another platform.
void time_revised_walks() {
  Desk desk(terminus(), {60, 180, 1800, 0, UINT16_MAX});
  add_services(desk, 3000);
  for (Track p = 0; p < platform_count; p += 2) desk.block(p);
  for (AttendantId id = 0; id < 100; id++) desk.place_attendant(id, id % platform_count);
  Advice before = desk.advise(0);

  timed("every walk revised, with over 1,000 crowds on their way", [&] {
    for (const Walk &walk : terminus().walks) desk.revise_walk(walk.from, walk.to, UINT16_MAX);
  });

  Advice after = desk.advise(10);
  int moved = 0;
  for (const auto &said : before.announcements()) {
    if (said.news.kind != reassigner_News_platform_change) continue;
    moved++;
    EXPECT(after.assignments().data[said.train].exit.value.starts >= UINT16_MAX);
  }
  EXPECT(moved >= 1000);
}

}  // namespace

int main() {
  time_advice(0, 0);
  time_advice(10, 0);
  time_advice(15, 3600);
  time_blocked_ways_out(5400);
  time_blocked_ways_out(std::nullopt);
  time_dividing(3000, 3);
  time_dividing(300, 15);
  time_cancellations();
  time_revised_walks();
}
