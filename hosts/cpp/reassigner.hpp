// The library for C++17: it frees what the C interface returns, and throws for a refusal.
// reassigner.h, which the build writes, documents each type and call.
#pragma once

#include <cstdint>
#include <optional>
#include <stdexcept>
#include <string>
#include <string_view>
#include <vector>

// Otherwise the C types are hidden, and g++ warns of every class that holds one.
#ifndef STET_HIDES_NOTHING
#define STET_HIDES_NOTHING
#endif
#include "reassigner.h"

namespace reassigner {

using Track = std::uint16_t;
using Time = std::uint32_t;
using TrainId = std::uint32_t;
using AttendantId = std::uint32_t;

using Platform = reassigner_Platform;
using Walk = reassigner_Walk;
using Policy = reassigner_Policy;

struct Route {
  Track line;
  Track platform;
  std::vector<Track> via;
  std::uint16_t seconds;
};

struct Station {
  std::vector<Platform> platforms;
  std::vector<Route> routes;
  std::vector<Walk> walks;
  std::uint16_t margin_seconds;
};

struct Train {
  TrainId id;
  // The names have to be UTF-8, or the service is refused.
  std::string japanese_name;
  std::string english_name;
  std::uint16_t metres;
  Track from_line;
  Time arrival;
  std::uint16_t riders;
  std::uint16_t boarders;
};

struct Service {
  std::vector<Train> trains;
  Track platform;
  Track to_line;
  Time departure;
  std::uint16_t dwell_seconds;
};

struct Portion {
  TrainId id;
  // The names have to be UTF-8, or the service is refused.
  std::string japanese_name;
  std::string english_name;
  std::uint16_t metres;
  std::uint16_t riders;
  std::uint16_t boarders;
  Track to_line;
  Time departure;
};

struct DividingService {
  // In the order that they have to leave.
  std::vector<Portion> portions;
  Track from_line;
  Time arrival;
  Track platform;
  std::uint16_t dwell_seconds;
};

struct BadStation : std::invalid_argument {
  reassigner_BadStation fault;
  explicit BadStation(reassigner_BadStation fault)
      : std::invalid_argument("reassigner_BadStation " + std::to_string(fault.kind)), fault(fault) {}
};

// The call changed nothing.
struct Refused : std::runtime_error {
  reassigner_Refusal reason;
  explicit Refused(reassigner_Refusal reason)
      : std::runtime_error("reassigner_Refusal " + std::to_string(reason)), reason(reason) {}
};

// One of the library's lists, for a range-based for.
template <class Item>
struct Items {
  const Item *data;
  std::size_t size;
  const Item *begin() const { return data; }
  const Item *end() const { return data + size; }
};

template <class Item, class List>
Items<Item> items_of(const List &list) { return {list.data, list.size}; }

inline std::string_view view(const reassigner_Text &text) { return {text.data, text.size}; }

// The portions that leave after the assignment's own train. There are none unless it divides.
inline auto rear_portions(const reassigner_Assignment &assignment) {
  return items_of<reassigner_RearPortion>(assignment.rear_portions);
}

// Owns one answer. Whatever is read from it is good for as long as it lives.
class Advice {
 public:
  explicit Advice(reassigner_Advice raw) : raw_(raw) {}
  Advice(const Advice &) = delete;
  Advice &operator=(const Advice &) = delete;
  ~Advice() { reassigner_drop_Advice(&raw_); }

  auto assignments() const & { return items_of<reassigner_Assignment>(raw_.assignments); }
  auto announcements() const & { return items_of<reassigner_Announcement>(raw_.announcements); }
  auto staff_moves() const & { return items_of<reassigner_StaffMove>(raw_.staff_moves); }
  auto unstaffed() const & { return items_of<reassigner_Job>(raw_.unstaffed); }

  // A loop over desk.advise(now).assignments() would read freed memory.
  void assignments() const && = delete;
  void announcements() const && = delete;
  void staff_moves() const && = delete;
  void unstaffed() const && = delete;

 private:
  reassigner_Advice raw_;
};

// Use a desk from one thread at a time.
class Desk {
 public:
  explicit Desk(const Station &station, const Policy &policy = reassigner_default_policy()) {
    std::vector<reassigner_Route> routes;
    for (const Route &route : station.routes) {
      routes.push_back({route.line, route.platform, lend<reassigner_U16List>(route.via), route.seconds});
    }
    reassigner_Station raw{lend<reassigner_PlatformList>(station.platforms), lend<reassigner_RouteList>(routes),
                           lend<reassigner_WalkList>(station.walks), station.margin_seconds};
    auto made = reassigner_Desk_new(&raw, &policy);
    if (made.kind == reassigner_DeskOrBadStation_failed) throw BadStation(made.failed);
    raw_ = made.ok;
  }

  Desk(const Desk &) = delete;
  Desk &operator=(const Desk &) = delete;
  ~Desk() { reassigner_drop_Desk(&raw_); }

  void add(const Service &service) {
    std::vector<reassigner_Train> trains;
    for (const Train &train : service.trains) {
      trains.push_back({train.id, lend(train.japanese_name), lend(train.english_name), train.metres,
                        train.from_line, train.arrival, train.riders, train.boarders});
    }
    reassigner_Service raw{lend<reassigner_TrainList>(trains), service.platform, service.to_line,
                           service.departure, service.dwell_seconds};
    check(reassigner_Desk_add(&raw_, &raw));
  }

  void add_dividing(const DividingService &service) {
    std::vector<reassigner_Portion> portions;
    for (const Portion &portion : service.portions) {
      portions.push_back({portion.id, lend(portion.japanese_name), lend(portion.english_name), portion.metres,
                          portion.riders, portion.boarders, portion.to_line, portion.departure});
    }
    reassigner_DividingService raw{lend<reassigner_PortionList>(portions), service.from_line, service.arrival,
                                   service.platform, service.dwell_seconds};
    check(reassigner_Desk_add_dividing(&raw_, &raw));
  }

  void revise_arrival(TrainId train, Time time) { check(reassigner_Desk_revise_arrival(&raw_, train, time)); }
  void revise_departure(TrainId train, Time time) { check(reassigner_Desk_revise_departure(&raw_, train, time)); }
  void report_entry(TrainId train, Track platform, Time time) {
    check(reassigner_Desk_report_entry(&raw_, train, platform, time));
  }
  void report_departure(TrainId train, Time time) { check(reassigner_Desk_report_departure(&raw_, train, time)); }
  void uncouple(TrainId train) { check(reassigner_Desk_uncouple(&raw_, train)); }
  void cancel(TrainId train) { check(reassigner_Desk_cancel(&raw_, train)); }
  void block(Track track, std::optional<Time> until = std::nullopt) {
    check(reassigner_Desk_block(&raw_, track, {until.has_value(), until.value_or(0)}));
  }
  void unblock(Track track) { check(reassigner_Desk_unblock(&raw_, track)); }
  void revise_walk(Track from, Track to, std::uint16_t seconds) {
    check(reassigner_Desk_revise_walk(&raw_, from, to, seconds));
  }
  void place_attendant(AttendantId id, Track platform) { check(reassigner_Desk_place_attendant(&raw_, id, platform)); }
  void dismiss_attendant(AttendantId id) { reassigner_Desk_dismiss_attendant(&raw_, id); }

  Advice advise(Time now) {
    auto answer = reassigner_Desk_advise(&raw_, now);
    if (answer.kind == reassigner_AdviceOrRefusal_failed) throw Refused(answer.failed);
    return Advice(answer.ok);
  }

 private:
  // A capacity of 0 tells the library that the memory is ours, so it only reads it.
  template <class List, class Item>
  static List lend(const std::vector<Item> &items) { return {const_cast<Item *>(items.data()), items.size(), 0}; }
  static reassigner_Text lend(const std::string &name) {
    check(reassigner_check_name({reinterpret_cast<const std::uint8_t *>(name.data()), name.size()}));
    return {name.data(), name.size(), 0};
  }

  static void check(reassigner_NothingOrRefusal answer) {
    if (answer.kind == reassigner_NothingOrRefusal_failed) throw Refused(answer.failed);
  }

  reassigner_Desk raw_;
};

}  // namespace reassigner
