// Makes each call from C++, and checks that values cross the boundary intact.
#include "expect.hpp"
#include "reassigner.hpp"

using namespace reassigner;

namespace {

enum : Track { in = 10, out = 11, points = 20 };

Station halt() {
  return {{{1, 200}, {2, 200}},
          {{in, 1, {}, 30}, {in, 2, {points}, 40}, {out, 1, {}, 20}, {out, 2, {}, 20}},
          {{1, 2, 240, true}},
          10};
}

Train train(TrainId id, Time arrival) { return {id, "はやて", "Hayate", 100, in, arrival, 50, 80}; }

template <class Call>
bool is_refused(reassigner_Refusal reason, Call call) {
  try {
    call();
  } catch (const Refused &refused) {
    return refused.reason == reason;
  }
  return false;
}

void a_bad_station_says_what_is_wrong() {
  Station station = halt();
  station.walks.clear();
  try {
    Desk desk(station);
    EXPECT(false);
  } catch (const BadStation &bad) {
    EXPECT(bad.fault.kind == reassigner_BadStation_missing_walk);
    EXPECT(bad.fault.missing_walk.item0 == 1 && bad.fault.missing_walk.item1 == 2);
  }
}

void a_desk_outlives_its_refusals() {
  Desk desk(halt());
  desk.add({{train(1, 100)}, 1, out, 300, 60});
  EXPECT(is_refused(reassigner_Refusal_no_trains, [&] { desk.add({{}, 1, out, 300, 60}); }));
  EXPECT(is_refused(reassigner_Refusal_unknown_train, [&] { desk.cancel(2); }));
  EXPECT(is_refused(reassigner_Refusal_unknown_track, [&] { desk.block(999); }));
  Advice advice = desk.advise(50);
  EXPECT(is_refused(reassigner_Refusal_clock_went_back, [&] { desk.advise(49); }));
  EXPECT(is_refused(reassigner_Refusal_implausible_time, [&] { desk.report_entry(1, 1, 86500); }));
  EXPECT(advice.assignments().size == 1 && advice.assignments().data[0].exit.value.starts == 300);
}

void a_name_that_is_not_utf8_is_refused() {
  Desk desk(halt());
  // Shift JIS, a character that's cut short, a surrogate and an overlong form.
  for (const char *name : {"\x82\xcd\x82\xe2\x82\xc4", "\xe3\x81", "\xed\xa0\x80", "\xc0\xaf"}) {
    for (auto field : {&Train::japanese_name, &Train::english_name}) {
      Service service{{train(1, 100), train(2, 200)}, 1, out, 300, 60};
      service.trains[1].*field = name;
      EXPECT(is_refused(reassigner_Refusal_name_not_utf8, [&] { desk.add(service); }));
    }
  }
  Advice advice = desk.advise(0);
  EXPECT(advice.assignments().size == 0);
}

void a_blocked_platform_moves_the_train_and_its_crowd() {
  Desk desk(halt());
  desk.add({{train(1, 100)}, 1, out, 200, 60});
  desk.place_attendant(7, 2);
  desk.block(1);
  Advice first = desk.advise(0);
  EXPECT(first.announcements().size == 0 && first.assignments().data[0].platform.value == 2);

  Advice settled = desk.advise(90);
  const auto &said = settled.announcements().data[0];
  EXPECT(said.news.kind == reassigner_News_platform_change && said.news.platform_change.to == 2);
  EXPECT(view(said.japanese).find("はやては、発車番線を1番線から2番線に") == 0);
  EXPECT(view(said.english).find("Hayate will now leave from platform 2") == 0);
  EXPECT(settled.assignments().data[0].exit.value.starts == 90 + 240);
  EXPECT(settled.staff_moves().size == 1 && settled.staff_moves().data[0].job.duty == reassigner_Duty_board);
  EXPECT(settled.unstaffed().size == 1 && settled.unstaffed().data[0].duty == reassigner_Duty_guide);

  desk.dismiss_attendant(7);
  desk.unblock(1);
  desk.report_entry(1, 2, 100);
  desk.report_departure(1, 330);
  Advice last = desk.advise(330);
  EXPECT(last.assignments().size == 0);
}

void a_late_partner_can_be_left_behind() {
  Desk desk(halt());
  desk.add({{train(1, 100), train(2, 200)}, 1, out, 400, 60});
  desk.revise_arrival(2, 900);
  Advice coupled = desk.advise(0);
  EXPECT(coupled.assignments().data[0].entries.size == 2 && coupled.assignments().data[0].exit.value.starts == 990);

  desk.uncouple(2);
  desk.revise_departure(1, 450);
  desk.block(out, 460);
  Advice apart = desk.advise(0);
  EXPECT(apart.assignments().size == 2 && apart.assignments().data[0].exit.value.starts == 460);
}

void an_amended_service_keeps_its_passengers() {
  Desk desk(halt());
  desk.add({{train(1, 400)}, 1, out, 500, 60});
  desk.block(1);
  desk.advise(0);
  desk.advise(90);
  desk.unblock(1);
  desk.cancel(1);
  Service pair{{train(1, 400), train(2, 460)}, 1, out, 600, 60};
  EXPECT(is_refused(reassigner_Refusal_cancellation_unannounced, [&] { desk.add(pair); }));
  desk.add({{train(1, 100)}, 1, out, 200, 60});
  Advice amended = desk.advise(95);
  EXPECT(amended.announcements().size == 0 && amended.assignments().data[0].exit.value.starts == 330);

  desk.cancel(1);
  Advice cancelled = desk.advise(100);
  EXPECT(cancelled.announcements().size == 1);
  const auto &said = cancelled.announcements().data[0];
  EXPECT(said.news.kind == reassigner_News_cancelled && view(said.japanese) == "はやては、運休となります。");
}

// A simulator may have stored these, or have indexed a table by them.
static_assert(reassigner_Duty_couple == 0 && reassigner_Duty_guide == 1 && reassigner_Duty_board == 2);
static_assert(reassigner_Refusal_no_trains == 0 && reassigner_Refusal_implausible_time == 15);
static_assert(reassigner_Refusal_too_few_portions == 16);

void a_train_divides() {
  Desk desk(halt());
  Portion front{1, "はやて", "Hayate", 100, 50, 80, out, 500}, rear{2, "こまち", "Komachi", 100, 50, 80, in, 600};
  EXPECT(is_refused(reassigner_Refusal_too_few_portions, [&] { desk.add_dividing({{front}, in, 400, 1, 60}); }));
  Portion garbled = rear;
  garbled.japanese_name = "\xe3\x81";
  EXPECT(is_refused(reassigner_Refusal_name_not_utf8, [&] { desk.add_dividing({{front, garbled}, in, 400, 1, 60}); }));

  desk.add_dividing({{front, rear}, in, 400, 1, 60});
  Advice whole = desk.advise(100);
  const auto &plan = whole.assignments().data[0];
  EXPECT(plan.platform.value == 1 && plan.entries.size == 1 && plan.entries.data[0].ends == 430);
  EXPECT(plan.exit.value.starts == 500 && plan.exit.value.ends == 520 && rear_portions(plan).size == 1);
  const auto &behind = rear_portions(plan).data[0];
  EXPECT(behind.train == 2 && behind.exit.value.starts == 600 && behind.exit.value.ends == 630);
  EXPECT(whole.unstaffed().size == 1 && whole.unstaffed().data[0].duty == reassigner_Duty_divide);

  desk.report_entry(2, 1, 400);
  desk.report_departure(1, 500);
  Advice rest = desk.advise(500);
  EXPECT(rest.assignments().data[0].train == 2 && rear_portions(rest.assignments().data[0]).size == 0);
  desk.cancel(2);
  Advice cancelled = desk.advise(510);
  EXPECT(view(cancelled.announcements().data[0].japanese) == "こまちは、運休となります。");
  EXPECT(view(cancelled.announcements().data[0].english) == "Komachi will not run.");
}

void a_lift_fails() {
  Desk desk(halt());
  desk.add({{train(1, 100)}, 1, out, 200, 60});
  desk.block(1);
  desk.revise_walk(2, 1, 400);
  EXPECT(is_refused(reassigner_Refusal_unknown_platform, [&] { desk.revise_walk(in, 1, 60); }));
  EXPECT(is_refused(reassigner_Refusal_same_platform, [&] { desk.revise_walk(1, 1, 60); }));
  desk.advise(0);
  Advice settled = desk.advise(90);
  EXPECT(settled.announcements().data[0].news.platform_change.walk_seconds == 400);
  EXPECT(settled.assignments().data[0].exit.value.starts == 90 + 400);

  desk.revise_walk(1, 2, UINT16_MAX);
  Advice longest = desk.advise(100);
  EXPECT(longest.assignments().data[0].exit.value.starts == 90 + UINT16_MAX);
}

void the_largest_numbers_do_not_overflow() {
  const std::uint16_t most = UINT16_MAX;
  Desk desk({{{most, most}, {0, most}}, {{1, most, {}, most}, {1, 0, {}, most}}, {{0, most, most, true}}, most},
            {most, most, most, most, most});
  for (TrainId id = 0; id < 10; id++) desk.add({{{id, "", "", most, 1, id % 2 * UINT32_MAX, most, most}}, 0, 1, 0, most});
  desk.add_dividing({{{10, "", "", most - 1, most, most, 1, 0}, {11, "", "", 1, most, most, 1, UINT32_MAX}}, 1, UINT32_MAX, 0, most});
  desk.block(0, UINT32_MAX);
  Advice advice = desk.advise(UINT32_MAX);
  for (const auto &each : advice.assignments()) EXPECT(each.exit.is_some && each.exit.value.starts > UINT32_MAX);
}

}  // namespace

int main() {
  a_bad_station_says_what_is_wrong();
  a_desk_outlives_its_refusals();
  a_name_that_is_not_utf8_is_refused();
  a_blocked_platform_moves_the_train_and_its_crowd();
  a_late_partner_can_be_left_behind();
  an_amended_service_keeps_its_passengers();
  a_train_divides();
  a_lift_fails();
  the_largest_numbers_do_not_overflow();
}
