// Tests the library through its C interface.
#include <stdio.h>
#include <stdlib.h>
#include <string.h>
#include "home.h"

#define EXPECT(condition)                                           \
  do {                                                              \
    if (!(condition)) {                                             \
      fprintf(stderr, "tests.c:%d: %s\n", __LINE__, #condition);    \
      exit(1);                                                      \
    }                                                               \
  } while (0)

#define EVENT(name, ...) ((presence_RawEvent){.kind = presence_event_##name, __VA_ARGS__})
#define TICK ((presence_RawEvent){.kind = presence_event_tick})

enum { NO_CHANGE = -1 };

static presence_Director start(void) {
  presence_DirectorOrBadPlan made = new_director();
  EXPECT(made.kind == presence_DirectorOrBadPlan_ok);
  return made.ok;
}

// Handles an event, and returns the level that the study's light is sent.
static int study_after(presence_Director *director, int64_t now, presence_RawEvent event) {
  presence_DecisionOrBadEvent answer = presence_Director_handle_raw(director, now, &event);
  EXPECT(answer.kind == presence_DecisionOrBadEvent_ok);

  int level = NO_CHANGE;
  for (size_t i = 0; i < answer.ok.changes.size; i++) {
    if (answer.ok.changes.data[i].room == STUDY) level = answer.ok.changes.data[i].level;
  }
  presence_drop_Decision(&answer.ok);
  return level;
}

static bool is_refused(presence_Director *director, int64_t now, presence_RawEvent event, presence_BadEvent why) {
  presence_DecisionOrBadEvent answer = presence_Director_handle_raw(director, now, &event);
  return answer.kind == presence_DecisionOrBadEvent_failed && answer.failed == why;
}

static void test_motion(void) {
  presence_Director director = start();
  EXPECT(study_after(&director, 0, EVENT(motion, .room = STUDY)) == 80);
  EXPECT(presence_Director_status(&director, STUDY).value.level == 80);
  EXPECT(study_after(&director, 10 * MINUTE, TICK) == 0);
  EXPECT(presence_Director_status(&director, STUDY).value.presence == presence_Presence_empty);
  presence_drop_Director(&director);
}

static void test_closed_door(void) {
  presence_Director director = start();
  EXPECT(study_after(&director, 0, EVENT(door_closed, .door = STUDY_DOOR)) == NO_CHANGE);
  EXPECT(study_after(&director, 0, EVENT(motion, .room = STUDY)) == 80);
  EXPECT(study_after(&director, SECOND, EVENT(switch_level, .room = STUDY, .level = 80)) == NO_CHANGE);
  EXPECT(study_after(&director, HOUR, TICK) == NO_CHANGE);
  EXPECT(study_after(&director, HOUR, EVENT(door_opened, .door = STUDY_DOOR)) == NO_CHANGE);
  EXPECT(study_after(&director, HOUR + 10 * MINUTE, TICK) == 0);
  presence_drop_Director(&director);
}

static void test_switch(void) {
  presence_Director director = start();
  EXPECT(study_after(&director, 0, EVENT(motion, .room = STUDY)) == 80);
  EXPECT(study_after(&director, MINUTE, EVENT(switch_level, .room = STUDY, .level = 45)) == NO_CHANGE);
  EXPECT(study_after(&director, 2 * MINUTE, EVENT(daylight, .room = STUDY, .lux = 900)) == NO_CHANGE);
  EXPECT(presence_Director_status(&director, STUDY).value.is_manual);
  EXPECT(study_after(&director, 11 * MINUTE, TICK) == 0);
  EXPECT(!presence_Director_status(&director, STUDY).value.is_manual);
  presence_drop_Director(&director);
}

static void test_echo(void) {
  presence_Director director = start();
  EXPECT(study_after(&director, 0, EVENT(motion, .room = STUDY)) == 80);
  EXPECT(study_after(&director, 570 * SECOND, TICK) == 20);
  EXPECT(study_after(&director, 572 * SECOND, EVENT(motion, .room = STUDY)) == 80);
  EXPECT(study_after(&director, 575 * SECOND, EVENT(switch_level, .room = STUDY, .level = 20)) == NO_CHANGE);

  presence_RoomStatus status = presence_Director_status(&director, STUDY).value;
  EXPECT(!status.is_manual && status.level == 80 && status.learned_ms == 5 * MINUTE);
  presence_drop_Director(&director);
}

static void test_rounded_echo(void) {
  presence_Director director = start();
  EXPECT(study_after(&director, 0, EVENT(motion, .room = STUDY)) == 80);
  EXPECT(study_after(&director, SECOND, EVENT(switch_level, .room = STUDY, .level = 78)) == NO_CHANGE);
  presence_RoomStatus status = presence_Director_status(&director, STUDY).value;
  EXPECT(!status.is_manual && status.level == 80);

  EXPECT(study_after(&director, MINUTE, EVENT(switch_level, .room = STUDY, .level = 77)) == NO_CHANGE);
  status = presence_Director_status(&director, STUDY).value;
  EXPECT(status.is_manual && status.level == 77);
  presence_drop_Director(&director);
}

static void test_resends(void) {
  presence_Director director = start();
  EXPECT(study_after(&director, 0, EVENT(motion, .room = STUDY)) == 80);
  EXPECT(study_after(&director, 10 * SECOND, TICK) == NO_CHANGE);
  EXPECT(study_after(&director, 10 * SECOND + 1, TICK) == 80);
  EXPECT(study_after(&director, 20 * SECOND + 2, TICK) == 80);
  EXPECT(study_after(&director, MINUTE, TICK) == NO_CHANGE);
  presence_drop_Director(&director);
}

static void test_night(void) {
  presence_Director director = start();
  EXPECT(is_refused(&director, 0, EVENT(night_began, .room = ROOM_COUNT), presence_BadEvent_unknown_room));
  EXPECT(study_after(&director, 0, EVENT(night_began, .room = STUDY)) == NO_CHANGE);
  EXPECT(presence_Director_status(&director, STUDY).value.is_night);
  EXPECT(study_after(&director, SECOND, EVENT(motion, .room = STUDY)) == 10);
  EXPECT(study_after(&director, 2 * SECOND, EVENT(night_ended, .room = STUDY)) == NO_CHANGE);
  EXPECT(!presence_Director_status(&director, STUDY).value.is_night);
  EXPECT(study_after(&director, 3 * SECOND, EVENT(motion, .room = STUDY)) == 80);
  presence_drop_Director(&director);
}

static void test_bad_plan(void) {
  presence_RoomPlan plan[] = {rooms[HALL], {0}};
  presence_DirectorOrBadPlan made =
      presence_Director_new((presence_RoomPlanSlice){plan, 2}, (presence_DoorPlanSlice){NULL, 0});
  EXPECT(made.kind == presence_DirectorOrBadPlan_failed);
  EXPECT(made.failed.kind == presence_BadPlan_bad_timeouts && made.failed.bad_timeouts == 1);
}

static void test_bad_events(void) {
  presence_Director director = start();
  EXPECT(study_after(&director, 5, TICK) == NO_CHANGE);
  EXPECT(is_refused(&director, 4, TICK, presence_BadEvent_time_went_back));
  EXPECT(is_refused(&director, INT64_MAX, TICK, presence_BadEvent_bad_time));
  EXPECT(is_refused(&director, 5, EVENT(motion, .room = INT64_MIN), presence_BadEvent_unknown_room));
  EXPECT(is_refused(&director, 5, EVENT(switch_level, .room = HALL, .level = 255), presence_BadEvent_bad_level));
  EXPECT(!presence_Director_status(&director, ROOM_COUNT).is_some);
  EXPECT(study_after(&director, 5, EVENT(motion, .room = STUDY)) == 80);
  presence_drop_Director(&director);
}

static void test_unknown_event_kind(void) {
  presence_Director director = start();
  EXPECT(study_after(&director, 0, EVENT(motion, .room = STUDY)) == 80);
  EXPECT(study_after(&director, 5 * SECOND, EVENT(switch_level, .room = STUDY, .level = 45)) == NO_CHANGE);
  EXPECT(is_refused(&director, MINUTE, (presence_RawEvent){.kind = 99}, presence_BadEvent_unknown_kind));
  EXPECT(study_after(&director, 30 * SECOND, TICK) == NO_CHANGE);

  presence_RoomStatus status = presence_Director_status(&director, STUDY).value;
  EXPECT(status.is_manual && status.level == 45);
  presence_drop_Director(&director);
}

static bool is_bad_door(const presence_DoorPlan plan[DOOR_COUNT], int door) {
  presence_DirectorOrBadPlan made =
      presence_Director_new((presence_RoomPlanSlice){rooms, ROOM_COUNT}, (presence_DoorPlanSlice){plan, DOOR_COUNT});
  return made.kind == presence_DirectorOrBadPlan_failed && made.failed.kind == presence_BadPlan_bad_door &&
         made.failed.bad_door == door;
}

static void test_unknown_place_kind(void) {
  presence_DoorPlan plan[DOOR_COUNT];
  memcpy(plan, doors, sizeof plan);
  plan[1].leads_to.kind = 99;
  EXPECT(is_bad_door(plan, 1));

  presence_Director director = start();
  EXPECT(study_after(&director, 0, EVENT(motion, .room = STUDY)) == 80);
  presence_drop_Director(&director);
}

static bool is_same(presence_Decision a, presence_Decision b) {
  if (a.changes.size != b.changes.size || a.next_check_ms.is_some != b.next_check_ms.is_some) return false;
  for (size_t i = 0; i < a.changes.size; i++) {
    if (a.changes.data[i].room != b.changes.data[i].room) return false;
    if (a.changes.data[i].level != b.changes.data[i].level) return false;
  }
  return !a.next_check_ms.is_some || a.next_check_ms.value == b.next_check_ms.value;
}

// Overwrites up to three of a value's bytes, often with small numbers, which are likelier to be accepted.
static void garble(void *value, size_t size) {
  for (int left = rand() % 4; left > 0; left--) ((uint8_t *)value)[rand() % size] = rand() % (rand() % 2 ? 8 : 256);
}

// Whatever bytes a plan or an event holds, the call returns. A twin that's spared the refused events
// shows that they change nothing.
static void test_garbled_input(void) {
  srand(1);
  for (int round = 0; round < 5000; round++) {
    presence_RoomPlan room_plan[ROOM_COUNT];
    presence_DoorPlan door_plan[DOOR_COUNT];
    garble(memcpy(room_plan, rooms, sizeof rooms), sizeof rooms);
    garble(memcpy(door_plan, doors, sizeof doors), sizeof doors);
    presence_RoomPlanSlice room_slice = {room_plan, ROOM_COUNT};
    presence_DoorPlanSlice door_slice = {door_plan, DOOR_COUNT};
    presence_DirectorOrBadPlan made = presence_Director_new(room_slice, door_slice);
    if (made.kind != presence_DirectorOrBadPlan_ok) continue;

    presence_Director twin = presence_Director_new(room_slice, door_slice).ok;
    for (int step = 0; step < 50; step++) {
      presence_RawEvent event = {.kind = rand() % 10};
      garble(&event, sizeof event);
      int64_t now = step * MINUTE + rand() % (2 * MINUTE);
      presence_DecisionOrBadEvent answer = presence_Director_handle_raw(&made.ok, now, &event);
      if (answer.kind != presence_DecisionOrBadEvent_ok) continue;

      presence_DecisionOrBadEvent same = presence_Director_handle_raw(&twin, now, &event);
      EXPECT(same.kind == presence_DecisionOrBadEvent_ok && is_same(same.ok, answer.ok));
      presence_drop_Decision(&answer.ok);
      presence_drop_Decision(&same.ok);
    }
    presence_drop_Director(&made.ok);
    presence_drop_Director(&twin);
  }
}

int main(void) {
  test_motion();
  test_closed_door();
  test_switch();
  test_echo();
  test_rounded_echo();
  test_resends();
  test_night();
  test_bad_plan();
  test_bad_events();
  test_unknown_event_kind();
  test_unknown_place_kind();
  test_garbled_input();
}
