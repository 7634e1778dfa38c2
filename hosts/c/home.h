// The floor plan of a small home.
//
//                        bedroom
//                           |
//                      bedroom door
//                           |
//   outside --front door-- hall --study door-- study
//                           |
//                        archway
//                           |
//                         lounge
#include "presence.h"

enum { SECOND = 1000, MINUTE = 60 * SECOND, HOUR = 60 * MINUTE };
enum { HALL, STUDY, LOUNGE, BEDROOM, ROOM_COUNT };
enum { FRONT_DOOR, STUDY_DOOR, ARCHWAY, BEDROOM_DOOR, DOOR_COUNT };

#define ROOM(quiet, safety, night) { \
  .warning_ms = 30 * SECOND,         \
  .exit_timeout_ms = 2 * MINUTE,     \
  .quiet_timeout_ms = (quiet),       \
  .safety_timeout_ms = (safety),     \
  .on_level = 80,                    \
  .warning_level = 20,               \
  .dark_lux = 100,                   \
  .bright_lux = 300,                 \
  .echo_window_ms = 10 * SECOND,     \
  .resends = 2,                      \
  .night_level = (night),            \
  .night_warning_level = 3,          \
  .tolerance = 2,                    \
}

static const presence_RoomPlan rooms[ROOM_COUNT] = {
  [HALL] = ROOM(3 * MINUTE, 30 * MINUTE, 10),
  [STUDY] = ROOM(10 * MINUTE, 2 * HOUR, 10),
  [LOUNGE] = ROOM(10 * MINUTE, 2 * HOUR, 10),
  [BEDROOM] = ROOM(10 * MINUTE, 2 * HOUR, 0),
};

static const presence_DoorPlan doors[DOOR_COUNT] = {
  [FRONT_DOOR] = {.room = HALL, .leads_to = {.kind = presence_place_outside}},
  [STUDY_DOOR] = {.room = HALL, .leads_to = {.kind = presence_place_room, .room = STUDY}},
  [ARCHWAY] = {.room = HALL, .leads_to = {.kind = presence_place_room, .room = LOUNGE}},
  [BEDROOM_DOOR] = {.room = HALL, .leads_to = {.kind = presence_place_room, .room = BEDROOM}},
};

static inline presence_DirectorOrBadPlan new_director(void) {
  return presence_Director_new((presence_RoomPlanSlice){rooms, ROOM_COUNT},
                               (presence_DoorPlanSlice){doors, DOOR_COUNT});
}
