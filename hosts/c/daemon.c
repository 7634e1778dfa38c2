// A small daemon, with standard input in place of the radios and the clock. It reads lines such as
// "18:00:05 motion hall", makes each check that the director asks for, and prints its commands.
// Hours run on past 24, since the director's clock mustn't go back.
#define _POSIX_C_SOURCE 200809L  // For getline, which standard C doesn't have.
#include <inttypes.h>
#include <stdio.h>
#include <stdlib.h>
#include <string.h>
#include "home.h"

static const char *const room_names[ROOM_COUNT] = {
  [HALL] = "hall", [STUDY] = "study", [LOUNGE] = "lounge", [BEDROOM] = "bedroom",
};
static const char *const door_names[DOOR_COUNT] = {
  [FRONT_DOOR] = "front", [STUDY_DOOR] = "study", [ARCHWAY] = "archway", [BEDROOM_DOOR] = "bedroom",
};

typedef struct {
  presence_Director director;
  presence_IntOrNone next_check;
} Daemon;

static void send_command(int64_t now, presence_Change change) {
  printf("%02" PRId64 ":%02" PRId64 ":%02" PRId64 " %s %d%%\n", now / HOUR, now / MINUTE % 60,
         now / SECOND % 60, room_names[change.room], change.level);
}

// Returns false if the director refused the event.
static bool handle(Daemon *daemon, int64_t now, presence_RawEvent event) {
  presence_DecisionOrBadEvent answer = presence_Director_handle_raw(&daemon->director, now, &event);
  if (answer.kind != presence_DecisionOrBadEvent_ok) return false;

  for (size_t i = 0; i < answer.ok.changes.size; i++) send_command(now, answer.ok.changes.data[i]);
  daemon->next_check = answer.ok.next_check_ms;
  presence_drop_Decision(&answer.ok);
  return true;
}

// A real daemon would give next_check to poll() or a timer.
static void sleep_until(Daemon *daemon, int64_t time) {
  while (daemon->next_check.is_some && daemon->next_check.value <= time) {
    if (!handle(daemon, daemon->next_check.value, (presence_RawEvent){.kind = presence_event_tick})) return;
  }
}

// Returns -1 for an unknown name, which the director then refuses.
static int find_name(const char *const *names, int count, const char *name) {
  for (int i = 0; i < count; i++) {
    if (strcmp(names[i], name) == 0) return i;
  }
  return -1;
}

static bool parse_line(const char *line, int64_t *time, presence_RawEvent *event) {
  int hours, minutes, seconds, value, end = 0;
  char verb[16], name[16];

  // Each %n stores in `end` how much of the line has been read. The first serves a line with no value, where
  // the scan stops before the second. Either way, anything that's left after `end` makes the line bad.
  int fields = sscanf(line, "%4d:%2d:%2d %15s %15s %n%9d %n", &hours, &minutes, &seconds, verb, name, &end,
                      &value, &end);
  if (fields < 5 || line[end] != '\0') return false;
  if (hours < 0 || minutes < 0 || minutes > 59 || seconds < 0 || seconds > 59) return false;

  *time = (int64_t)hours * HOUR + minutes * MINUTE + seconds * SECOND;
  int room = find_name(room_names, ROOM_COUNT, name);
  int door = find_name(door_names, DOOR_COUNT, name);
  if (fields == 5 && strcmp(verb, "motion") == 0) {
    *event = (presence_RawEvent){.kind = presence_event_motion, .room = room};
  } else if (fields == 5 && strcmp(verb, "open") == 0) {
    *event = (presence_RawEvent){.kind = presence_event_door_opened, .door = door};
  } else if (fields == 5 && strcmp(verb, "close") == 0) {
    *event = (presence_RawEvent){.kind = presence_event_door_closed, .door = door};
  } else if (fields == 5 && strcmp(verb, "night") == 0) {
    *event = (presence_RawEvent){.kind = presence_event_night_began, .room = room};
  } else if (fields == 5 && strcmp(verb, "day") == 0) {
    *event = (presence_RawEvent){.kind = presence_event_night_ended, .room = room};
  } else if (fields == 6 && strcmp(verb, "daylight") == 0 && value >= 0) {
    *event = (presence_RawEvent){.kind = presence_event_daylight, .room = room, .lux = value};
  } else if (fields == 6 && strcmp(verb, "switch") == 0 && value >= 0 && value <= UINT8_MAX) {
    *event = (presence_RawEvent){.kind = presence_event_switch_level, .room = room, .level = value};
  } else {
    return false;
  }
  return true;
}

int main(void) {
  presence_DirectorOrBadPlan made = new_director();
  if (made.kind != presence_DirectorOrBadPlan_ok) {
    fputs("the floor plan was refused\n", stderr);
    return 1;
  }

  Daemon daemon = {.director = made.ok};
  int status = 0;
  char *line = NULL;
  size_t capacity = 0;
  for (long number = 1; getline(&line, &capacity, stdin) != -1; number++) {
    if (line[0] == '#' || line[0] == '\n') continue;

    int64_t time;
    presence_RawEvent event;
    if (parse_line(line, &time, &event)) {
      sleep_until(&daemon, time);
      if (handle(&daemon, time, event)) continue;
    }
    fprintf(stderr, "line %ld was refused\n", number);
    status = 1;
  }

  free(line);
  sleep_until(&daemon, INT64_MAX);
  presence_drop_Director(&daemon.director);
  return status;
}
