// Three players run, jump, fall and respawn in a small level, part, and meet again. The "game"
// draws each view in text. In a terminal it's animated, and otherwise it prints a frame every two
// seconds.
#include <math.h>
#include <stdio.h>
#include <time.h>
#include <unistd.h>
#include "camera.h"

#define COUNT(array) (sizeof(array) / sizeof((array)[0]))

enum { WIDTH = 1920, HEIGHT = 1080, COLUMNS = 78, ROWS = 22 };
enum { TICKS_PER_SECOND = 50, TICK_MICROS = 1000000 / TICKS_PER_SECOND };
enum { PLAYERS = 3, LEG_TICKS = 4 * TICKS_PER_SECOND, SHAKE_TICK = 19 * TICKS_PER_SECOND };
enum { JUMP_HEIGHT = 200, JUMP_TICKS = 36, TICKS_BETWEEN_JUMPS = 75 };
enum { CLIMBER = 1, FALL_LEG = 3, FALL_START = 30, FALL_TICKS = 150 };
enum { RESPAWNER = 0, RESPAWN_LEG = 2, RESPAWN_AT = 100 };

// A hall, a shaft that goes up from its middle, and a vault at its right end.
static const camera_Bounds rooms[] = {
  {{0, 0}, {4000, 1100}},
  {{1400, -2000}, {2700, 0}},
  {{4000, 200}, {5100, 800}},
};

static const camera_Interest treasure = {.position = {4900, 700}, .radius = 900, .weight = 0.8};
static const camera_Vec checkpoint = {200, 900};

// Where the players are every four seconds. They go in straight lines between these, but for
// their jumps, falls and respawns.
static const camera_Vec route[][PLAYERS] = {
  {{200, 900}, {350, 900}, {500, 900}},
  {{700, 900}, {1500, 900}, {2000, 700}},
  {{700, 900}, {2000, 300}, {3600, 700}},
  {{1900, 900}, {2000, -1500}, {4500, 700}},
  {{3400, 700}, {2600, 500}, {4600, 700}},
  {{4300, 700}, {4150, 700}, {4800, 700}},
  {{4500, 700}, {4400, 700}, {4800, 700}},
};

// B climbs the shaft by a ladder, which counts as ground, and then drops down it. A and C jump.
// A respawns at the checkpoint once, and has to hurry from there.
static camera_Player player_at(int index, int tick) {
  int leg = tick / LEG_TICKS, leg_tick = tick % LEG_TICKS;
  camera_Vec from = route[leg][index], to = route[leg + 1][index];
  double share = (double)leg_tick / LEG_TICKS;
  bool has_respawned = index == RESPAWNER && leg == RESPAWN_LEG && leg_tick >= RESPAWN_AT;
  if (has_respawned) {
    from = checkpoint;
    share = (double)(leg_tick - RESPAWN_AT) / (LEG_TICKS - RESPAWN_AT);
  }

  camera_Player player = {
    .id = 'A' + index,
    .position = {from.x + (to.x - from.x) * share, from.y + (to.y - from.y) * share},
    .teleported = has_respawned && leg_tick == RESPAWN_AT,
  };

  if (index != CLIMBER) {
    double jumped = (double)((tick + 20 * index) % TICKS_BETWEEN_JUMPS) / JUMP_TICKS;
    player.airborne = 0 < jumped && jumped < 1;
    if (player.airborne) player.position.y -= JUMP_HEIGHT * 4 * jumped * (1 - jumped);
  } else if (leg == FALL_LEG) {
    double fallen = fmin(fmax((double)(leg_tick - FALL_START) / FALL_TICKS, 0), 1);
    player.airborne = 0 < fallen && fallen < 1;
    player.position.y = from.y + (to.y - from.y) * fallen * fallen;
  }
  return player;
}

static bool is_indoors(camera_Vec point) {
  for (size_t i = 0; i < COUNT(rooms); i++) {
    camera_Bounds room = rooms[i];
    bool is_across = room.min.x <= point.x && point.x <= room.max.x;
    if (is_across && room.min.y <= point.y && point.y <= room.max.y) return true;
  }
  return false;
}

// Whether a cell, whose top left corner and size are given, has the point.
static bool cell_has(camera_Vec corner, camera_Vec size, camera_Vec point) {
  return corner.x <= point.x && point.x < corner.x + size.x
      && corner.y <= point.y && point.y < corner.y + size.y;
}

// What a view shows in the cell whose top left pixel is (x, y).
static char look(const camera_View *view, const camera_Player *players, double x, double y) {
  camera_Rect rect = view->rect;
  double cell_width = (double)WIDTH / COLUMNS, cell_height = (double)HEIGHT / ROWS;
  if (rect.x > 0 && x - cell_width < rect.x) return '|';
  if (rect.y > 0 && y - cell_height < rect.y) return '-';

  camera_Vec size = {cell_width / view->zoom, cell_height / view->zoom};
  camera_Vec corner = {
    view->center.x + (x - rect.x - rect.width / 2.0) / view->zoom,
    view->center.y + (y - rect.y - rect.height / 2.0) / view->zoom,
  };
  for (int i = 0; i < PLAYERS; i++) {
    if (cell_has(corner, size, players[i].position)) return (char)players[i].id;
  }
  if (cell_has(corner, size, treasure.position)) return '$';
  if (!is_indoors((camera_Vec){corner.x + size.x / 2, corner.y + size.y / 2})) return '#';

  // A grid of dots on the back wall shows the view's movement.
  camera_Vec dot = {ceil(corner.x / 160) * 160, ceil(corner.y / 160) * 160};
  return cell_has(corner, size, dot) ? '.' : ' ';
}

static void draw(camera_ViewList views, const camera_Player *players, int tick) {
  printf("%4.1f s:", (double)tick / TICKS_PER_SECOND);
  for (size_t i = 0; i < views.size; i++) {
    printf("  ");
    camera_IntList ids = views.data[i].players;
    for (size_t j = 0; j < ids.size; j++) putchar((char)ids.data[j]);
    printf(" at zoom %.2f", views.data[i].zoom);
  }
  for (int i = 0; i < PLAYERS; i++) {
    if (players[i].airborne) printf("  (%c airborne)", (char)players[i].id);
    if (players[i].teleported) printf("  (%c respawns)", (char)players[i].id);
  }
  putchar('\n');

  for (int row = 0; row < ROWS; row++) {
    for (int column = 0; column < COLUMNS; column++) {
      double x = (double)column * WIDTH / COLUMNS, y = (double)row * HEIGHT / ROWS;
      for (size_t i = 0; i < views.size; i++) {
        camera_Rect rect = views.data[i].rect;
        camera_Vec corner = {rect.x, rect.y}, size = {rect.width, rect.height};
        if (cell_has(corner, size, (camera_Vec){x, y})) putchar(look(&views.data[i], players, x, y));
      }
    }
    putchar('\n');
  }
}

int main(void) {
  camera_Settings settings = camera_default_settings();
  camera_CameraOrBadSetting made = camera_Camera_new(&settings);
  if (made.kind != camera_CameraOrBadSetting_ok) return 1;
  camera_Camera camera = made.ok;

  bool is_animated = isatty(STDOUT_FILENO);
  for (int tick = 0; tick < (int)(COUNT(route) - 1) * LEG_TICKS; tick++) {
    camera_Player players[PLAYERS];
    for (int i = 0; i < PLAYERS; i++) players[i] = player_at(i, tick);

    if (tick == SHAKE_TICK) {
      if (camera_Camera_shake(&camera, 80, 1200000).kind != camera_NothingOrBadShake_ok) return 1;
    }

    camera_Scene scene = {
      .width = WIDTH,
      .height = HEIGHT,
      .players = {players, PLAYERS},
      .rooms = {rooms, COUNT(rooms)},
      .interests = {&treasure, 1},
    };
    camera_ViewListOrBadTick views = camera_Camera_tick(&camera, &scene, TICK_MICROS);
    if (views.kind != camera_ViewListOrBadTick_ok) return 1;

    if (is_animated) {
      printf("\033[H\033[J");
      draw(views.ok, players, tick);
      nanosleep(&(struct timespec){.tv_nsec = TICK_MICROS * 1000}, NULL);
    } else if (tick % (2 * TICKS_PER_SECOND) == 0) {
      draw(views.ok, players, tick);
    }
    camera_drop_ViewList(&views.ok);
  }

  camera_drop_Camera(&camera);
}
