// Calls the built library as a game would. The Stet tests cover the behavior in detail.
#include <math.h>
#include <stdio.h>
#include <stdlib.h>
#include "camera.h"

#define EXPECT(condition) \
  do { \
    if (!(condition)) { \
      printf("%s:%d: failed: %s\n", __FILE__, __LINE__, #condition); \
      exit(1); \
    } \
  } while (0)

enum { FRAME_MICROS = 20000 };

static camera_Camera new_camera(void) {
  camera_Settings settings = camera_default_settings();
  camera_CameraOrBadSetting made = camera_Camera_new(&settings);
  EXPECT(made.kind == camera_CameraOrBadSetting_ok);
  return made.ok;
}

static camera_Scene on_hd(const camera_Player *players, size_t count) {
  return (camera_Scene){.width = 1920, .height = 1080, .players = {players, count}};
}

static camera_ViewList tick(camera_Camera *camera, const camera_Scene *scene) {
  camera_ViewListOrBadTick views = camera_Camera_tick(camera, scene, FRAME_MICROS);
  EXPECT(views.kind == camera_ViewListOrBadTick_ok);
  return views.ok;
}

static size_t count_views(camera_Camera *camera, const camera_Scene *scene) {
  camera_ViewList views = tick(camera, scene);
  size_t count = views.size;
  camera_drop_ViewList(&views);
  return count;
}

static void test_split_and_merge(void) {
  camera_Camera camera = new_camera();
  camera_Player players[] = {{.id = 7, .position = {5000, 0}}, {.id = 3, .position = {0, 0}}};
  camera_Scene scene = on_hd(players, 2);

  camera_ViewList views = tick(&camera, &scene);
  EXPECT(views.size == 2);
  camera_View right = views.data[1];
  EXPECT(right.players.size == 1 && right.players.data[0] == 7);
  EXPECT(right.rect.x == 960 && right.rect.y == 0);
  EXPECT(right.rect.width == 960 && right.rect.height == 1080);
  EXPECT(right.center.x == 5000 && right.center.y == 0 && right.zoom == 1.5);
  camera_drop_ViewList(&views);

  players[0].position.x = 100;
  for (int frame = 0; frame < 50; frame++) EXPECT(count_views(&camera, &scene) == 2);
  EXPECT(count_views(&camera, &scene) == 1);
  camera_drop_Camera(&camera);
}

static void test_rooms_interests_and_shakes(void) {
  camera_Camera camera = new_camera();
  camera_Player player = {.id = 1, .position = {1000, 900}};
  camera_Bounds room = {.min = {0, 0}, .max = {4000, 1000}};
  camera_Interest lever = {.position = {1200, 900}, .radius = 800, .weight = 1};
  camera_Scene scene = on_hd(&player, 1);
  scene.rooms = (camera_BoundsSlice){&room, 1};
  scene.interests = (camera_InterestSlice){&lever, 1};

  EXPECT(camera_Camera_shake(&camera, 12, 10 * FRAME_MICROS).kind == camera_NothingOrBadShake_ok);
  for (int frame = 1; frame <= 10; frame++) {
    camera_ViewList views = tick(&camera, &scene);
    camera_View view = views.data[0];
    EXPECT(view.resting_center.x == 1100 && view.resting_center.y == 640);
    EXPECT((view.center.x == 1100 && view.center.y == 640) == (frame == 10));
    camera_drop_ViewList(&views);
  }

  camera_drop_Camera(&camera);
}

static void test_jump_and_landing(void) {
  camera_Camera camera = new_camera();
  camera_Player player = {.id = 1};
  camera_Scene scene = on_hd(&player, 1);
  for (int frame = 0; frame <= 10; frame++) {
    player.position.y = -20 * frame;
    player.airborne = 0 < frame && frame < 10;
    camera_ViewList views = tick(&camera, &scene);
    EXPECT((views.data[0].center.y == 0) == (frame < 10));
    camera_drop_ViewList(&views);
  }

  camera_drop_Camera(&camera);
}

static void test_teleport(void) {
  camera_Camera camera = new_camera();
  camera_Player player = {.id = 1};
  camera_Scene scene = on_hd(&player, 1);
  EXPECT(count_views(&camera, &scene) == 1);

  player.position = (camera_Vec){5000, 300};
  for (int frame = 0; frame < 10; frame++) {
    player.teleported = frame == 0;
    camera_ViewList views = tick(&camera, &scene);
    EXPECT(views.data[0].center.x == 5000 && views.data[0].center.y == 300);
    camera_drop_ViewList(&views);
  }

  camera_drop_Camera(&camera);
}

// The most players that this screen allows, each in a view of their own, and then all in one.
static void test_largest_crowd(void) {
  enum { CROWD = 1080 };
  static camera_Player players[CROWD];
  for (int i = 0; i < CROWD; i++) players[i] = (camera_Player){.id = i, .position = {i * 3000.0, 0}};

  camera_Camera camera = new_camera();
  camera_Scene scene = on_hd(players, CROWD);
  EXPECT(count_views(&camera, &scene) == CROWD);

  for (int i = 0; i < CROWD; i++) players[i].position.x = i;
  EXPECT(count_views(&camera, &scene) == CROWD);
  camera_ViewListOrBadTick views = camera_Camera_tick(&camera, &scene, 1000000);
  EXPECT(views.kind == camera_ViewListOrBadTick_ok);
  EXPECT(views.ok.size == 1 && views.ok.data[0].players.size == CROWD);
  camera_drop_ViewList(&views.ok);

  for (int i = 0; i < CROWD; i++) {
    players[i].airborne = true;
    players[i].position.y = -(i % 240);
  }
  EXPECT(count_views(&camera, &scene) == 1);

  for (int i = 0; i < CROWD; i++) {
    players[i] = (camera_Player){.id = i, .position = {5000 + i, 0}, .teleported = true};
  }
  camera_ViewList cut = tick(&camera, &scene);
  EXPECT(cut.size == 1 && cut.data[0].center.x == 5000 + (CROWD - 1) / 2.0);
  camera_drop_ViewList(&cut);
  camera_drop_Camera(&camera);
}

static void test_bad_input_is_refused(void) {
  camera_Settings zeroed = {0};
  camera_CameraOrBadSetting made = camera_Camera_new(&zeroed);
  EXPECT(made.kind == camera_CameraOrBadSetting_failed);
  EXPECT(made.failed == camera_BadSetting_min_zoom);

  camera_Settings settings = camera_default_settings();
  EXPECT(settings.jump_height == 240 && settings.fall_lead == 720);
  settings.fall_lead = NAN;
  made = camera_Camera_new(&settings);
  EXPECT(made.kind == camera_CameraOrBadSetting_failed);
  EXPECT(made.failed == camera_BadSetting_fall_lead);

  camera_Camera camera = new_camera();
  camera_Player players[] = {{.id = 1}, {.id = 2, .position = {NAN, 0}}};
  camera_Scene scene = on_hd(players, 2);
  camera_ViewListOrBadTick views = camera_Camera_tick(&camera, &scene, FRAME_MICROS);
  EXPECT(views.kind == camera_ViewListOrBadTick_failed);
  EXPECT(views.failed.kind == camera_BadTick_bad_player && views.failed.bad_player == 1);

  scene = on_hd(NULL, 0);
  EXPECT(count_views(&camera, &scene) == 1);
  camera_drop_Camera(&camera);
}

// INT64_MAX is how a C game says "never" or "forever".
static void test_longest_times(void) {
  camera_Settings settings = camera_default_settings();
  settings.merge_delay = INT64_MAX;
  camera_CameraOrBadSetting made = camera_Camera_new(&settings);
  EXPECT(made.kind == camera_CameraOrBadSetting_ok);
  camera_Camera camera = made.ok;
  EXPECT(camera_Camera_shake(&camera, 3, INT64_MAX).kind == camera_NothingOrBadShake_ok);
  EXPECT(camera_Camera_shake(&camera, 3, INT64_MIN).kind == camera_NothingOrBadShake_failed);

  camera_Player players[] = {{.id = 1}, {.id = 2, .position = {5000, 0}}};
  camera_Scene scene = on_hd(players, 2);
  EXPECT(count_views(&camera, &scene) == 2);
  players[1].position.x = 100;
  for (int frame = 0; frame < 500; frame++) EXPECT(count_views(&camera, &scene) == 2);

  EXPECT(camera_Camera_tick(&camera, &scene, INT64_MIN).kind == camera_ViewListOrBadTick_failed);
  camera_ViewListOrBadTick views = camera_Camera_tick(&camera, &scene, INT64_MAX);
  EXPECT(views.kind == camera_ViewListOrBadTick_ok && views.ok.size == 1);
  camera_drop_ViewList(&views.ok);
  camera_drop_Camera(&camera);
}

int main(void) {
  test_split_and_merge();
  test_rooms_interests_and_shakes();
  test_jump_and_landing();
  test_teleport();
  test_largest_crowd();
  test_bad_input_is_refused();
  test_longest_times();
  puts("The C tests passed.");
}
