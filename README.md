# camera
A camera for a cooperative 2D game in C. Each tick, the game sends its players' positions, its rooms and its points of interest, and gets back a screen rectangle, a center and a zoom for each view. The game does the drawing.

The camera looks ahead of movement, ignores fidgets, holds steady through jumps, looks down falls, cuts to players who respawn, stays inside rooms, eases between them, and adds shakes that fade. When one view can't hold everyone, it splits the screen among groups of nearby players, and merges them again once they've stayed together.

## Build it, and watch the demo
    stet build --lib c camera.stet -o dist/c
    cc -O2 -iquote dist/c hosts/c/demo.c dist/c/libcamera.a -pthread -lm -o dist/demo
    dist/demo

The demo draws three players in a terminal as they jump, fall, respawn, part and meet. To ship the library, write `release` in place of `build`, which also checks the proofs and runs the tests.

## Call it
```c
#include <stdio.h>
#include "camera.h"

int main(void) {
  camera_Settings settings = camera_default_settings();
  settings.merge_delay = 1500000;  // Times are in microseconds.
  camera_CameraOrBadSetting made = camera_Camera_new(&settings);
  if (made.kind != camera_CameraOrBadSetting_ok) return 1;
  camera_Camera camera = made.ok;

  // When something explodes: up to 12 pixels, fading over 0.4 s.
  if (camera_Camera_shake(&camera, 12, 400000).kind != camera_NothingOrBadShake_ok) return 1;

  // Each tick:
  camera_Player players[] = {
    {.id = 1, .position = {100, 900}},
    {.id = 2, .position = {3000, 800}, .airborne = true},
  };
  camera_Bounds hall = {.min = {0, 0}, .max = {4000, 1000}};
  camera_Interest lever = {.position = {3200, 900}, .radius = 600, .weight = 0.5};
  camera_Scene scene = {
    .width = 1920, .height = 1080,
    .players = {players, 2}, .rooms = {&hall, 1}, .interests = {&lever, 1},
  };
  camera_ViewListOrBadTick views = camera_Camera_tick(&camera, &scene, 16667);
  if (views.kind != camera_ViewListOrBadTick_ok) return 1;  // views.failed says why.

  for (size_t i = 0; i < views.ok.size; i++) {
    camera_View view = views.ok.data[i];
    printf("at x = %d, draw around (%.0f, %.0f) at zoom %.1f\n",
           (int)view.rect.x, view.center.x, view.center.y, view.zoom);
  }
  camera_drop_ViewList(&views.ok);

  camera_drop_Camera(&camera);
}
```
Clip to a view's `rect`, and draw each point of the world at the middle of `rect` plus `(point - center) * zoom`. In the world, as on the screen, y grows downward, so negate it both ways if yours grows upward. Use a camera from one thread at a time. dist/c/camera.h describes each field and its range.

- **Set `airborne` while a player is jumping or falling,** from the tick that they leave the ground, and clear it on the tick that they land. A ladder, a lift or water counts as ground. A game that leaves it false has every move followed alike.
- **Jumps.** The camera follows a jumper's *shadow*, which stays at the height that they took off from, and only moves to keep half of `margin` above them. Once they rise more than `jump_height`, or drop more than the dead zone's y, they're in *flight*, and are followed until they land.
- **Falls.** A view trails its aim by half of `ease_time`, so a fast fall in a short pane can still outrun it. A shorter `ease_time` or a lower `min_zoom` shows more below.
- **Set `teleported` for the one tick on which the game puts a player somewhere new,** as at a respawn or a warp door, and clear it on the next. The camera follows them afresh, and their view cuts if everyone in it has teleported. One who respawns beside a friend in another view still waits for `merge_delay`. A game that leaves it false has the move followed as a very fast run.
- **Merges.** Views line up before they merge, so that nobody leaps across the screen. If only a fidget has let their players fit, they stay put, and cut if the merge comes.
- **Rooms.** A player changes rooms at once when they push on their dead zone, or teleport. Otherwise, they change after standing in the new room for a second, or at once if a push took them out of it less than a second ago. During a jump, only a second's stay takes them to a room that their shadow isn't in.
- **Lifts.** A room may move or change size. A player who rides one keeps it, and one that comes over a player only takes them as a step into it would.

| Setting | Default | What it is |
|-|-|-|
| `min_zoom`, `max_zoom` | 1, 1.5 | Pixels for each unit. A view splits before it would zoom out past the first |
| `margin` | 120 | The space that's kept around the players |
| `dead_zone` | 24, 48 | How far a player can fidget unnoticed, in x and y |
| `look_ahead` | 0.6 s | How far into a player's future to aim |
| `max_lead` | 320, 60 | The limit on that, in x and y |
| `ease_time` | 0.5 s | How long a move takes to get nine tenths of the way |
| `merge_delay` | 1 s | How long players have to fit together before their views merge |
| `jump_height` | 240 | How far a player can rise in the air before the camera follows |
| `fall_lead` | 720 | The limit on looking down in flight, in place of `max_lead`'s y |

A tick with 100 rooms and 100 points of interest takes about 15 µs for 4 players who are scattered, and 2 ms for 64. It isn't meant for crowds: 1,080 scattered players, the most that a 1080p screen allows, take about two seconds.

## Limits to steer around
- **A very short `ease_time` shakes the picture** when a player's speed varies from tick to tick, as it does on whole units, since looking ahead follows that speed. Keep it well above a tick, or set `look_ahead` to 0.
- **Keep `margin` at least as large as the dead zone.** Otherwise a fidget moves the view, and can swing a shared one between rooms.
- **Give a position that's above the floor,** such as the player's middle. One that's exactly on it is in the room below too, and gets that room if it's smaller, even just by rounding.
- **The smallest room wins, and is centered if it can't fill the view.** So a narrow shaft that overlaps a hall shows what's outside both.
- **Close the gap at a doorway by having one of its rooms reach through the wall.** Across a gap, a view may show any of the box around the rooms. A small room for the doorway alone takes a lone player's view as they pass.
- **Only send the points of interest that matter now.** One that's behind a wall or too far to show still pulls, and can hide another, or what's below a fall.
- **Send each move with the time that it took.** A move on a tick of no time gets no look-ahead.
- **Don't start a shake on every tick.** Shakes add up, so the result grows with the frame rate.

## What's proved
These hold for every tick, whatever came before it.

**Views**
- Each pixel of the screen is in exactly one view, and no view reaches outside the screen.
- Each player belongs to exactly one view. No view lists anyone else, and none is empty while anyone is playing.
- Each player's position is drawn inside their view, to a hundredth of a pixel, with or without a shake. It may be on the very edge. The zoom stays within its limits.
- Any two players who share a view *fit* in its rectangle: at `min_zoom`, it could show their shadows with the margins, and their real positions without. The margins count for at most half of the space.
- Two players in separate views only come to share one after they've fit in nine tenths of its rectangle on every tick for `merge_delay`. One who joins, or comes back after missing a tick, doesn't have to wait. Looking up two players' wait and measuring their distance are only tested.
- The order of the scene's players changes no view's rectangle, `resting_center`, zoom or set of players, then or later.
- Shaking changes no view's `resting_center` or zoom, then or later. With no shake running, `center` is exactly `resting_center`.

**Players**
- An airborne player is in a jump exactly while, since leaving the ground, they haven't teleported, risen more than `jump_height` or dropped more than the dead zone's y. Otherwise they're in flight. A jumper's shadow has their x and the height that they took off from, and anyone else's is their position.
- However the list changes, nobody gets another player's look-ahead, dead zone, jump or time in a room, and a newcomer's start afresh.
- A player who teleports has their dead zone centered on them, no look-ahead and no room to come straight back to. They count as in the room that they stand in, and their time there carries on if they already stood in it. That their view cuts is only tested.

**Changing rooms**

These are proved of the step that picks a player's room:
- A player who has stood in a room for a second counts as in it.
- A player who counts as in a room, and stands in it, keeps it when it moves. Nobody counts as in a room that has gone.
- With no push or teleport, less than a second in another room doesn't take a player out of theirs, whether they stepped into it or it came over them. That's unless they left a room by a push less than a second ago, or their own has moved and no longer has them.
- One who counts as in no room enters one at once, except during a jump.
- While a jumper and their shadow stand in different rooms, only a second's stay changes the jumper's room, unless that room goes or moves off them.

What's around that step is only tested: giving it each tick's position, shadow and time, noticing a push, remembering which room was just left, choosing the smallest of rooms that overlap, choosing among new outlines that a room could have become, and framing the view by the room.

**Calls**
- A tick always ends. How long it takes is only measured.
- A tick is refused exactly when its time is negative or its scene is invalid, and then it changes nothing. What makes a position, a room or a point of interest valid is only tested.
- Settings and shakes are refused exactly when they're out of range, and a refused shake changes nothing.
- No index, sum or internal check in the camera's own code can crash the game. Running out of memory or stack still can, as can a bad pointer.

## What's only tested
- **Room edges.** Generated games bring their views to rest, split or not, and search by brute force for a view that would have stayed inside the rooms. That search allows for the dead zone, and counts the whole of each room between the players. Other tests cover views that are about to merge. Just one step is proved: each box that the camera finds inside several rooms really is inside them.
- **Changing rooms.** A generated game moves a player about where three rooms meet, and checks which one the view is on after each tick. That includes coming straight back, jumps, landings and teleports. Another has a lift that moves, goes and appears. Rooms that change size only have examples.
- **Fidgets near a merge.** Generated games come to rest just short of a merge, and then everyone fidgets. No view may move until the panes really change. The cut at such a merge, and pushes that follow a fidget, have examples.
- **Points of interest.** In generated scenes, no view has more of its picture outside its rooms than it has with no points. That only covers players who are on the ground.
- **Steady jumps.** Generated games come to rest, and then each player jumps on the spot as high as their picture has room for. No view may move or split.
- **Teleports.** After generated games, a lone player teleports and stands still. From that tick on, their view has to rest exactly where a new camera's would. Which shared views cut, and that a shake carries on, have examples.
- Headroom, looking down a fall, and what a landing does to the view have examples.
- A view only splits when it's too crowded, along an axis that doesn't fit, and keeps nearby players together.
- Each view lists its players in the scene's order, and a shaken `center` doesn't depend on that order.
- Views merge once everyone stands together, players who already shared one have fit in the merged pane too, and no tick leaves a merge or a split over for the next.
- Where a view aims and how it gets there: the margins that it keeps on the screen, easing, lining up for a merge, looking ahead, the dead zone and points of interest.
- How shakes move, fade and end, and that a stream of them averages out at the resting place.
- The C interface, by hosts/c/tests.c. test/hosts.sh checks that no export aborts on an argument's value.
