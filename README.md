# camera
This library is the camera for a cooperative 2D game that's written in C. On each tick, the game tells it where the players, the rooms and any points of interest are. It answers with one or more *views*, each of which has a rectangle of the screen, a center in the world and a zoom. The game does all of the drawing.

The camera keeps every player in sight, and pans and zooms smoothly. It looks ahead of movement, ignores small moves, holds steady through jumps, stays inside rooms and adds shakes that fade. When one view can't hold everyone, it splits the screen among groups of nearby players, and it merges their views again once they've stayed together.

## Call it from a game
Make one camera, call `camera_Camera_tick` once for each frame, and draw the views that it returns. This program plays one tick for two players who are far apart. Save it as example.c, in this folder.

```c
#include <stdio.h>
#include "camera.h"

int main(void) {
  camera_Settings settings = camera_default_settings();
  settings.merge_delay = 1500000;  // Times are in microseconds.
  camera_CameraOrBadSetting made = camera_Camera_new(&settings);
  if (made.kind != camera_CameraOrBadSetting_ok) return 1;
  camera_Camera camera = made.ok;

  // When something explodes: up to 12 pixels, fading over 0.4 s.
  if (camera_Camera_shake(&camera, 12, 400000).kind != camera_NothingOrBadShake_ok) return 1;

  // Each tick:
  camera_Player players[] = {
    {.id = 1, .position = {100, 900}},
    {.id = 2, .position = {3000, 800}, .airborne = true},
  };
  camera_Bounds hall = {.min = {0, 0}, .max = {4000, 1000}};
  camera_Interest lever = {.position = {3200, 900}, .radius = 600, .weight = 0.5};
  camera_Scene scene = {
    .width = 1920, .height = 1080,
    .players = {players, 2}, .rooms = {&hall, 1}, .interests = {&lever, 1},
  };
  camera_ViewListOrBadTick views = camera_Camera_tick(&camera, &scene, 16667);
  if (views.kind != camera_ViewListOrBadTick_ok) return 1;  // views.failed says why.

  for (size_t i = 0; i < views.ok.size; i++) {
    camera_View view = views.ok.data[i];
    printf("at x = %d, draw around (%.0f, %.0f) at zoom %.1f\n",
           (int)view.rect.x, view.center.x, view.center.y, view.zoom);
  }
  camera_drop_ViewList(&views.ok);

  camera_drop_Camera(&camera);
}
```

These commands build the library, compile the example and run it:

```sh
stet build --lib c camera.stet -o dist/c
cc -O2 -iquote dist/c example.c dist/c/libcamera.a -pthread -lm -o dist/example
dist/example
```

It prints a line for each half of the screen. Both centers are a few units from rest, because of the shake:

```text
at x = 0, draw around (326, 647) at zoom 1.5
at x = 960, draw around (3056, 647) at zoom 1.5
```

To draw a view, clip to its `rect`, and put each point of the world at the middle of `rect` plus `(point - center) * zoom`. A view's `center` includes any shake, and its `resting_center` doesn't. In the world, as on the screen, y grows downward, so negate it both ways if yours grows upward. Use a camera from one thread at a time. dist/c/camera.h describes each field and its range.

To ship the library, write `stet release` in place of `stet build`, which also checks the proofs and runs the tests.

There's also a demo, which draws three players in a terminal as they jump, fall, respawn, part and meet. Once the library is built, these commands run it:

    cc -O2 -iquote dist/c hosts/c/demo.c dist/c/libcamera.a -pthread -lm -o dist/demo
    dist/demo

## How it follows the players
The words in italics keep these meanings in the rest of this page, and in NOTES.md, which has the finer rules.

**Views.** A view's rectangle of the screen is its *pane*, and its *aim* is the center and zoom that it's heading for. It usually *eases* there gradually, and it's *at rest* once it has arrived. It *cuts* when it goes straight there in one tick. A player who outruns the easing *drags* the view along, and is drawn at its edge.

**Small moves.** Each player has a *dead zone*, which is a small box around them. A move inside it is a *fidget*, which the camera ignores. A move against its edge is a *push*, which takes the box along. The camera follows the middle of the box, aims ahead of where that's going, and keeps a *margin* of space around it.

**Jumps and falls.** Set a player's `airborne` from the tick that they leave the ground, and clear it on the tick that they land. A ladder, a lift or water counts as ground. They're in a *jump* until they rise more than `jump_height` above where they took off, or drop more than the dead zone's y below it. After that they're in *flight*, and are followed until they land. During a jump, the camera follows their *shadow*, which moves across with them but stays at the height that they took off from. It only moves up to keep *headroom* above them, which is half of `margin`. Outside a jump, a player's shadow is just their position. A game that leaves `airborne` false has every move followed alike.

**Teleports.** Set a player's `teleported` for the one tick on which the game puts them somewhere new, as at a respawn or a warp door, and clear it on the next. The camera follows them afresh, and their view cuts if everyone in it has teleported. A game that leaves it false has the move followed as a very fast run.

**Splits and merges.** Players *fit* in a pane if, at `min_zoom`, it could show their shadows with the margins, and their real positions without. The margins count for at most half of the pane. A view splits when its players don't fit. Views merge once their players have fit together, with a tenth of the pane to spare, for `merge_delay`, even if one of them has teleported there. Just before that, the views *line up* their pictures, so that nobody leaps across the screen. If only a fidget has let their players fit, they stay put, and cut if the merge comes.

**Rooms.** A room is an upright rectangle, and a view keeps inside its players' rooms where it can. A player *stands* in the smallest room that has their position. They *count as in* the room that the camera goes by, which can lag behind, so that a fidget in a doorway doesn't swing the view. Apart from a teleport, there are four ways for them to change to the room that they stand in:
- They push.
- They *stay* in it for a second.
- They *come straight back* to it, less than a second after a push took them out.
- They count as in no room at all, and so enter it at once.

Only a stay takes a jumper to a room that their shadow isn't in. A room may move or change size, as a lift does. A player who rides one keeps it, and one that comes over a player only takes them as a step into it would.

**Points of interest.** A point of interest, such as a lever or a boss, *pulls* a view toward itself while one of the view's players is within its `radius`.

## Settings
Start from `camera_default_settings()`, which suits a 1920 by 1080 screen. Lengths are in the world's units, and times are given in microseconds.

| Setting | Default | What it is |
|-|-|-|
| `min_zoom`, `max_zoom` | 1, 1.5 | Pixels for each unit. A view splits before it would zoom out past the first |
| `margin` | 120 | The space that's kept around the players |
| `dead_zone` | 24, 48 | How far a player can fidget unnoticed, in x and y |
| `look_ahead` | 0.6 s | How far into a player's future to aim |
| `max_lead` | 320, 60 | The limit on that, in x and y |
| `ease_time` | 0.5 s | How long a move takes to get nine tenths of the way |
| `merge_delay` | 1 s | How long players have to fit together before their views merge |
| `jump_height` | 240 | How far a player can rise in the air before the camera follows |
| `fall_lead` | 720 | The limit on looking down in flight, in place of `max_lead`'s y |

## Limits to steer around
- **It isn't meant for crowds.** A tick with 100 rooms and 100 points of interest takes about 15 µs for 4 players who are scattered, and 2 ms for 64. For 1,080 scattered players, which is the most that a 1080p screen allows, it takes two or three seconds.
- **A fast fall in a short pane can outrun the view,** which trails its aim by half of `ease_time`. A shorter `ease_time` or a lower `min_zoom` shows more below.
- **A very short `ease_time` shakes the picture** when a player's speed varies from tick to tick, as it does on whole units, since looking ahead follows that speed. Keep it well above a tick, or set `look_ahead` to 0.
- **Keep `margin` at least as large as the dead zone.** Otherwise a fidget moves the view, and can swing a shared one between rooms.
- **Give a position that's above the floor,** such as the player's middle. One that's exactly on it is in the room below too, and gets that room if it's smaller, even just by rounding.
- **The smallest room wins, and is centered if it can't fill the view.** So a narrow shaft that overlaps a hall shows what's outside both.
- **Close the gap at a doorway by having one of its rooms reach through the wall.** Across a gap, a view may show any of the box around the rooms. A small room for the doorway alone takes a lone player's view as they pass.
- **Only send the points of interest that matter now.** One that's behind a wall or too far to show still pulls, and can hide another, or what's below a fall.
- **Send each move with the time that it took.** A move on a tick of no time gets no look-ahead.
- **Don't start a shake on every tick.** Shakes add up, so the result grows with the frame rate.
- **Keep the level near the origin, if you need the very same views.** A level that was moved 900 million units away was now and then framed differently, by up to 21 units.

## What's proved
The compiler proves that these statements hold for every tick, whatever came before it. `stet prove` checks them again.

**Views**
- Each pixel of the screen is in exactly one view, and no view reaches outside the screen.
- Each player belongs to exactly one view. No view lists anyone else, and none is empty while anyone is playing.
- Each player's position is drawn inside their view, to a hundredth of a pixel, with or without a shake. It may be on the very edge. The zoom stays within its limits.
- Any two players who share a view fit in its pane.
- Two players in separate views only come to share one after they've fit in nine tenths of its pane on every tick for `merge_delay`. One who joins, or comes back after missing a tick, doesn't have to wait. Looking up two players' wait and measuring their distance are only tested.
- The order of the scene's players changes no view's pane, `resting_center`, zoom or set of players, then or later.
- Shaking changes no view's `resting_center` or zoom, then or later. With no shake running, `center` is exactly `resting_center`.

**Players**
- An airborne player is in a jump exactly while, since leaving the ground, they haven't teleported, risen more than `jump_height` or dropped more than the dead zone's y. Otherwise they're in flight. A jumper's shadow has their x and the height that they took off from, and anyone else's is their position.
- However the list changes, nobody gets another player's look-ahead, dead zone, jump or time in a room, and a newcomer's start afresh.
- A player who teleports has their dead zone centered on them, no look-ahead and no room to come straight back to. They count as in the room that they stand in, and their time there carries on if they already stood in it. That their view cuts is only tested.

**Changing rooms**

These are proved of the step that picks a player's room:
- A player who has stood in a room for a second counts as in it.
- A player who counts as in a room, and stands in it, keeps it when it moves. Nobody counts as in a room that has gone.
- With no push or teleport, less than a second in another room doesn't take a player out of theirs, whether they stepped into it or it came over them. That's unless they left a room by a push less than a second ago, or their own has moved and no longer has them.
- One who counts as in no room enters one at once, except during a jump.
- While a jumper and their shadow stand in different rooms, only a second's stay changes the jumper's room, unless that room goes or moves off them.

The code around that step is only tested. It gives the step each tick's position, shadow and time, notices a push, remembers which room was just left, chooses the smallest of rooms that overlap, chooses among the new outlines that a room could have become, and frames the view by the room.

**Calls**
- A tick always ends. How long it takes is only measured.
- A tick is refused exactly when its time is negative or its scene is invalid, and then it changes nothing. What makes a position, a room or a point of interest valid is only tested.
- Settings and shakes are refused exactly when they're out of range, and a refused shake changes nothing.
- No index, sum or internal check in the camera's own code can crash the game. Running out of memory or stack still can, as can a bad pointer.

## What's only tested
The rest is checked on examples and on randomly generated games, so a rare case could still go wrong. `stet test --scripts` runs those tests.

- **Room edges.** Generated games bring their views to rest, split or not, and search by brute force for a view that would have stayed inside the rooms. That search allows for the dead zone, and counts the whole of each room between the players. Other tests cover views that are about to merge. Just one step is proved: each box that the camera finds inside several rooms really is inside them.
- **Changing rooms.** A generated game moves a player about where three rooms meet, and checks which one the view is on after each tick. That includes coming straight back, jumps, landings and teleports. Another has a lift that moves, goes and appears. Rooms that change size only have examples.
- **Fidgets near a merge.** Generated games come to rest just short of a merge, and then everyone fidgets. No view may move until the panes really change. The cut at such a merge, and pushes that follow a fidget, have examples.
- **Points of interest.** In generated scenes, no view has more of its picture outside its rooms than it has with no points. That only covers players who are on the ground.
- **Steady jumps.** Generated games come to rest, and then each player jumps on the spot as high as their picture has room for. No view may move or split.
- **Teleports.** After generated games, a lone player teleports and stands still. From that tick on, their view has to rest exactly where a new camera's would. Which shared views cut, and that a shake carries on, have examples.
- **Splits.** Tests check that a view only splits when it's too crowded, along an axis that doesn't fit, and that it keeps nearby players together.
- **Merges.** Tests check that views merge once everyone stands together, that players who already shared one have fit in the merged pane too, and that no tick leaves a merge or a split over for the next.
- **Order.** Tests check that each view lists its players in the scene's order, and that a shaken `center` doesn't depend on that order.
- **Aiming and easing.** Examples cover the margins that a view keeps on the screen, easing, lining up, looking ahead, the dead zone, the pull of a point of interest, headroom, looking down a fall and landings.
- **Shakes.** Tests check how shakes move, fade and end, and that a stream of them averages out at the resting place.
- **The C interface.** hosts/c/tests.c calls the built library. test/hosts.sh runs that, the demo and the example above, and checks that no function aborts on an argument's value.
