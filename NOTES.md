# Notes

## Rules that must always hold
1. The views cover the screen exactly, with no gaps or overlaps.
2. Each player belongs to exactly one view.
3. Views merge only after their players have fit together for the set time.
4. Shaking never shifts the camera's resting position.
5. I can always see my player, however fast I move, however I jump or fall, and however hard the screen shakes.
6. The camera doesn't come to rest on what's outside our rooms, unless they're too small to fill the view, or that's the only way to show us all with our margins.
7. A tick that's refused changes nothing.
8. Once I've stood in a room for a second, the camera goes by that room, however I got there.
9. A fidget inside my dead zone that takes me over a threshold for less than a second doesn't swing the view, unless it takes me back to the room that I just left, or into a room when I count as in none.
10. Once my view is at rest, a jump on the spot that lasts under a second neither moves it nor splits it, so long as the picture already has room for the jump and its headroom.
11. When I play alone, teleport and stand still, my view is at rest from that very tick, whatever I was doing before. Only a shake still moves it.
12. Once our split views are at rest, fidgeting never draws them toward a merge that doesn't come.
13. A point of interest never leaves more of my picture resting outside our rooms.
14. The order in which the game lists us never changes what anyone sees.

## Other rules
- A player *teleports* on a tick that has their `teleported` set, however short the tick or the distance, unless they join on it. They're followed afresh, as a newcomer is: their dead zone is centered on them, and they have no look-ahead. They count as in the room that they stand in, or in none, with no room to come straight back to. If they're airborne, they're in flight. It's never a fidget or a jump.
- A view whose players have all teleported cuts: its center and zoom go straight to its aim, with no motion left over. That goes by who's in it when the tick ends. A teleport cuts no other view, and shakes carry on.
- A newcomer hasn't teleported, so a view eases if one player teleports into it and its only other player joins on that tick.
- With a `merge_delay` of 0, a view that a player teleports into eases from midway between the two old pictures, as any merge does. After a long teleport, that puts the players at its edge.
- A teleport doesn't skip or restart the wait for a merge (rule 3), and one within a room doesn't restart the player's stay in it (rule 8).
- A player's *footing* is their y on their latest tick on the ground. An airborne player is in a *jump* while they're at most `jump_height` above it, and at most the dead zone's y below it. Once they pass either limit they're in *flight*, until they land. One who joins the game airborne is in flight.
- A jumper's *shadow* has their x, and their footing as its y. Anyone else's is their position. The dead zone, the margins, looking ahead and the pull of a point of interest go by the shadow.
- A view aims to show *headroom*, which is half of `margin`, above a jumper's real position. It moves or zooms out for that by the least that will do, with the usual easing, and never past `min_zoom` or its rooms' edges.
- When a view can't zoom out any further for headroom, what's ahead or nearby gives way first, and then the margin below, until the lowest player has no more space than the jumper.
- In flight, `fall_lead` takes the place of `max_lead`'s y as the limit on looking down.
- A landing from a flight, or from a jump at a height that pushes on the dead zone, moves the middle of the dead zone to that height, and drops the vertical look-ahead to zero. It counts as a push, and so is never a fidget. Any other landing changes nothing.
- Players *fit* in a pane if their shadows fit with the margins, and their real positions fit without, both at `min_zoom`.
- A room is an upright rectangle, so an L-shaped one is two that overlap. "Our rooms" in rule 6 are those that the view's players are in, and the whole of any between them, taken together. A room is *between* them if it reaches into the box around them, and they aren't all in one room. If a gap parts those rooms, the view may show any of the box around them.
- The players win over a room's edges. If they can only be held by zooming out past those, the camera does so.
- A player who joins the game goes at once into the view of the nearest player who was already there, even if only another view had room. If they don't fit, it splits as any crowded view does, which may leave them with some of its players and split off the others. Two who join side by side may go to different views. A player who's left out of one tick has left, and joins afresh, so they skip the wait.
- Fitting together means fitting in nine tenths of the pane that the players would share if everyone were grouped afresh, and of the one that they really get.
- A view splits on the first tick that its players don't fit in its pane, even if that's because someone else's leaving has reshaped it. The margins never take more than half of a pane. If a player who's split off has already waited long enough with others, they merge in that same tick.
- Panes have about equal areas. Two are side by side or stacked, as their players lie, and four on a 16:9 screen are quarters. That goes by shadows, except in a split that only real positions call for.
- Panes only move at a split, a merge, a change of screen size or when a view's last player leaves. They don't swap when players pass each other, so those players change sides when their views merge.
- Any tie between players goes by their ids. The views also come in the order that a list by rising id gives.
- Grouping is greedy, so it doesn't always find the fewest views. A merge waits, without limit, for as long as its new panes would force another view to split. Merges that are held up together stay so when a jump interrupts the wait for one of them.
- A wait starts at zero on the first tick that players fit, and one tick apart starts it again. If they've only lately come near enough for the pane that they really get, the merge can take up to twice `merge_delay` from then.
- Panes change in one tick. On the same screen, the picture stays still if it would still show the view's players where they were on the last tick, and otherwise that view cuts to them. A pane that grows may show what's outside the rooms until it has eased back.
- When the screen changes size, no view cuts for that. Each starts from its old center and zoom, even if it's split, and is dragged by any player who'd be out of it.
- A view starts to line up with its neighbor two ease times before they merge, as far as the edges of the merged view's rooms allow. That keeps its players in view, but not their margins.
- A merge is *in doubt* if it came within reach on a tick when someone fidgeted, and none of those who'd merge pushed or teleported. Views don't line up for it. If their players go on fitting, they merge as soon as any others would, and the merged view cuts to its aim, though that makes its players leap across the screen.
- A push or a teleport by one of those players ends the doubt, and their views line up from then on, unless it comes with less than an ease time of `merge_delay` left. A merge that a new screen size, a newcomer or someone's leaving brings within reach is never in doubt.
- A player who outruns the easing drags the view along at its edge. So does one who teleports, if their view doesn't cut.
- A margin is measured from the middle of a player's dead zone, so that a fidget doesn't move it. If it's smaller than the dead zone, a fidget can pass it, and then moves the view and may change which rooms it keeps to.
- A room that moves or changes size stays the same room, so a stay in it goes on counting, and a player can come straight back to it. Rooms have no ids, so an outline that's gone from the scene lives on in a new one if each has the other's center, and in the nearest if several do.
- A player who counts as in a room, and stands in it, keeps it however it moves. If it moves too far in a tick to be known by its center, it's the new outline that they stand in.
- A room that moves or appears over a player who counts as in another only takes them as a step over its threshold would: by a push, by coming straight back, or by a second's stay.
- A room lets a player go at once if it goes, or if it moves away from them and off the place where they last pushed.
- Of two rooms of the same area, a player who's in both is in the one that starts farther left, or else higher up. Areas are compared as doubles, so rounding can pick between two that were meant to be the same.
- A player *stands* in the smallest room that has their real position, and *counts* as in the room that the camera goes by. A push on their dead zone changes rooms at once, and one who counts as in no room enters one at once. A fidget over the threshold shows just enough of the next room to keep them in view.
- If a push took a player out of a room, and less than a second after that tick they stand in it again, they count as in it at once. Only their latest change of room can be undone so, and only if a push made it. A return that's itself a push can be undone in its turn.
- A player who has stood in one room on every tick for a second or more counts as in it. That time is zero on their first tick there, and one tick elsewhere starts it again. The second is of the game's elapsed time, and isn't a setting.
- During a jump, the room that a player counts as in only changes if they and their shadow stand in the same room, or both in none. That goes for a push, for coming straight back, and for entering from no room. A second's stay still settles a room.
- A player who stands in no room keeps the one that they count as in until their next push, however long they stay.
- A view whose players are in several rooms moves or zooms in by the least that keeps it inside them, or failing that, inside them and the rooms between its players. If only their margins cross an inner corner, it reaches past the rooms on that side. It then takes the placing that moves it least, which may not be the one that shows the least outside. If no view inside the rooms holds the players, it may show any of the box around those rooms.
- A view with a player who's in no room has no edges. A room that's too small to fill its view at `max_zoom` is centered if all the view's players are in it, even inside a larger one.
- Looking ahead and points of interest can zoom a view out, but never split it, or take it out of its rooms if it can stay inside them.
- A view aims at the middle of all that's ahead or nearby. So a point of interest that it can't show may keep it from showing another, or from looking down a fall.
- A move on a tick of no time adds nothing to the look-ahead.
- If points of interest would add to the share of a view that's outside its rooms, it ignores them all. Rule 13 doesn't cover a view that has no edges, and a view that has room for a jump still sits it out (rule 10).
- Shakes add up. A shake moves every view, and may show past a room's edge. It stops short of pushing a player out of view. Its time counts from the tick before it, so one that's shorter than the next tick never shows.
- With no players, there's one view, which stays where the first one was.
- A time beyond 36,000 years counts as that long, so `INT64_MAX` serves for "never" or "forever".
