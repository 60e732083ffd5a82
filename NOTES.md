# Notes
README.md explains the words that are used here.

## Rules that must always hold
1. The views cover the screen exactly, with no gaps or overlaps.
2. Each player belongs to exactly one view.
3. Views merge only after their players have fit together for the set time.
4. Shaking never shifts the camera's resting position.
5. I can always see my player, however fast I move, however I jump or fall, and however hard the screen shakes.
6. The camera doesn't come to rest on what's outside our rooms, unless they're too small to fill the view, or that's the only way to show us all with our margins.
7. A tick that's refused changes nothing.
8. Once I've stood in a room for a second, the camera goes by that room, however I got there.
9. A fidget inside my dead zone that takes me over a threshold for less than a second doesn't swing the view, unless it takes me back to the room that I just left, or into a room when I count as in none.
10. Once my view is at rest, a jump on the spot that lasts under a second neither moves it nor splits it, so long as the picture already has room for the jump and its headroom.
11. When I play alone, teleport and stand still, my view is at rest from that very tick, whatever I was doing before. Only a shake still moves it.
12. Once our split views are at rest, fidgeting never draws them toward a merge that doesn't come.
13. A point of interest never leaves more of my picture resting outside our rooms.
14. The order in which the game lists us never changes what anyone sees.

## Other rules
These are the ones that neither SPEC.md nor README.md gives.

### Aiming
- A margin is measured from the middle of a player's dead zone. A view aims at the middle of all that's ahead or nearby, going by shadows. Looking ahead and points of interest can zoom it out, but never split it, or take it out of its rooms if it can stay inside them.
- If points of interest would add to the share of a view that's outside its rooms, it ignores them all. Rule 13 doesn't cover a view that has no edges, and a view that has room for a jump still sits it out (rule 10).

### Jumps
- A player's *footing* is their y on their latest tick on the ground, and a jump is measured from that. One who joins or teleports while airborne is in flight.
- A view moves or zooms out for headroom by the least that will do, with the usual easing, and never past `min_zoom` or its rooms' edges. When it can't zoom out any further, what's ahead or nearby gives way first, and then the margin below, until the lowest player has no more space than the jumper.
- Only a landing from a flight, or from a jump at a height that pushes on the dead zone, counts as a push. It moves the middle of the dead zone to that height, and drops the vertical look-ahead to zero.

### Teleports
- A teleport counts however short the tick or the distance, and is never a fidget. A newcomer hasn't teleported, whatever their `teleported` says.
- Whether a teleport cuts a view goes by who's in it when the tick ends, and a cut leaves no motion over. So a view eases if its only other player joins on that tick. With a `merge_delay` of 0, a view that a player teleports into eases from midway between the two old pictures, as any merge does. In both cases, a long teleport drags the view, with the players at its edge.

### Panes and splits
- Panes have about equal areas. Two are side by side or stacked, as their players lie, and four on a 16:9 screen are quarters. That goes by shadows, except in a split that only real positions call for. Any tie between players goes by their ids, and the views come in the order that a list by rising id gives.
- Panes only move at a split, a merge, a change of screen size or when a view's last player leaves. They don't swap when players pass each other, so those players leap across the screen when their views merge.
- Panes change in one tick. On the same screen, the picture stays still if it would still show the view's players where they were on the last tick, and otherwise that view cuts to them. On a screen of a new size, each view starts from its old center and zoom, even if it's split, and is dragged by any player who'd be out of it. A pane that grows may show what's outside the rooms until it has eased back.
- A view splits on the first tick that its players don't fit in its pane, even if that's because someone else's leaving has reshaped it. If a player who's split off has already waited long enough with others, they merge in that same tick.
- A player who joins goes at once into the view of the nearest player who was already there, even if only another view had room. If they don't fit, it splits as any crowded view does, which may leave them with some of its players and split off the others. Two who join side by side may go to different views. A player who's left out of one tick has left, and joins afresh.
- With no players, there's one view, which stays where the first one was.

### Merges
- Fitting together means fitting in nine tenths of the pane that the players would share if everyone were grouped afresh, and of the one that they really get. A wait starts at zero on the first tick that they fit, and only a tick apart starts it again. If they've only lately come near enough for the pane that they really get, the merge can take up to twice `merge_delay` from then.
- Grouping is greedy, so it doesn't always find the fewest views. A merge waits, without limit, for as long as its new panes would force another view to split. Merges that are held up together stay so when a jump interrupts the wait for one of them.
- A view starts to line up with its neighbor two ease times before they merge, as far as the edges of the merged view's rooms allow. That keeps its players in view, but not their margins, so one who respawns beside a friend may wait for the merge on the very edge.
- A merge is *in doubt* if it came within reach on a tick when someone fidgeted, none of those who'd merge pushed or teleported, nobody joined or left, and the screen kept its size. Views don't line up for it. If their players go on fitting, they merge as soon as any others would, and the merged view cuts to its aim, though that makes them leap across the screen. A push or a teleport by one of them ends the doubt, and their views line up from then on, unless it comes with less than an ease time of `merge_delay` left.

### Which room a player counts as in
- Of two rooms of the same area, a player who's in both stands in the one that starts farther left, or else higher up. Areas are compared as doubles, so rounding can pick between two that were meant to be the same.
- A stay is zero on a player's first tick in a room, and one tick elsewhere starts it again. Its second is of the game's elapsed time, and isn't a setting. While they stand in a room that they don't count as in yet, a view shows just enough of it to keep them in sight.
- Coming straight back only undoes a player's latest change of room, and only if a push made it. A return that's itself a push can be undone in its turn.
- A player who stands in no room keeps the one that they count as in until their next push, however long they stay.
- During a jump, a push only changes rooms if the player and their shadow stand in the same room, or both in none. So one who jumps through a doorway that their shadow misses, and drops straight down, can be on the picture's edge until a stay settles the room.
- A room that moves or changes size is still the same room, for a stay and for coming straight back. Rooms have no ids, so an outline that's gone from the scene lives on in a new one if each has the other's center, and in the nearest if several do. If a player who counts as in it rides it too far in a tick for that, it's the new outline that they stand in. A room lets a player go at once if it goes, or if it moves away from them and off the place where they last pushed.

### Rooms' edges
- An L-shaped room is two that overlap. "Our rooms" in rule 6 are those that the view's players are in, and the whole of any between them, taken together. A room is *between* them if it reaches into the box around them, and they aren't all in one room.
- A view whose players are in several rooms moves or zooms in by the least that keeps it inside them, or failing that, inside them and the rooms between its players. If only their margins cross an inner corner, it reaches past the rooms on that side. It then takes the placing that moves it least, which may not be the one that shows the least outside. If no view inside the rooms holds the players, it may show any of the box around those rooms, and zooms out past their edges if it has to.
- A view with a player who's in no room has no edges. A room that's too small to fill its view at `max_zoom` is only centered if all the view's players are in it.

### Shakes and times
- A shake moves every view, and may show past a room's edge. It stops short of pushing a player out of view. Its time counts from the tick before it, so one that's shorter than the next tick never shows.
- A time beyond 36,000 years counts as that long, so `INT64_MAX` serves for "never" or "forever".
