# Reviews

## 2027-01-07, of 6e67146
I called the built library from C++, with cases by hand and over 50,000 generated games. Those covered rooms in rows, grids and heaps, several screens and settings, jumps, fidgets, teleports, shakes, ticks of no time, and shuffled lists. I also tried moving rooms, 1,080 players (under 3 s a tick), 90,000 rooms (2 ms), two million ticks (no growth in memory) and README.md's sample. Nothing crashed, nobody left their view, views came to rest when their scene stopped changing, and no jump moved a view that had room for it.

Unless it says otherwise, a case has the default settings, a 1920 by 1080 screen, no rooms, ticks of 10 ms, and players on the ground. A lone number is an x, with y at 0.

### Bugs, worst first
1. **A fidget swings both halves of a split screen.**
   - Input: A is at 0 and B at 2000. On tick 1 B moves to 1495, and they rest for 10 s. Then A steps between 0 and 10 every half second, well inside their dead zone of 24.
   - Right: neither view moves. SPEC.md says that the camera "ignores small fidgets", and README.md that they go "unnoticed". NOTES.md has views line up before they merge, but these never merge. With B at 1520, nothing moves.
   - Seen: on every step, A's center swings between 28 and 291, B's between 1491 and 1228, and both zooms between 1.45 and 1.12, for as long as A keeps it up. Random fidgets swung a split view by over 100 units 643 times in 15,000 games.
2. **A player loses a lift that they're standing in.**
   - Input: the rooms are a hall from (0, 0) to (1920, 2160), and a lift from (1620, 1860) to (1920, 2160). A player starts at (1700, 2150). From tick 1, the player and the lift both rise by 0.5 a tick.
   - Right: the view stays on the lift, with its center's x at 1770, as it does if the lift waits a second before it leaves. The player stands in the lift on every tick, and NOTES.md says that a room that moves stays the same room.
   - Seen: on tick 21 the view sets off for the hall. Its x is 1288 on tick 96, and then it swings back. Walking into a lift that leaves at once does the same.
   - The reverse happens too. A player has stood at (1700, 1500) in that hall for 5 s. A room from (1620, 1000) to (1920, 1300) comes down by 6 a tick, and covers them for half a second. By README.md, a change with no push takes a second, but the view's x goes from 1280 to 1716.
3. **The order of the players' list changes the views.**
   - Input: players 1 to 4 stand still at 1300, 400, 2900 and 3800, and are listed as 4, 3, 2, 1. After 10 s, the game reverses the list every half second.
   - Right: nothing moves. camera.h takes the players "in any order", and nobody has moved.
   - Seen: player 4's center swings between 3520 and 3773, and the zooms of 3 and 4 between 1.15 and 1.46, without end. If the list is reversed just once, the four views become three. Among four players at random on one floor, the order changed the number of views in 97 of 6,000 games. It never did among three.
4. **A view rests outside the rooms, though the room between its players would fill it.**
   - Input: a hall from (0, 0) to (1920, 1080) has two alcoves inside it, from (400, 880) to (700, 1080), and from (1200, 880) to (1500, 1080). The players are at (550, 1000) and (1350, 1000).
   - Right: the center's y is 720, as it is when the second player stands at (1150, 1000), out of their alcove. Rule 6 counts the players' rooms "and any between them", and the hall is large enough.
   - Seen: it rests at (950, 980), and 36% of the picture is below the hall's floor.
5. **Rounding picks between two rooms of the same size.**
   - Input: a game in meters, with zooms of 100 and 150, a `margin` of 1.2 and a `dead_zone` of 0.24 by 0.48. The rooms are from (0, 10.8) to (19.2, 21.6), and from (0, 21.6) to (19.2, 32.4). A player stands on the upper one's floor, at (9, 21.6).
   - Right: the center is (9, 18). By NOTES.md the higher of two rooms of the same area wins, and it does with all the lengths a hundred times larger. As doubles, these two heights differ only by rounding.
   - Seen: it rests at (9, 25.2), on the room below, with the player on its top edge. Three of eight such floors in a tower did so.
6. **A newcomer who doesn't fit doesn't always get their own view.** This one is small, and it may be the note that should change.
   - Input: A at 0 and B at 1500 share a view. C joins at 1800, which is too far to fit in it.
   - Right: by NOTES.md, "they get their own".
   - Seen: C shares with B at once, and A is split off.

### For the owner to decide
These follow NOTES.md or README.md, but could hurt a player.
- **Should lining up keep a player's margin?** A is at 0, and B respawns at -50 from 5000. B's view cuts with B on its very edge, and stays so for the second until the merge. A slides to the edge of theirs.
- **Should a step in from outdoors count as a fidget, as rule 9 suggests?** A player at (-5, 500) steps 10 units into a room from (0, 0) to (1920, 1080) for one tick, and back. The view swings 640 units, and rests with them on its edge until their next push.
- **Should the smallest room win where the camera then shows what's outside?** In an L made of a hall from (0, 0) to (4000, 1080) and a shaft from (0, -2000) to (400, 1080), a player at (200, 1000) has 34% of their picture outside both. And a player whose position is at their feet, exactly on a floor, gets the room below if that's smaller.
- **Should a jump through a doorway count as a push?** If the jumper and their shadow pass into different rooms, and they drop straight down at the end, they land 185 units into the next room and stay on the picture's edge for a second.
- **Should a merge wait without limit?** With two players sharing a view at 9000 and 10000, two others who meet at 0 from separate views still had one each after a minute on the same spot.
- NOTES.md's two open questions both happen as described, and leave a player on the very edge of the view.
