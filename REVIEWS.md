# Reviews

## 2027-01-07, of 6e67146
I called the built library from C++, with cases by hand and over 50,000 generated games. Those covered rooms in rows, grids and heaps, several screens and settings, jumps, fidgets, teleports, shakes, ticks of no time, and shuffled lists. I also tried moving rooms, 1,080 players (under 3 s a tick), 90,000 rooms (2 ms), two million ticks (no growth in memory) and README.md's sample. Nothing crashed, nobody left their view, views came to rest when their scene stopped changing, and no jump moved a view that had room for it.

Unless it says otherwise, a case has the default settings, a 1920 by 1080 screen, no rooms, ticks of 10 ms, and players on the ground. A lone number is an x, with y at 0.

### Bugs, worst first
1. **A fidget swings both halves of a split screen.**
   - Input: A is at 0 and B at 2000. On tick 1 B moves to 1495, and they rest for 10 s. Then A steps between 0 and 10 every half second, well inside their dead zone of 24.
   - Right: neither view moves. SPEC.md says that the camera "ignores small fidgets", and README.md that they go "unnoticed". NOTES.md has views line up before they merge, but these never merge. With B at 1520, nothing moves.
   - Seen: on every step, A's center swings between 28 and 291, B's between 1491 and 1228, and both zooms between 1.45 and 1.12, for as long as A keeps it up. Random fidgets swung a split view by over 100 units 643 times in 15,000 games.
2. **A player loses a lift that they're standing in.**
   - Input: the rooms are a hall from (0, 0) to (1920, 2160), and a lift from (1620, 1860) to (1920, 2160). A player starts at (1700, 2150). From tick 1, the player and the lift both rise by 0.5 a tick.
   - Right: the view stays on the lift, with its center's x at 1770, as it does if the lift waits a second before it leaves. The player stands in the lift on every tick, and NOTES.md says that a room that moves stays the same room.
   - Seen: on tick 21 the view sets off for the hall. Its x is 1288 on tick 96, and then it swings back. Walking into a lift that leaves at once does the same.
   - The reverse happens too. A player has stood at (1700, 1500) in that hall for 5 s. A room from (1620, 1000) to (1920, 1300) comes down by 6 a tick, and covers them for half a second. By README.md, a change with no push takes a second, but the view's x goes from 1280 to 1716.
3. **The order of the players' list changes the views.**
   - Input: players 1 to 4 stand still at 1300, 400, 2900 and 3800, and are listed as 4, 3, 2, 1. After 10 s, the game reverses the list every half second.
   - Right: nothing moves. camera.h takes the players "in any order", and nobody has moved.
   - Seen: player 4's center swings between 3520 and 3773, and the zooms of 3 and 4 between 1.15 and 1.46, without end. If the list is reversed just once, the four views become three. Among four players at random on one floor, the order changed the number of views in 97 of 6,000 games. It never did among three.
4. **A view rests outside the rooms, though the room between its players would fill it.**
   - Input: a hall from (0, 0) to (1920, 1080) has two alcoves inside it, from (400, 880) to (700, 1080), and from (1200, 880) to (1500, 1080). The players are at (550, 1000) and (1350, 1000).
   - Right: the center's y is 720, as it is when the second player stands at (1150, 1000), out of their alcove. Rule 6 counts the players' rooms "and any between them", and the hall is large enough.
   - Seen: it rests at (950, 980), and 36% of the picture is below the hall's floor.
5. **Rounding picks between two rooms of the same size.**
   - Input: a game in meters, with zooms of 100 and 150, a `margin` of 1.2 and a `dead_zone` of 0.24 by 0.48. The rooms are from (0, 10.8) to (19.2, 21.6), and from (0, 21.6) to (19.2, 32.4). A player stands on the upper one's floor, at (9, 21.6).
   - Right: the center is (9, 18). By NOTES.md the higher of two rooms of the same area wins, and it does with all the lengths a hundred times larger. As doubles, these two heights differ only by rounding.
   - Seen: it rests at (9, 25.2), on the room below, with the player on its top edge. Three of eight such floors in a tower did so.
6. **A newcomer who doesn't fit doesn't always get their own view.** This one is small, and it may be the note that should change.
   - Input: A at 0 and B at 1500 share a view. C joins at 1800, which is too far to fit in it.
   - Right: by NOTES.md, "they get their own".
   - Seen: C shares with B at once, and A is split off.

### For the owner to decide
These follow NOTES.md or README.md, but could hurt a player.
- **Should lining up keep a player's margin?** A is at 0, and B respawns at -50 from 5000. B's view cuts with B on its very edge, and stays so for the second until the merge. A slides to the edge of theirs.
- **Should a step in from outdoors count as a fidget, as rule 9 suggests?** A player at (-5, 500) steps 10 units into a room from (0, 0) to (1920, 1080) for one tick, and back. The view swings 640 units, and rests with them on its edge until their next push.
- **Should the smallest room win where the camera then shows what's outside?** In an L made of a hall from (0, 0) to (4000, 1080) and a shaft from (0, -2000) to (400, 1080), a player at (200, 1000) has 34% of their picture outside both. And a player whose position is at their feet, exactly on a floor, gets the room below if that's smaller.
- **Should a jump through a doorway count as a push?** If the jumper and their shadow pass into different rooms, and they drop straight down at the end, they land 185 units into the next room and stay on the picture's edge for a second.
- **Should a merge wait without limit?** With two players sharing a view at 9000 and 10000, two others who meet at 0 from separate views still had one each after a minute on the same spot.
- NOTES.md's two open questions both happen as described, and leave a player on the very edge of the view.

## 2027-01-07, second review, of 35987ae
The code is the same as above, so I looked where that review didn't: points of interest, players who join and leave, changes of screen size, uneven ticks, an `ease_time` of 0, margins smaller than the dead zone, and shared views that barely fit their rooms. I called the library from C++, by hand and with generated scenes and games.

These showed nothing wrong: mirroring a level, changing its units, shuffling its rooms and points of interest, four cameras on four threads, one camera passed between threads, a 64 KB fiber, and a caller that traps on floats or changes their rounding. Moving a whole level 9e8 units away changed 4 games of 1,500, by at most 21 units, and I didn't find out why. `stet release` passes, and its library showed the same five bugs.

The cases have the same defaults as above.

### Bugs, worst first
1. **A point of interest takes a shared view far outside its rooms.**
   - Input: the rooms are from (0, 0) to (1600, 800), and from (1600, 0) to (3400, 1400). The players rest at (450, 400) and (1650, 400), where their margins need 1% of the picture to be outside. Then a point of interest appears in the second room at (1950, 1150), with a radius of 2000 and a weight of 1.
   - Right: no more than that 1% is outside. By NOTES.md, points of interest "never split it or take it out of its rooms". With the first player at (500, 400), the same point leaves the view wholly inside.
   - Seen: the view goes from (1050, 405) to rest at (1200, 775), with 35% of the picture outside.
2. **With a margin smaller than the dead zone, a fidget swings a shared view.**
   - Input: `margin` is 32. The rooms are from (0, 0) to (2800, 800), and from (600, 800) to (2000, 2400). A is at (810, 240) and B at (650, 960). Every half second, A steps between a y of 240 and 200, inside their dead zone of 48.
   - Right: the view gives the 8 units that keep A in it, and no more, since the camera "ignores small fidgets". With no rooms, its center moves by 4, and only in y.
   - Seen: the center's x swings between 779 and 1248 on every step. There's one view throughout, and nobody crosses a threshold. Generated scenes did the same with the default margin and a dead zone of 160 by 160.
3. **With an `ease_time` of 0, a steady walk shakes the picture.**
   - Input: `ease_time` is 0, which camera.h allows. A player walks right on whole units, so that on tick t their x is 1.5 t, rounded down.
   - Right: the view goes steadily right, as the player does. No shake was asked for.
   - Seen: on ticks 101 to 104 the player is at 151, 153, 154 and 156, and the center is at 187, 249, 190 and 252, and so on. In a game that ticks the camera at 120 Hz, and moves a player by 5 on every other tick, it goes back and forth by 320 units. With an `ease_time` of 20 ms, that's still 56.
4. **A point of interest that can't be shown hides one that can.**
   - Input: the rooms are from (0, 0) to (4000, 720), and from (-2000, 0) to (0, 720). A player is at (700, 600). A lever at (1400, 600) has a radius of 1500, and a boss behind the wall at (-300, 600) has one of 2000. Both have a weight of 1, and are at their full pull.
   - Right: the lever is in view, as it is with no boss, when the center's x is 1050. camera.h has it "framed like a player, if the view has room", and the room's edge rules out showing the boss.
   - Seen: the view rests on x from 0 to 1280, and shows neither. With no rooms, a player at 0, a lever at 400 (radius 1000) and a boss at -2000 (radius 4000), it shows neither too.
5. **Views that a smaller screen splits don't cut to their players.**
   - Input: A at 0 and B at 1600 share a view, and then the screen becomes 1280 by 720.
   - Right: the two views cut to 0 and 1600. By NOTES.md, when panes change, a view cuts if its picture wouldn't still show its players. Each pane is 640 wide, and the old center is 800 units from either player.
   - Seen: the centers are 306 and 1294, with each player on the screen's very edge, and the views slide for most of a second.

### For the owner to decide
These follow NOTES.md or README.md, or are left open by them, but could hurt a player.
- **Should a doorway's own room take the view?** README.md advises giving it one. Take halls from (0, 0) to (1920, 1080) and from (2000, 0) to (3920, 1080), and a doorway from (1920, 880) to (2000, 1080). A lone player who walks through by 2 a tick, at a y of 1070, has the view dip by 220 units, until a third of the picture is outside the rooms.
- **When the margins don't quite fit in the rooms, should the view show as little outside as it can?** Take a hall from (0, 0) to (3000, 1000) and a shaft from (1100, 1000) to (2400, 3000). Players at (1250, 720) and (1250, 1200) get a view that's wholly inside. With the second 20 units lower, it rests 490 units to the left, with 18% outside, where under 1% would do.
- **Should looking down a fall come before a point of interest?** A player falls from (0, 0), with a y of 0.05 t² on tick t, under a point at (0, -600) with a radius of 3000 and a weight of 1. They're on the picture's bottom edge for 36 of 150 ticks. With no such point, they're never lower than 647 pixels of the 1080.
- **Should one player's leaving split two others?** Players stand at 0, 5000, 5900 and (5400, 3000), and the middle two share a view. When the last leaves, those two are split and stay so, and there are three views still.
- **Should a pane that grows keep to its room?** In a hall from (0, 0) to (4000, 1080), a player at (100, 1000) has the right half of the screen, having passed the other player. When that one leaves, half of the picture is outside the hall, and it slides for over half a second.
- **Should panes swap before a merge, if their players have passed each other?** A is at 0 in the left pane, and B walks from -3000 to -600 by 5 a tick in the right one. On the tick of the merge, each leaps over 1,100 pixels across the screen, and they change sides.
- **Should two who join side by side share a view?** With players at 0 and 5000, two who join together at 2490 and 2510 get a quarter of the screen each for a second.
- **Should a move on a tick of no time count toward looking ahead?** A game that reports each move with no time, and then ticks again with the time, gets no look-ahead at all.
