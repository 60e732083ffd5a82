# Notes

## Open questions about the spec
- **What shape is a room's outline?** It's taken to be an upright rectangle, as a view is. An L-shaped room is two rectangles that overlap.
- **Which wins when the players and the room's edges disagree?** The players. If they can only be held by zooming out past the room's edges, the camera does so.
- **Is it a merge when a player joins the game?** No. They have no view to merge, so they share one at once if they fit in it. A player who's left out of one tick has left, and joins afresh.

## Rules that must always hold
1. The views cover the screen exactly, with no gaps or overlaps.
2. Each player belongs to exactly one view.
3. Views merge only after their players have fit together for the set time.
4. Shaking never shifts the camera's resting position.
5. I can always see my player, however fast I move and however hard the screen shakes.
6. The camera doesn't show what's outside my room, unless it's easing in from elsewhere, the room is too small to fill the view, or that's the only way to show us all.
7. A tick that's refused changes nothing.
