// Moves the views from one tick to the next.

import ./doubt { Doubts }
import ./framing { frame }
import ./geometry { Bounds, Vec }
import ./glide { Glide, Pace }
import ./grouping { Grouping }
import ./level { Level }
import ./lining_up { lined_up_shot }
import ./merging { merged }
import ./micros { duration_of }
import ./scene { Player, PlayerId, Scene, is_valid }
import ./seating { Seating }
import ./settings { Settings }
import ./shot { Shot }
import ./tiling { Rect }
import ./track { Track }

pub type Rig {
  pub readonly settings: Settings,
  pub readonly seating: Seating,
  doubts: Doubts,
  rooms: List<Bounds>,
  // One for each player.
  tracks: List<Track>,
  // One for each view.
  pub readonly glides: List<Glide>,
}
  where settings.problem() is none,
    tracks.size == seating.players.size,
    glides.size == seating.grouping.panes.size
  claim every glide in @glides { @settings.allows_scale(glide.shot.scale) }
  claim every view, glide in @glides { holds_view(glide.shot, @seating, view) }

// Each of the view's players is in the shot, which is large enough for them all.
spec fn holds_view(shot: Shot, seating: Seating, view: Int) -> Bool {
  pane = seating.grouping.panes.get(view) else return false
  every a, player in seating.players {
    if seating.grouping.view_of[a] == view {
      player.position.is_in_world()
        and shot.sees(player.position, pane)
        and every b, other in seating.players {
          if seating.grouping.view_of[b] == view {
            shot.spans(player.position, other.position, pane)
          }
        }
    }
  }
}

pub fn Rig.new(settings: Settings) -> Rig {
  require settings.problem() is none

  // The first tick brings the real screen.
  seating = Seating.empty(Rect { x: 0, y: 0, width: 1, height: 1 })
  shot = Shot { center: Vec { x: 0.0, y: 0.0 }, scale: 1.0 / settings.max_zoom }
  Rig {
    settings,
    seating,
    doubts: Doubts.new(),
    rooms: [],
    tracks: [],
    glides: [Glide.resting(shot)],
  }
}

pub spec fn Rig.shadows(self) -> [Vec] { @tracks.map(track => track.stance.shadow) }

spec fn Rig.track_of(self, id: PlayerId) -> Track? {
  if @seating.find(id) is some(place) { @tracks[place] } else { none }
}

// Follows the players, seats them in views, updates the doubts about merges, and moves the views.
pub fn Rig.next(self, screen: Rect, scene: Scene, elapsed: Duration) -> Rig {
  require scene.players.size <= screen.most_panes()
  proved require is_valid(scene), elapsed >= 0s

  claim identical(result.settings, @settings)
  claim identical(
    result.seating,
    @seating.next(
      screen,
      scene.players,
      @seating.places_of(scene.players),
      result.shadows(),
      elapsed,
      @settings.reach(),
      duration_of(@settings.merge_delay),
    ),
  )

  claim every place, player in scene.players {
    if not player.airborne { identical(result.seating.shadows[place], player.position) }
  }

  // A player's track carries on from the one that had their id, wherever they are in the list.
  claim every place, player in scene.players {
    identical(
      result.tracks[place],
      if @track_of(player.id) is some(track) {
        track.next(player, Level { rooms: scene.rooms, earlier: @rooms }, elapsed, @settings)
      } else {
        Track.starting_as(player, scene.rooms)
      },
    )
  }

  places = @seating.places_of(scene.players)
  tracks = @next_tracks(scene, places, elapsed)

  shadows = tracks.map(track => track.stance.shadow)
  prove every shadow in shadows { shadow.is_in_world() }
  (reach, delay) = (@settings.reach(), duration_of(@settings.merge_delay))
  seating = @seating.next(screen, scene.players, places, shadows, elapsed, reach, delay)

  moves = tracks.map(track => track.move)
  doubts = @doubts.next(@seating, seating, places, moves, elapsed, @settings)
  glides = @next_glides(Turn { scene, places, tracks, seating, doubts }, elapsed)
  Rig { settings: @settings, seating, doubts, rooms: scene.rooms, tracks, glides }
}

fn Rig.next_tracks(self, scene: Scene, places: [Size?], elapsed: Duration) -> List<Track> {
  require places.size == scene.players.size, @seating.are_places(places)
  proved require scene.players.all(player => player.position.is_in_world())

  List.filled_by(places.size, player => {
    @next_track(places[player], scene.players[player], scene.rooms, elapsed)
  })
}

fn Rig.next_track(self, place: Size?, player: Player, rooms: [Bounds], elapsed: Duration) -> Track {
  require @seating.is_place(place)
  proved require player.position.is_in_world()

  known = place else return Track.starting_as(player, rooms)
  @tracks[known].next(player, Level { rooms, earlier: @rooms }, elapsed, @settings)
}

// What's known of a tick once the players have been followed and seated.
type Turn {
  scene: Scene,
  // Each player's place in the last tick, and their track in this one.
  places: [Size?],
  tracks: [Track],
  seating: read Seating,
  doubts: read Doubts,
} where scene.players.size == places.size == tracks.size == seating.players.size

fn Rig.next_glides(self, turn: Turn, elapsed: Duration) -> List<Glide> {
  require @seating.are_places(turn.places)
  proved require turn.seating.players.all(player => player.position.is_in_world())
  proved require turn.seating.grouping.holds_everyone(
    turn.seating.positions(),
    @settings.reach().without_margins(),
  )

  claim result.size == turn.seating.grouping.panes.size
  claim every view, glide in result {
    holds_view(glide.shot, turn.seating, view) and @settings.allows_scale(glide.shot.scale)
  }

  seating = turn.seating
  if seating.players.is_empty() { return [@glides[0]] }

  // Showing this once, and not in the closure for each view, keeps the proof quick.
  positions = seating.positions()
  prove every place, player in seating.players {
    identical(positions[place], player.position) and player.position.is_in_world()
  }

  prove seating.grouping.holds_everyone(positions, @settings.reach().without_margins())

  ease_time = duration_of(@settings.ease_time)
  pace = Pace.over(elapsed, ease_time)

  // The views that will merge soon, if their players stay together.
  upcoming = merged(seating, @settings.reach(), duration_of(@settings.merge_delay) - ease_time * 2)
  List.filled_by(seating.grouping.panes.size, view => {
    goal = turn.goal(view, upcoming, @settings)
    start = @start_of_glide(turn, view) else Glide.resting(goal)
    @with_players_shown(start.toward(goal, pace), seating, positions, view)
  })
}

// Where a view should come to rest, or else where it lines up with those that it's about to join.
fn Turn.goal(self, view: Size, upcoming: Grouping?, settings: Settings) -> Shot {
  require view < @seating.grouping.panes.size, not @tracks.is_empty()
  require if upcoming is some(later) { later.view_of.size == @tracks.size } else { true }

  grouping = @seating.grouping
  pane = grouping.panes[view]
  own = grouping.select(@tracks, view)
  if upcoming is some(later) {
    later_view = grouping.select(later.view_of, view)[0]
    doubtful = @doubts.about(view)
    var all = List<Track>()
    for player, other in grouping.view_of {
      is_coming = later.view_of[player] == later_view and not doubtful.has(other)
      if other == view or is_coming { all.push(@tracks[player]) }
    }

    if all.size > own.size {
      return lined_up_shot(own, pane, all, later.panes[later_view], @scene, settings)
    }
  }

  frame(own, pane, @scene, settings).shot
}

// Where a view starts this tick. It's none if the view cuts straight to its goal.
fn Rig.start_of_glide(self, turn: Turn, view: Size) -> Glide? {
  require view < turn.seating.grouping.panes.size, @seating.are_places(turn.places)

  if turn.doubts.have_merged_into(view) { return none }

  grouping = turn.seating.grouping
  places = grouping.select(turn.places, view)
  if have_all_teleported(grouping.select(turn.scene.players, view), places) { return none }

  @carried_glide(places, grouping.screen, grouping.panes[view])
}

// A player who had no place in the last tick has joined, which is never a teleport.
fn have_all_teleported(players: [Player], places: [Size?]) -> Bool {
  players.all(player => player.teleported) and places.all(place => place is not none)
}

// Carries a view's motion over, given its players' places in the last tick. When panes change, the
// picture stays still under them, so that a split only adds a line to it. It's none if that
// wouldn't show any of the players, and then the view has to cut to them.
fn Rig.carried_glide(self, places: [Size?], screen: Rect, pane: Rect) -> Glide? {
  require @seating.are_places(places)

  before = @seating.grouping
  stayed = places.filter_map(place => place)
  var sources = List<Glide>()
  for view, old_pane in before.panes {
    members = stayed.filter(place => before.view_of[place] == view)
    if members.is_empty() { continue }

    if pane == old_pane or screen != before.screen {
      sources.push(@glides[view])
    } else {
      glide = @glides[view].under(old_pane, pane)
      positions = members.map(place => @seating.players[place].position)
      if glide.shot.shows(Bounds.around(positions), pane) { sources.push(glide) }
    }
  }

  if sources.is_empty() { none } else { Glide.mean(sources) }
}

// Whatever the goal and the easing came to, this last step keeps the view's players in it.
fn Rig.with_players_shown(
  self,
  glide: Glide,
  seating: Seating,
  positions: [Vec],
  view: Size,
) -> Glide {
  require view < seating.grouping.panes.size, 0 < positions.size == seating.players.size
  proved require every place, player in seating.players {
    identical(positions[place], player.position) and player.position.is_in_world()
  }

  proved require seating.grouping.holds_everyone(positions, @settings.reach().without_margins())

  claim holds_view(result.shot, seating, view) and @settings.allows_scale(result.shot.scale)

  glide.showing(seating.grouping.select(positions, view), seating.grouping.panes[view], @settings)
}
