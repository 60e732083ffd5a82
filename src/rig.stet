// Moves the views from one tick to the next.

import ./doubt { Doubts }
import ./framing { frame }
import ./geometry { Bounds, Vec }
import ./glide { Glide, Pace }
import ./grouping { Grouping }
import ./level { Level }
import ./lining_up { lined_up_shot }
import ./merging { merged }
import ./micros { duration_of }
import ./scene { Player, PlayerId, Scene, is_valid }
import ./seating { Seating }
import ./settings { Settings }
import ./shot { Shot }
import ./tiling { Rect }
import ./track { Track }

pub type Rig {
  pub readonly settings: Settings,
  pub readonly seating: Seating,
  doubts: Doubts,
  rooms: List<Bounds>,
  // One for each player.
  tracks: List<Track>,
  // One for each view.
  pub readonly glides: List<Glide>,
}
  where settings.problem() is none,
    tracks.size == seating.players.size,
    glides.size == seating.grouping.panes.size
  claim every glide in @glides { @settings.allows_scale(glide.shot.scale) }
  claim every view, glide in @glides { holds_view(glide.shot, @seating, view) }

// Each of the view's players is in the shot, which is large enough for them all.
spec fn holds_view(shot: Shot, seating: Seating, view: Int) -> Bool {
  pane = seating.grouping.panes.get(view) else return false
  every a, player in seating.players {
    if seating.grouping.view_of[a] == view {
      player.position.is_in_world()
        and shot.sees(player.position, pane)
        and every b, other in seating.players {
          if seating.grouping.view_of[b] == view {
            shot.spans(player.position, other.position, pane)
          }
        }
    }
  }
}

pub fn Rig.new(settings: Settings) -> Rig {
  require settings.problem() is none

  // The first tick brings the real screen.
  seating = Seating.empty(Rect { x: 0, y: 0, width: 1, height: 1 })
  shot = Shot { center: Vec { x: 0.0, y: 0.0 }, scale: 1.0 / settings.max_zoom }
  Rig {
    settings,
    seating,
    doubts: Doubts.new(),
    rooms: [],
    tracks: [],
    glides: [Glide.resting(shot)],
  }
}

pub spec fn Rig.shadows(self) -> [Vec] { @tracks.map(track => track.stance.shadow) }

spec fn Rig.track_of(self, id: PlayerId) -> Track? {
  if @seating.find(id) is some(place) { @tracks[place] } else { none }
}

pub fn Rig.next(self, screen: Rect, scene: Scene, elapsed: Duration) -> Rig {
  require scene.players.size <= screen.most_panes()
  proved require is_valid(scene), elapsed >= 0s

  claim identical(result.settings, @settings)
  claim identical(
    result.seating,
    @seating.next(
      screen,
      scene.players,
      result.shadows(),
      elapsed,
      @settings.reach(),
      duration_of(@settings.merge_delay),
    ),
  )

  claim every place, player in scene.players {
    if not player.airborne { identical(result.seating.shadows[place], player.position) }
  }

  // A player's track carries on from the one that had their id, wherever they are in the list.
  claim every place, player in scene.players {
    identical(
      result.tracks[place],
      if @track_of(player.id) is some(track) {
        track.next(player, Level { rooms: scene.rooms, earlier: @rooms }, elapsed, @settings)
      } else {
        Track.starting_as(player, scene.rooms)
      },
    )
  }

  places = scene.players.map(player => @seating.find(player.id))
  tracks = List.filled_by(places.size, player => {
    @next_track(places[player], scene.players[player], scene.rooms, elapsed)
  })

  shadows = tracks.map(track => track.stance.shadow)
  prove every shadow in shadows { shadow.is_in_world() }
  merge_delay = duration_of(@settings.merge_delay)
  seating = @seating.next(screen, scene.players, shadows, elapsed, @settings.reach(), merge_delay)
  moves = tracks.map(track => track.move)
  doubts = @doubts.next(@seating, seating, places, moves, elapsed, @settings)
  if scene.players.is_empty() {
    return Rig {
      settings: @settings,
      seating,
      doubts,
      rooms: scene.rooms,
      tracks,
      glides: [@glides[0]],
    }
  }

  grouping = seating.grouping
  positions = seating.positions()
  ease_time = duration_of(@settings.ease_time)
  pace = Pace.over(elapsed, ease_time)

  // The views that will merge soon, if their players stay together.
  upcoming = merged(seating, @settings.reach(), merge_delay - ease_time * 2)
  glides = List.filled_by(grouping.panes.size, view => {
    pane = grouping.panes[view]
    goal = @goal(grouping, upcoming, doubts, view, tracks, scene)
    own_places = grouping.select(places, view)
    cuts = doubts.have_merged_into(view)
      or have_all_teleported(grouping.select(scene.players, view), own_places)
    carried = if cuts { none } else { @carried_glide(own_places, screen, pane) }
    start = carried else Glide.resting(goal)
    @with_players_shown(start.toward(goal, pace), seating, positions, view)
  })

  Rig { settings: @settings, seating, doubts, rooms: scene.rooms, tracks, glides }
}

fn Rig.next_track(self, place: Size?, player: Player, rooms: [Bounds], elapsed: Duration) -> Track {
  require @seating.is_place(place)
  proved require player.position.is_in_world()

  known = place else return Track.starting_as(player, rooms)
  @tracks[known].next(player, Level { rooms, earlier: @rooms }, elapsed, @settings)
}

// A player who had no place in the last tick has joined, which is never a teleport.
fn have_all_teleported(players: [Player], places: [Size?]) -> Bool {
  players.all(player => player.teleported) and places.all(place => place is not none)
}

// Whatever the goal and the easing came to, this last step keeps the view's players in it.
fn Rig.with_players_shown(
  self,
  glide: Glide,
  seating: Seating,
  positions: [Vec],
  view: Size,
) -> Glide {
  require view < seating.grouping.panes.size, 0 < positions.size == seating.players.size
  proved require every place, player in seating.players {
    identical(positions[place], player.position) and player.position.is_in_world()
  }

  proved require seating.grouping.holds_everyone(positions, @settings.reach().without_margins())

  claim holds_view(result.shot, seating, view) and @settings.allows_scale(result.shot.scale)

  glide.showing(seating.grouping.select(positions, view), seating.grouping.panes[view], @settings)
}

fn Rig.goal(
  self,
  grouping: Grouping,
  upcoming: Grouping?,
  doubts: Doubts,
  view: Size,
  tracks: [Track],
  scene: Scene,
) -> Shot {
  require view < grouping.panes.size, 0 < tracks.size == grouping.view_of.size
  require if upcoming is some(later) { later.view_of.size == tracks.size } else { true }

  pane = grouping.panes[view]
  own = grouping.select(tracks, view)
  if upcoming is some(later) {
    later_view = grouping.select(later.view_of, view)[0]
    doubtful = doubts.about(view)
    var all = List<Track>()
    for player, other in grouping.view_of {
      is_coming = later.view_of[player] == later_view and not doubtful.has(other)
      if other == view or is_coming { all.push(tracks[player]) }
    }

    if all.size > own.size {
      return lined_up_shot(own, pane, all, later.panes[later_view], scene, @settings)
    }
  }

  frame(own, pane, scene, @settings).shot
}

// Returns where a view starts this tick, given its players' places in the last. When panes change,
// the picture stays still under them, so that a split only adds a line to it. It's none if that
// wouldn't show any of the players, and then the view has to cut to them.
fn Rig.carried_glide(self, places: [Size?], screen: Rect, pane: Rect) -> Glide? {
  require @seating.are_places(places)

  before = @seating.grouping
  stayed = places.filter_map(place => place)
  var sources = List<Glide>()
  for view, old_pane in before.panes {
    members = stayed.filter(place => before.view_of[place] == view)
    if members.is_empty() { continue }

    if pane == old_pane or screen != before.screen {
      sources.push(@glides[view])
    } else {
      glide = @glides[view].under(old_pane, pane)
      positions = members.map(place => @seating.players[place].position)
      if glide.shot.shows(Bounds.around(positions), pane) { sources.push(glide) }
    }
  }

  if sources.is_empty() { none } else { Glide.mean(sources) }
}
