// Lemmas about fitting in a pane, and about counting views.

part of grouping

proof fn still_fits_across(pixels: Pixels, more: Pixels, reach: Reach, distance: F64) {
  require pixels <= more, is_sane(reach, []), fits_across(pixels, reach, distance)

  claim fits_across(more, reach, distance)
}

proof fn still_fit_in(pane: Rect, larger: Rect, reach: Reach, a: Vec, b: Vec) {
  require pane.width <= larger.width, pane.height <= larger.height
  require is_sane(reach, []), fit_in(pane, reach, a, b)

  claim fit_in(larger, reach, a, b)

  // The same holds in each of the four directions.
  still_fits_across(pane.width, larger.width, reach, a.x - b.x)
  still_fits_across(pane.width, larger.width, reach, b.x - a.x)
  still_fits_across(pane.height, larger.height, reach, a.y - b.y)
  still_fits_across(pane.height, larger.height, reach, b.y - a.y)
}

// Those who fit in their pane would fit in the whole screen.
pub proof fn screen_holds_everyone(grouping: Grouping, points: [Vec], reach: Reach) {
  require is_sane(reach, []), grouping.holds_everyone(points, reach)

  claim every a in 0..points.size, b in 0..points.size {
    if grouping.view_of[a] == grouping.view_of[b] {
      fit_in(grouping.screen, reach, points[a], points[b])
    }
  } by {
    still_fit_in(grouping.panes[grouping.view_of[a]], grouping.screen, reach, points[a], points[b])
  }
}

// Players with different labels are in different views, so there are as many views as labels.
proof fn has_a_view_for_each(grouping: Grouping, labels: [Size], count: Int) {
  require count >= 0, grouping.view_of.size == labels.size
  require every label in 0..count { labels.has(label) }
  require every a in 0..labels.size, b in 0..labels.size {
    if grouping.view_of[a] == grouping.view_of[b] { labels[a] == labels[b] }
  }

  claim count <= grouping.panes.size

  pigeonhole_in_range(
    range_list(0, count),
    label => view_with_label(grouping, labels, label),
    0,
    grouping.panes.size,
  )
}

spec fn view_with_label(grouping: Grouping, labels: [Size], label: Int) -> Int {
  grouping.view_of.get(labels.find_where(each => each == label) else 0) else 0
}
