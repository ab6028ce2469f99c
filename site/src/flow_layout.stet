// Lays out the drawing of a record, in which courses are bars on the left, subjects are bars on the
// right, and a ribbon's width is the hours that go from one to the other. Lengths are in pixels.

const most_per_hour = 16.0
const room_for_bars = 240.0
const label_height = 40.0
const gap = 12.0

pub data Bar { top: F64, height: F64 }

// `left` and `right` are where its top edge meets each side.
pub data Ribbon { source: Int, target: Int, hours: Int, left: F64, right: F64, width: F64 }

pub data Flow { sources: List<Bar>, targets: List<Bar>, ribbons: List<Ribbon>, height: F64 }

// `given[source][target]` is a number of hours, and `sizes` has the hours that each target holds.
pub fn lay_out(given: [List<Int>], sizes: [Int]) -> Flow {
  per_hour = min(most_per_hour, room_for_bars / F64(max(1, sizes.sum())))
  left = given.map(row => F64(row.sum()) * per_hour)
  right = sizes.map(hours => F64(hours) * per_hour)
  height = max(left.sum(room_for), right.sum(room_for))
  (sources, targets) = (spread(left, height), spread(right, height))
  Flow { ribbons: ribbons(given, sources, targets, per_hour), sources, targets, height }
}

// A short bar still needs room for its label.
fn room_for(bar_height: F64) -> F64 { max(bar_height, label_height) + gap }

fn spread(bar_heights: [F64], height: F64) -> List<Bar> {
  extra = (height - bar_heights.sum(room_for)) / F64(max(1, bar_heights.size))
  var bars = List<Bar>(), used = 0.0
  for bar_height in bar_heights {
    room = room_for(bar_height) + extra
    bars.push(Bar { top: used + (room - bar_height) / 2.0, height: bar_height })
    used += room
  }

  bars
}

fn ribbons(given: [List<Int>], sources: [Bar], targets: [Bar], per_hour: F64) -> List<Ribbon> {
  var found = List<Ribbon>(), next_right = targets.map(bar => bar.top)
  for source, row in given {
    var left = sources[source].top
    for target, hours in row {
      if hours == 0 { continue }
      width = F64(hours) * per_hour
      found.push(Ribbon { source, target, hours, left, right: next_right[target], width })
      left += width
      next_right[target] += width
    }
  }

  found
}

// Its outline as an SVG path, in a drawing that's 100 wide.
pub fn Ribbon.path(self) -> Text {
  (low_left, low_right) = (@left + @width, @right + @width)
  "M0 {@left} C50 {@left} 50 {@right} 100 {@right} V{low_right} C50 {low_right} 50 {low_left} 0 {low_left} Z"
}
