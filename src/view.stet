// Other ways to draw a scene, in which any way to build it is a way to build the scene. A search
// that loses its way in one may go straight through another.
import ./scene { Column, Scene }
import ./terrain { Job }

pub type View {
  pub readonly scene: Scene,
  columns: List<Column>,  // where each of its columns is in the user's drawing
}

// `source` takes an x,y of the view, and returns that of the drawing.
fn View.new(drawn: Scene, width: Int, rows: Int, source: fn(Int, Int) -> (Int, Int)) -> View {
  columns = List.filled_by(width * rows, column => {
    (x, y) = source(column % width, column / width)
    Column(y * drawn.width + x)
  })

  supply = columns.find(drawn.supply) else panic("every view has the supply point")
  start = columns.map(column => drawn.start[column])
  target = columns.map(column => drawn.target[column])
  View { scene: Scene { width, rows, supply, start, target }, columns }
}

// Takes jobs in the view, and returns the same jobs in the user's drawing.
pub fn View.as_drawn(self, jobs: [Job]) -> List<Job> {
  jobs.map(job => Job { ..job, column: @columns[job.column] })
}

// Returns the views to try, in order. None looks just like the scene, or like an earlier one.
pub fn others(scene: Scene) -> List<View> {
  var views = List<View>()
  for view in [trimmed(scene, 0), trimmed(scene, 1)] + turns(scene) {
    if view.scene != scene and views.all(earlier => earlier.scene != view.scene) {
      views.push(view)
    }
  }

  views
}

// The smallest rectangle with the supply point and every block of both drawings, and a margin round
// that where the site has one. The search cuts the robot off only when it has tried every other use
// of the ground, so spare ground can hide a plan that needs that.
fn trimmed(scene: Scene, margin: Int) -> View {
  var left = scene.width, top = scene.rows, right = 0, bottom = 0
  for column, height in scene.target {
    if height == 0 and scene.start[column] == 0 and column != scene.supply { continue }
    (x, y) = (column % scene.width, column / scene.width)
    (left, right) = (min(left, x - margin), max(right, x + 1 + margin))
    (top, bottom) = (min(top, y - margin), max(bottom, y + 1 + margin))
  }

  (left, top) = (max(left, 0), max(top, 0))
  (width, rows) = (min(right, scene.width) - left, min(bottom, scene.rows) - top)
  View.new(scene, width, rows, (x, y) => (left + x, top + y))
}

// The scene in each of its eight orientations. Of ramps that cost the same, the search takes the
// first in reading order, and on a tight site that one may lead nowhere.
fn turns(scene: Scene) -> List<View> {
  var views = List<View>()
  for is_transposed in [false, true] {
    (width, rows) = if is_transposed {
      (scene.rows, scene.width)
    } else {
      (scene.width, scene.rows)
    }

    for (flips_x, flips_y) in [(false, false), (false, true), (true, false), (true, true)] {
      views.push(View.new(scene, width, rows, (across, down) => {
        (x, y) = if is_transposed { (down, across) } else { (across, down) }
        (
          if flips_x { scene.width - 1 - x } else { x },
          if flips_y { scene.rows - 1 - y } else { y },
        )
      }))
    }
  }

  views
}
