// Other ways to draw a scene. The robot's rules are the same in each, so a way to build one is a
// way to build the scene. But ramps that cost the same are chosen by where they're drawn, so a
// search that loses its way in one view may go straight through another.
import ./scene { Column, Scene }
import ./terrain { Job }

pub type View {
  pub readonly scene: Scene,
  columns: List<Column>,  // where each of its columns is in the user's drawing
}

// `source` takes an x,y of the view, and returns that of the drawing.
fn View.new(drawn: Scene, width: Int, rows: Int, source: fn(Int, Int) -> (Int, Int)) -> View {
  columns = List.filled_by(width * rows, column => {
    (x, y) = source(column % width, column / width)
    Column(y * drawn.width + x)
  })

  supply = columns.find(drawn.supply) else panic("every view has the supply point")
  start = columns.map(column => drawn.start[column])
  target = columns.map(column => drawn.target[column])
  View { scene: Scene { width, rows, supply, start, target }, columns }
}

// Takes jobs in the view, and returns the same jobs in the user's drawing.
pub fn View.as_drawn(self, jobs: [Job]) -> List<Job> {
  jobs.map(job => Job { ..job, column: @columns[job.column] })
}

// Returns the views to try, in order. None looks just like the scene, or like an earlier one.
pub fn others(scene: Scene) -> List<View> {
  var views = List<View>()
  for view in turns(scene) {
    if view.scene != scene and views.all(earlier => earlier.scene != view.scene) {
      views.push(view)
    }
  }

  views
}

// The scene in each of its eight orientations.
fn turns(scene: Scene) -> List<View> {
  var views = List<View>()
  for is_transposed in [false, true] {
    (width, rows) = if is_transposed {
      (scene.rows, scene.width)
    } else {
      (scene.width, scene.rows)
    }

    for (flips_x, flips_y) in [(false, false), (false, true), (true, false), (true, true)] {
      views.push(View.new(scene, width, rows, (across, down) => {
        (x, y) = if is_transposed { (down, across) } else { (across, down) }
        (
          if flips_x { scene.width - 1 - x } else { x },
          if flips_y { scene.rows - 1 - y } else { y },
        )
      }))
    }
  }

  views
}
