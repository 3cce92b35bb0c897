// A plain version of the site, written from the spec, for the tests to compare with. It has no
// bitboards, and calls none of the program's code.
import ./scene { Scene }

pub fn flat_scene(width: Int, rows: Int, supply: Int = 0) -> Scene {
  Scene { width, rows, supply, target: List.filled(width * rows, u8(0)) }
}

pub fn neighbors(scene: Scene, column: Int) -> List<Int> {
  (x, y) = (column % scene.width, column / scene.width)
  [(x, y - 1), (x - 1, y), (x + 1, y), (x, y + 1)]
    .filter(((across, down)) => 0 <= across < scene.width and 0 <= down < scene.rows)
    .map(((across, down)) => down * scene.width + across)
}

// Returns, in order, the columns that are reached by steps whose rise passes the test.
pub fn reachable(scene: Scene, heights: [u8], start: Int, can_step: fn(Int) -> Bool) -> List<Int> {
  var found: List<Int> = [start], done = 0
  while done < found.size {
    from = found[done]
    for to in neighbors(scene, from) {
      if can_step(Int(heights[to]) - heights[from]) { found.push_unique(to) }
    }

    done += 1
  }

  found.sorted()
}
