// Where the robot can walk and work, in plain terms, for the claims about bitboards.
import ./bits { has_bit, have_all, have_bit }
import ./scene { Scene, Side }
import ./terrain { Job, Work }

// Which columns are next to which.
pub spec data Floor { width: Side, size: Int }

pub spec fn floor_of(scene: Scene) -> Floor {
  Floor { width: scene.width, size: scene.target.size }
}

pub spec fn Floor.has_east(self, column: Int) -> Bool {
  0 <= column < @size - 1 and (column + 1) % @width != 0
}

pub spec fn Floor.has_south(self, column: Int) -> Bool { 0 <= column < @size - @width }

pub spec fn Floor.joins(self, a: Int, b: Int) -> Bool {
  (b == a + 1 and @has_east(a))
    or (a == b + 1 and @has_east(b))
    or (b == a + @width and @has_south(a))
    or (a == b + @width and @has_south(b))
}

pub spec data Ground { floor: Floor, heights: List<Int> }

pub spec fn Ground.height(self, column: Int) -> Int { @heights.get(column) else 0 }

pub spec fn Ground.rise(self, from: Int, to: Int) -> Int { @height(to) - @height(from) }

pub spec fn Ground.after(self, job: Job) -> Ground {
  claim result.floor == @floor
  claim if job.column < @heights.size {
    every column: Int {
      result.height(column)
        == @height(column) + if column == job.column { job.work.change } else { 0 }
    }
  }

  if job.column >= @heights.size { return self }
  Ground {
    ..self,
    heights: @heights.with_item_at(job.column, @heights[job.column] + job.work.change),
  }
}

pub spec fn Ground.can_step(self, from: Int, to: Int) -> Bool {
  @floor.joins(from, to) and -1 <= @rise(from, to) <= 1
}

pub spec fn Ground.can_step_east(self, from: Int) -> Bool {
  @floor.has_east(from) and -1 <= @rise(from, from + 1) <= 1
}

pub spec fn Ground.can_step_south(self, from: Int) -> Bool {
  @floor.has_south(from) and -1 <= @rise(from, from + @floor.width) <= 1
}

pub spec fn Ground.is_walk(self, path: [Int]) -> Bool {
  every i in 1..path.size { @can_step(path[i - 1], path[i]) }
}

pub spec fn Ground.can_walk(self, from: Int, to: Int) -> Bool {
  any path: List<Int> {
    @is_walk(path) and path.first() == from and path.last() == to
  }
}

pub spec fn Ground.can_work_from(self, stand: Int, work: Work, column: Int) -> Bool {
  @floor.joins(stand, column) and @rise(stand, column) == Int(work is :remove)
}

pub spec fn Ground.has_stand(self, work: Work, column: Int) -> Bool {
  any stand in 0..@floor.size { @can_work_from(stand, work, column) }
}

pub spec fn Ground.can_get_at(self, robot: Int, work: Work, column: Int) -> Bool {
  any stand in 0..@floor.size {
    @can_walk(robot, stand) and @can_work_from(stand, work, column)
  }
}

// No step leads out of these columns.
pub spec fn Ground.encloses(self, columns: [u64]) -> Bool {
  every from in 0..@floor.size {
    every to in 0..@floor.size {
      if have_bit(columns, from) and @can_step(from, to) { have_bit(columns, to) }
    }
  }
}

// Any step that leads out of these columns starts in one of the given words.
pub spec fn Ground.leaks_only_from(self, columns: [u64], words: u64) -> Bool {
  every from in 0..@floor.size {
    every to in 0..@floor.size {
      if have_bit(columns, from) and @can_step(from, to) {
        have_bit(columns, to) or has_bit(words, from / 64)
      }
    }
  }
}

// There's no way to enclose the start without these columns.
pub spec fn Ground.leads_to<n>(self, start: Int, columns: [u64; n]) -> Bool {
  every other: [u64; n] {
    if have_bit(other, start) and @encloses(other) { have_all(other, columns) }
  }
}

// These are all the columns that the robot can walk to from the start, and no others.
pub spec fn Ground.is_region<n>(self, start: Int, columns: [u64; n]) -> Bool {
  have_bit(columns, start) and @encloses(columns) and @leads_to(start, columns)
}

// However far the robot walks, it stays within such columns.
pub proof fn walks_stay_inside(ground: Ground, start: Int, columns: [u64]) {
  require have_bit(columns, start), ground.encloses(columns)
  claim every to: Int {
    if ground.can_walk(start, to) { have_bit(columns, to) }
  }

  prove every path: List<Int> {
    if ground.is_walk(path) and path.first() == start { have_bit(columns, path[path.size - 1]) }
  } by {
    prove every i in 0..path.size { have_bit(columns, path[i]) }
  }
}

// The robot can step onto any column that it can work on.
pub proof fn work_is_inside(ground: Ground, start: Int, columns: [u64]) {
  require have_bit(columns, start), ground.encloses(columns)
  claim every column: Int {
    if ground.can_get_at(start, :place, column) or ground.can_get_at(start, :remove, column) {
      have_bit(columns, column)
    }
  }

  walks_stay_inside(ground, start, columns)
}
