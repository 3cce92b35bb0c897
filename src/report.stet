// A plan as text.
import ./plan { Plan, Step }
import ./scene { Scene }

// The listing is passed on in pieces, each for this many steps, so that it's never held whole.
const steps_per_piece = 8192

// A step prints at most "\nremove 63,63\n", and a label is stored as a whole word.
const max_bytes_per_step = 16

// Up to eight bytes of text, which can be stored with one instruction.
data Label { word: u64, size: u8 }

fn label(text: Str) -> Label {
  var word: u64 = 0
  for i, byte in text.bytes { word |= u64(byte) << (8 * i) }
  Label { word, size: u8(text.size) }
}

const line_end = label("\n")
const walk_verb = label("walk")
const fetch_line = label("fetch\n")
const return_line = label("return\n")
const place_verb = label("place")
const remove_verb = label("remove")

inline fn Label.then(self, next: Label) -> Label {
  Label { word: @word | (next.word << (8 * Int(@size))), size: @size + next.size }
}

// Returns " x,y" for each column.
fn column_labels(scene: Scene) -> List<Label> {
  across = List.filled_by(scene.width, x => label(" {x},"))
  var labels = List<Label>()
  for y in 0..scene.rows {
    down = label("{y}")
    for start in across { labels.push(start.then(down)) }
  }

  labels
}

inline fn put(edit buffer: [u8], edit size: Size, text: Label) {
  buffer.store_le64(size, text.word)
  size += text.size
}

// Each step has a line, except that the steps of a walk share one.
pub fn write_listing<E>(plan: Plan, write: fn([u8]) fails E) {
  columns = column_labels(plan.scene)
  var buffer = List.filled((min(plan.steps.size, steps_per_piece) + 1) * max_bytes_per_step, u8(0))
  var is_walking = false
  for steps in plan.steps.chunks(steps_per_piece) {
    size = format(steps, columns, edit is_walking, edit buffer)
    write(buffer[..size])
  }

  if is_walking { write("\n") }
}

// Returns how much of the buffer it filled.
fn format(steps: [Step], columns: [Label], edit is_walking: Bool, edit buffer: [u8]) -> Size {
  var size: Size = 0, is_in_walk = is_walking
  for step in steps {
    if step is :walk(to) {
      if not is_in_walk { put(edit buffer, edit size, walk_verb) }
      put(edit buffer, edit size, columns[to])
      is_in_walk = true
      continue
    }

    if is_in_walk { put(edit buffer, edit size, line_end) }
    is_in_walk = false
    match step {
      :walk(_) => {}
      :fetch => put(edit buffer, edit size, fetch_line)
      :give_back => put(edit buffer, edit size, return_line)
      :place(column) | :remove(column) => {
        put(edit buffer, edit size, if step is :place(_) { place_verb } else { remove_verb })
        put(edit buffer, edit size, columns[column].then(line_end))
      }
    }
  }

  is_walking = is_in_walk
  size
}

pub fn summary(plan: Plan, state_count: Int) -> Text {
  blocks = plan.scene.block_count().with_commas()
  scaffolding = plan.steps.count(step => step is :remove(_)).with_commas()
  walked = plan.steps.count(step => step is :walk(_)).with_commas()
  "checked: blocks {blocks}, scaffolding {scaffolding}, steps walked {walked}, states {state_count.with_commas()}"
}
