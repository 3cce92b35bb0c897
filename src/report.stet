// A plan as text.
import io
import ./plan { Plan, Step }
import ./scene { Scene, Side, blocks_above }

// What's printed. Each step has a line, except that the steps of a walk share one.
pub spec fn listing(width: Side, steps: [Step]) -> [u8] {
  text_so_far(width, steps) + if ends_in_walk(steps) { "\n" } else { "" }
}

spec fn text_so_far(width: Side, steps: [Step]) -> [u8] {
  last = steps.last() else return []
  earlier = steps[..steps.size - 1]
  text_so_far(width, earlier) + text_of(width, last, ends_in_walk(earlier))
}

spec fn ends_in_walk(steps: [Step]) -> Bool { steps.last() is some(:walk(_)) }

spec fn text_of(width: Side, step: Step, is_in_walk: Bool) -> [u8] {
  walk_end = if is_in_walk { "\n" } else { "" }
  match step {
    :walk(to) => (if is_in_walk { "" } else { "walk" }) + name_of(width, to)
    :fetch => walk_end + "fetch\n"
    :give_back => walk_end + "return\n"
    :place(on) => walk_end + "place" + name_of(width, on) + "\n"
    :remove(from) => walk_end + "remove" + name_of(width, from) + "\n"
  }
}

spec fn name_of(width: Side, column: Size) -> [u8] {
  " " + decimal(column % width) + "," + decimal(column / width)
}

// The listing is printed in pieces, each for this many steps, so that it's never held whole.
const steps_per_piece = 8192

// A step prints at most "\nremove 63,63\n", and a label is stored as a whole word.
const max_bytes_per_step = 16

// Up to eight bytes of text, which can be stored with one instruction.
data Label { word: u64, size: u8 }

spec fn Label.spells(self, text: [u8]) -> Bool {
  @size == text.size <= 8 and every i in 0..8 { byte_of(@word, i) == (text.get(i) else 0) }
}

spec fn byte_of(word: u64, i: Int) -> u8 {
  require 0 <= i < 8

  u8.wrap(word >> (8 * i))
}

fn label(text: Str) -> Label {
  claim result.spells(text)

  var word: u64 = 0
  for i, byte in text.bytes {
    invariant i <= 8 and every k in 0..8 {
      byte_of(word, k) == if k < i { text[k] } else { 0 }
    }

    word |= u64(byte) << (8 * i)
  }

  Label { word, size: u8(text.size) }
}

const line_end = label("\n")
const walk_verb = label("walk")
const fetch_line = label("fetch\n")
const return_line = label("return\n")
const place_verb = label("place")
const remove_verb = label("remove")

inline fn Label.then(self, next: Label) -> Label {
  claim every first: List<u8> {
    every second: List<u8> {
      if @spells(first) and next.spells(second) and @size + next.size <= 8 {
        result.spells(first + second)
      }
    }
  }

  Label { word: @word | (next.word << (8 * Int(@size))), size: @size + next.size }
}

spec fn are_names(labels: [Label], width: Side) -> Bool {
  every column, each in labels { each.spells(name_of(width, column)) and each.size < 8 }
}

fn column_labels(scene: Scene) -> List<Label> {
  claim are_names(result, scene.width)

  across = List.filled_by(scene.width, x => label(" {x},"))
  var labels = List<Label>()
  for y in 0..scene.rows {
    invariant labels.size == y * scene.width and are_names(labels, scene.width)

    down = label("{y}")
    for x, start in across {
      invariant labels.size == y * scene.width + x and are_names(labels, scene.width)

      prove decimal(x).size <= 2 and decimal(y).size <= 2
      labels.push(start.then(down))
    }
  }

  labels
}

inline fn put(edit buffer: [u8], edit size: Size, text: Label) {
  claim every bytes: List<u8> {
    if text.spells(bytes) {
      size <= buffer.size and buffer[..size] == (old buffer)[..old size] + bytes
    }
  }

  buffer.store_le64(size, text.word)
  size += text.size
}

pub fn print_listing(plan: Plan) {
  claim if succeeds { io.printed() == listing(plan.scene.width, plan.steps) }

  columns = column_labels(plan.scene)
  var buffer = List.filled((min(plan.steps.size, steps_per_piece) + 1) * max_bytes_per_step, u8(0))
  var is_walking = false, done = 0
  while done < plan.steps.size {
    invariant 0 <= done <= plan.steps.size
    invariant io.printed() == text_so_far(plan.scene.width, plan.steps[..done])
    invariant is_walking == ends_in_walk(plan.steps[..done])

    steps = plan.steps[done..].first_items(steps_per_piece)
    size = format(
      steps,
      columns,
      edit is_walking,
      edit buffer,
      proof_only(plan.scene.width),
      proof_only(plan.steps[..done]),
    )
    io.write_stdout(buffer[..size])
    prove plan.steps[..done] + steps == plan.steps[..done + steps.size]
    done += steps.size
  }

  if is_walking { io.write_stdout("\n") }
}

// Returns how much of the buffer it filled.
fn format(
  steps: [Step],
  columns: [Label],
  edit is_walking: Bool,
  edit buffer: [u8],
  width: ProofOnly<Side>,
  earlier: ProofOnly<List<Step>>,
) -> Size {
  proved require are_names(columns, width) and is_walking == ends_in_walk(earlier)
  claim is_walking == ends_in_walk(earlier + steps)
  claim result <= buffer.size
    and text_so_far(width, earlier) + buffer[..result] == text_so_far(width, earlier + steps)

  var size: Size = 0, is_in_walk = is_walking
  for at, step in steps {
    invariant is_in_walk == ends_in_walk(earlier + steps[..at])
    invariant size <= buffer.size
      and text_so_far(width, earlier) + buffer[..size] == text_so_far(width, earlier + steps[..at])

    put_step(edit buffer, edit size, step, is_in_walk, columns, width)
    is_in_walk = step is :walk(_)
  }

  is_walking = is_in_walk
  size
}

inline fn put_step(
  edit buffer: [u8],
  edit size: Size,
  step: Step,
  is_in_walk: Bool,
  columns: [Label],
  width: ProofOnly<Side>,
) {
  proved require are_names(columns, width) and size <= buffer.size
  claim size <= buffer.size
    and buffer[..size] == (old buffer)[..old size] + text_of(width, step, is_in_walk)

  if step is :walk(to) {
    if not is_in_walk { put(edit buffer, edit size, walk_verb) }
    put(edit buffer, edit size, columns[to])
    return
  }

  if is_in_walk { put(edit buffer, edit size, line_end) }
  match step {
    :walk(_) => {}
    :fetch => put(edit buffer, edit size, fetch_line)
    :give_back => put(edit buffer, edit size, return_line)
    :place(column) | :remove(column) => {
      put(edit buffer, edit size, if step is :place(_) { place_verb } else { remove_verb })
      put(edit buffer, edit size, columns[column].then(line_end))
    }
  }
}

pub fn summary(plan: Plan, state_count: Int, shows_cleared: Bool = false) -> Text {
  (start, target) = (plan.scene.start[..], plan.scene.target[..])
  blocks = blocks_above(target, start)
  cleared = if shows_cleared { "cleared {blocks_above(start, target).with_commas()}, " } else { "" }
  scaffolding = (plan.steps.count(step => step is :place(_)) - blocks).with_commas()
  walked = plan.steps.count(step => step is :walk(_)).with_commas()
  "checked: blocks {blocks.with_commas()}, {cleared}scaffolding {scaffolding}, steps walked {walked}, states {state_count.with_commas()}"
}
