// Remembers the results of beam searches, each with its evidence. Most states differ from others in
// a few columns, so nearly every search has been done before.
import ./beam { Beam, Shortlist }
import ./board { Grid }
import ./meter { Effort }
import ./evidence { Bound }
import ./trial { Draft }

const bucket_bits = 12

// How many memos are checked before it's quicker to search again.
const max_probes = 16

// Everything is forgotten once it takes about this much for each word of a board, up to 16 words.
// A search that's done again is counted as work, so changing any of these can change plans.
const max_bytes_per_word = 1 << 17

// About what an item takes in each of the lists in Memos.
const bytes_per_memo = 80
const bytes_per_bound = 4
const bytes_per_answers = 24
const bytes_per_column = 2

const factors: Shortlist = [
  0x9e37_79b1, 0x85eb_ca77, 0xc2b2_ae3d, 0x27d4_eb2f, 0x1656_67b1, 0xcc9e_2d51, 0x1b87_3593,
  0x7feb_352d,
]

// A part of one of the lists in Memos.
data Span { start: u32, end: u32 }

inline fn appended<T: Copy + Owned>(edit list: List<T>, items: [T]) -> Span {
  start = u32(list.size)
  list.extend(items)
  Span { start, end: u32(list.size) }
}

// Which of the columns that were asked about could be climbed, in one word of the board.
data Answers { word: Size, asked: u64, climbable: u64 }

pub type MemoId = u32

const no_memo = MemoId.max_value()

// What a beam search is asked.
pub data Question { starts: Shortlist, top: u8, to_beat: u16 }

pub type Memo {
  pub readonly question: Question,
  pub readonly blocks: u16,  // in the ramp, or the question's `to_beat` if none was found
  bounds: Span,
  answers: Span,
  columns: Span,
  gained: Span,
  next: MemoId,  // in the same bucket, where the last to be used comes first
}

pub type Memos<n> {
  beam: Beam<n>,
  buckets: List<MemoId>,
  memos: List<Memo> = [],
  bounds: List<Bound> = [],
  answers: List<Answers> = [],
  columns: List<u16> = [],
}

pub fn Memos.new<n>() -> Memos<n> {
  Memos { beam: Beam<n>.new(), buckets: List.filled(1 << bucket_bits, no_memo) }
}

pub inline fn Memos.effort<n>(self) -> Effort { @beam.effort() }

pub inline fn Memos.get<n>(self, id: MemoId) -> read Memo { @memos[id] }

pub inline fn Memos.bounds_of<n>(self, memo: Memo) -> [Bound] {
  @bounds[memo.bounds.start..memo.bounds.end]
}

// Returns the ramp's columns, from the top down.
pub inline fn Memos.ramp_of<n>(self, memo: Memo) -> [u16] {
  @columns[memo.columns.start..memo.columns.end]
}

// Returns the columns that the ramp makes climbable.
pub inline fn Memos.gained_by<n>(self, memo: Memo) -> [u16] {
  @columns[memo.gained.start..memo.gained.end]
}

// No MemoId lasts past this call.
pub fn Memos.make_room<n>(edit self) {
  bytes = bytes_per_memo * @memos.size
    + bytes_per_bound * @bounds.size
    + bytes_per_answers * @answers.size
    + bytes_per_column * @columns.size
  if bytes < max_bytes_per_word * min(n, 16) { return }

  @buckets.fill(no_memo)
  @memos.clear()
  @bounds.clear()
  @answers.clear()
  @columns.clear()
}

// Returns a memo of what a beam search would find, and does the search only if there's none.
pub inline fn Memos.search<n>(
  edit self,
  grid: Grid<n>,
  edit draft: Draft<n>,
  question: Question,
) -> MemoId {
  var code = u32(question.top)
  for k, start in question.starts { code +%= start *% factors[k] }
  bucket = code >> (32 - bucket_bits)
  var id = @buckets[bucket], previous = no_memo
  for _ in 0..max_probes {
    if id == no_memo { break }
    if @applies(@memos[id], draft, question) {
      if previous != no_memo {
        @memos[previous].next = @memos[id].next
        @memos[id].next = replace(edit @buckets[bucket], id)
      }

      return id
    }

    (previous, id) = (id, @memos[id].next)
  }

  id = MemoId(@memos.size)
  memo = @search_afresh(grid, edit draft, question, @buckets[bucket])
  @memos.push(memo)
  @buckets[bucket] = id
  id
}

inline fn Memos.applies<n>(self, memo: Memo, draft: Draft<n>, question: Question) -> Bool {
  memo.question == question
    and @answers[memo.answers.start..memo.answers.end].all(
      answers => draft.climbable.words[answers.word] & answers.asked == answers.climbable
    )
    and @bounds_of(memo)
      .all(bound => draft.heights[bound.column] -% bound.low <= bound.high -% bound.low)
}

fn Memos.search_afresh<n>(
  edit self,
  grid: Grid<n>,
  edit draft: Draft<n>,
  question: Question,
  next: MemoId,
) -> Memo {
  blocks = @beam.search(grid, edit draft, question.starts, question.top, question.to_beat)
  evidence = @beam.trial.evidence
  first_answers = u32(@answers.size)
  for word, asked in evidence.asked.words {
    climbable = draft.climbable.words[word] & asked
    if asked != 0 { @answers.push(Answers { word, asked, climbable }) }
  }

  Memo {
    question,
    blocks,
    bounds: appended(edit @bounds, evidence.bounds),
    answers: Span { start: first_answers, end: u32(@answers.size) },
    columns: appended(edit @columns, @beam.ramp),
    gained: appended(edit @columns, @beam.gained),
    next,
  }
}
