// A hash table of states' ids, for a store that keeps the states themselves.
import masks
import ./deadline { carry_on }
import ./queue { StateId }

// A bucket's slots are tested all at once, and filled in order. A full one overflows into the next.
//
// An empty slot is 0. Any other has an id plus 1 in its low bits, and some of the state's hash in
// the rest, so that a probe seldom has to look at a state that doesn't match.
const bucket_size = 16

type Bucket = [u32; bucket_size]

const empty_bucket: Bucket = [0; bucket_size]
const initial_buckets = 16

// The table grows when it has this many states for each bucket.
const max_load = 13

pub type Table {
  buckets: List<Bucket> = List.filled(initial_buckets, empty_bucket),
  id_mask: u32 = initial_buckets * bucket_size - 1,
  pub readonly size: Size = 0,
  final_buckets: Size,  // it stops doubling here, unless it gets more states than were expected
}
  claim has_only_known_ids(@buckets, @id_mask, @size)

spec fn has_only_known_ids(buckets: [Bucket], id_mask: u32, size: Int) -> Bool {
  every bucket in buckets {
    every entry in bucket { entry & id_mask <= size }
  }
}

pub fn Table.new(expected_size: Size) -> Table {
  Table { final_buckets: expected_size / max_load + 1 }
}

inline fn Table.home(self, hash: u64) -> Int { Int(hash.mul_high(u64(@buckets.size))) }

inline fn Table.tag(self, hash: u64) -> u32 { u32.wrap(hash) & ~@id_mask }

pub inline fn Table.prefetch(self, hash: u64) { @buckets.prefetch(@home(hash)) }

inline fn Table.matches(self, bucket: Bucket, tag: u32) -> u16 {
  tag_mask = ~@id_mask
  masks.bitmask_x16(k => bucket[k] & tag_mask == tag)
}

// Returns the id that a hash most likely belongs to if it's here at all, with no branch to
// mispredict.
pub inline fn Table.guess(self, hash: u64) -> StateId {
  claim result < max(@size, 1)

  bucket = @buckets[@home(hash)]
  entry = bucket[@matches(bucket, @tag(hash)).trailing_zeros() % bucket_size]
  (entry & @id_mask).saturating_sub(1)
}

// An empty slot, where a state that wasn't found belongs.
pub type Vacancy { bucket: Size, slot: Size, tag: u32 }

inline fn Vacancy.entry(self, id_plus_one: u32) -> u32 {
  claim every id_mask: u32 {
    if @tag & id_mask == 0 { result & id_mask <= id_plus_one }
  }

  @tag | id_plus_one
}

pub spec fn Table.accepts(self, vacancy: Vacancy) -> Bool { vacancy.tag & @id_mask == 0 }

// Returns none if one of the states with this hash is a match.
pub inline fn Table.vacancy(self, hash: u64, is_match: fn(StateId) -> Bool) -> Vacancy? {
  claim if result is some(found) { @accepts(found) }

  tag = @tag(hash)
  var at = @home(hash)
  loop {
    bucket = @buckets[at]
    empty = masks.bitmask_x16(k => bucket[k] == 0)
    var candidates = @matches(bucket, tag) & ~empty
    while candidates != 0 {
      if is_match((bucket[candidates.trailing_zeros()] & @id_mask) - 1) { return none }
      candidates &= candidates - 1
    }

    if empty != 0 {
      return Vacancy { bucket: at, slot: empty.trailing_zeros(), tag }
    }

    at = if at + 1 < @buckets.size { at + 1 } else { 0 }
  }
}

// Adds the next id. The table is rebuilt from the states' hashes if it then has to grow.
//
// That takes seconds once there are gigabytes of states, so `check` is called after every few. If
// it fails, the table is left half built, and can't be used again.
pub inline fn Table.fill<E>(
  edit self,
  vacancy: Vacancy,
  hash_of: fn(StateId) -> u64,
  check: fn() fails E = carry_on,
) {
  proved require @accepts(vacancy)
  claim @size == old @size + 1

  @size += 1
  @buckets[vacancy.bucket][vacancy.slot] = vacancy.entry(u32(@size))
  if @size > max_load * @buckets.size { @grow(hash_of, check) }
}

const prefetch_distance = 32
const buckets_per_check = 1024

simd fn Table.grow<E>(edit self, hash_of: fn(StateId) -> u64, check: fn() fails E) {
  claim @size == old @size

  is_last = @buckets.size < @final_buckets < 3 * @buckets.size
  count = if is_last { @final_buckets } else { 2 * @buckets.size }

  // The old table is freed before the new one is made.
  @buckets = []
  @buckets.reserve(count)
  while @buckets.size < count {
    check()
    @buckets.grow_to(min(@buckets.size + buckets_per_check, count), empty_bucket)
  }

  @id_mask = u32((1 << (max_load * count + 1).bit_width()) - 1)

  var hashes = [u64(0); prefetch_distance]
  for start in 0..@size by prefetch_distance {
    check()
    batch_size = min(@size - start, prefetch_distance)
    for k in 0..batch_size {
      hashes[k] = hash_of(StateId(start + k))
      @prefetch(hashes[k])
    }

    for k in 0..batch_size {
      vacancy = @vacancy(hashes[k], _ => false) else panic("nothing matches")
      @buckets[vacancy.bucket][vacancy.slot] = vacancy.entry(u32(start + k + 1))
    }
  }
}

// Folds both halves of a 128-bit product together, so that each bit affects every bit.
pub inline fn mix(word: u64) -> u64 {
  factor = u64(0x9e37_79b9_7f4a_7c15)
  (word *% factor) ^ word.mul_high(factor)
}
