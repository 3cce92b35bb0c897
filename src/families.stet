// Which state each one was found from. A state's results are numbered in a row, so each such family
// names its parent once, and a bit for each state says where one starts.
import ./queue { StateId }

part proofs/families

// For 64 states.
data Block { starts: u64, earlier_families: u32 }

pub type Families {
  blocks: List<Block> = [],
  parents: List<StateId> = [],
  size: Size = 0,
  pub readonly parent_of: ProofOnly<List<StateId>> = proof_only([]),  // for each state
}
  claim @parent_of.size == @size and @blocks.size == @size.ceil_div(64)
  claim every id, parent in @parent_of { @parents.get(@blocks[id / 64].family(id % 64)) == parent }
  claim if @size % 64 != 0 { @blocks[@size / 64].ends_at(@size % 64, @parents.size) }

inline fn Block.family(self, place: Int) -> Int {
  require 0 <= place < 64

  @earlier_families + (@starts <<% (63 - place)).count_ones() - 1
}

// No family starts at this place or later, and there are this many in all.
spec fn Block.ends_at(self, place: Int, family_count: Int) -> Bool {
  0 <= place < 64
    and @starts >> place == 0
    and @earlier_families + @starts.count_ones() == family_count
}

pub fn Families.new() -> Families { Families {} }

// Adds the next state, and returns whether it starts a family.
pub inline fn Families.add(edit self, parent: StateId) -> Bool {
  claim @parent_of == old @parent_of + [parent]

  if @size % 64 == 0 {
    @blocks.push(Block { starts: 0, earlier_families: u32(@parents.size) })
  }

  spec block = @blocks[@size / 64]
  is_start = @parents.last() != parent
  if is_start {
    @blocks[@size / 64].starts |= u64(1) << (@size % 64)
    @parents.push(parent)
  }

  proof adds_state(block, @blocks[@size / 64], @size % 64, old @parents.size, is_start)
  @size += 1
  @parent_of = proof_only(@parent_of + [parent])
  is_start
}

// Families are numbered from 0.
pub inline fn Families.family(self, id: StateId) -> Int { @blocks[id / 64].family(id % 64) }

pub inline fn Families.parent(self, id: StateId) -> StateId {
  claim if id < @parent_of.size { result == @parent_of[id] }

  @parents[@family(id)]
}
