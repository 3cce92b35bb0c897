// Which state each one was found from. A state's results are numbered in a row, so each such family
// names its parent once, and a bit for each state says where one starts.
import ./queue { StateId }

// For 64 states.
data Block { starts: u64, earlier_families: u32 }

pub type Families { blocks: List<Block> = [], parents: List<StateId> = [], size: Size = 0 }

pub fn Families.new() -> Families { Families {} }

// Adds the next state, and returns whether it starts a family.
pub inline fn Families.add(edit self, parent: StateId) -> Bool {
  if @size % 64 == 0 {
    @blocks.push(Block { starts: 0, earlier_families: u32(@parents.size) })
  }

  is_start = @parents.last() != parent
  if is_start {
    @blocks[@size / 64].starts |= u64(1) << (@size % 64)
    @parents.push(parent)
  }

  @size += 1
  is_start
}

// Families are numbered from 0.
pub inline fn Families.family(self, id: StateId) -> Int {
  block = @blocks[id / 64]
  block.earlier_families + (block.starts <<% (63 - id % 64)).count_ones() - 1
}

pub inline fn Families.parent(self, id: StateId) -> StateId { @parents[@family(id)] }
