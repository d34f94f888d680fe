// The day's use of one section or place, laid out so that vector code can go through it.
import ./clock { Minutes, Time, day }

// How many stays are compared at once, in 16-bit lanes.
pub const lanes = 32

pub type Lane = Int where 0 <= it < lanes
pub type Length = Int where 0 <= it <= day

// A train's position in the plan's list, which can't be longer than this.
pub type TrainNumber = Int where 0 <= it < 1 << 56

// A regular train's visit to a place, or its run over a section. `start` is a time of day, and
// `is_up` is only true for a run.
pub data Stay { train: TrainNumber, start: Minutes, length: Length, is_up: Bool = false }

pub fn Stay.end(self) -> Time { @start + @length }

type Start16 = i16 where 0 <= it < day
type Length16 = i16 where 0 <= it <= day
type Filled = Int where 0 <= it <= lanes

// A block's trains are all in one group of this many, so that each takes a byte.
const group_size = 256
type Group = Int where 0 <= it < (1 << 56) / group_size

// The first `size` lanes each hold a stay.
pub type Block {
  pub readonly starts: [Start16; lanes] = [0; lanes],
  pub readonly lengths: [Length16; lanes] = [0; lanes],
  trains: [u8; lanes] = [0; lanes],
  group: Group,
  ups: u32 = 0,  // a bit for each lane
  pub readonly size: Filled = 0,
}
  claim every lane in @size..lanes { not has_bit32(@ups, lane) }

pub inline fn Block.stay(self, lane: Lane) -> Stay {
  Stay {
    train: @group * group_size + @trains[lane],
    start: @starts[lane],
    length: @lengths[lane],
    is_up: ((@ups >> lane) & 1) == 1,
  }
}

// The stays are in the order that they were added. Each block has its own box, so that a track
// never copies them as it grows.
pub type Track { pub readonly blocks: List<Box<Block>> }

pub inline fn Track.new() -> Track {
  claim result.in_order().is_empty()

  Track { blocks: [] }
}

pub inline fn Track.add(edit self, stay: Stay) {
  // The stay is kept as it was given, and no other is lost or changed.
  claim @in_order() == (old self).in_order() + [stay]

  if edit @blocks.last() is some(block)
      and block.size < lanes
      and block.group == stay.train / group_size {
    block.value.put(stay)
  } else {
    @add_in_new_block(stay)
  }
}

fn Track.add_in_new_block(edit self, stay: Stay) {
  claim @in_order() == (old self).in_order() + [stay]

  if @blocks.is_empty() { @blocks.reserve_exact(8) }
  @blocks.push(Box.of(Block { group: stay.train / group_size }))
  @blocks[@blocks.size - 1].value.put(stay)
}

inline fn Block.put(edit self, stay: Stay) {
  require @size < lanes
  proved require @group == stay.train / group_size
  claim @in_order() == (old self).in_order() + [stay]

  lane = @size
  @starts[lane] = i16(stay.start)
  @lengths[lane] = i16(stay.length)
  @trains[lane] = u8(stay.train % group_size)
  @ups |= u32(Int(stay.is_up)) << lane
  @size = lane + 1
}

pub fn Track.retain(edit self, is_kept: pure fn(Stay) -> Bool) {
  claim @in_order() == (old self).in_order().filter(is_kept)

  var kept = Track.new()
  for stay in @stays() {
    if is_kept(stay) { kept.add(stay) }
  }

  self = kept
}

pub fn Track.stays(self) -> List<Stay> {
  claim result == @in_order()

  @blocks.flat_map(block => block.value.stays())
}

fn Block.stays(self) -> List<Stay> {
  claim result == @in_order()

  List.filled_by(@size, lane => @stay(lane))
}

pub spec fn Block.in_order(self) -> [Stay] {
  opaque

  claim result.size == @size
  claim every lane in 0..@size { result[lane] == @stay(lane) }

  range_list(0, @size).map(lane => @stay(lane))
}

pub spec fn stays_in(blocks: [Box<Block>]) -> [Stay] {
  blocks.flat_map(block => block.value.in_order())
}

pub spec fn Track.in_order(self) -> [Stay] { stays_in(@blocks) }

pub spec fn Block.has(self, stay: Stay) -> Bool {
  any lane in 0..@size { @stay(lane) == stay }
}

pub spec fn Track.has(self, stay: Stay) -> Bool {
  any block in @blocks { block.value.has(stay) }
}

pub proof fn has_its_stays(used: Track) {
  claim every stay: Stay { used.has(stay) == used.in_order().has(stay) }
}

pub proof fn block_is_in_order(used: Track, at: Size) {
  require at < used.blocks.size

  spec block = used.blocks[at].value
  spec base = stays_in(used.blocks[..at]).size
  claim stays_in(used.blocks[..at + 1]).size == base + block.size
  claim base + block.size <= used.in_order().size
  claim every lane in 0..block.size { used.in_order()[base + lane] == block.stay(lane) }

  prove used.blocks == used.blocks[..at] + [used.blocks[at]] + used.blocks[at + 1..]
}
