// The list of messages in flight.
//
// Every key redoes the moves, so taking a message from anywhere in a long list mustn't shift all
// of the others. They're kept in blocks, and only those in one block move.
import ./server { Message }

const block_room = 512  // Larger blocks are slower to shift, and smaller ones to search.

// A block may be empty.
pub type InFlight { blocks: List<List<Message>> = [], pub readonly size: Int = 0 }
  claim @size == joined(@blocks).size
  claim every block in @blocks { block.size <= block_room }

// Where the blocks part makes no difference.
InFlight is Equal {
  fn equals(self, other: Self) -> Bool {
    claim never panics
    claim terminates
    claim result == (@items() == other.items())

    if @size != other.size { return false }
    for at in 0..@size {
      if @message(at) != other.message(at) { return false }
    }

    true
  }
}

pub fn InFlight.new() -> InFlight {
  claim result.items().is_empty()

  InFlight {}
}

pub spec fn InFlight.items(self) -> [Message] { joined(@blocks) }

spec fn joined(blocks: [List<Message>]) -> [Message] {
  // This is why the size can't overflow.
  claim if every block in blocks { block.size <= block_room } {
    result.size <= blocks.size * block_room
  }

  last = blocks.last() else return []
  joined(blocks[..blocks.size - 1]) + last
}

pub fn InFlight.list(self) -> List<Message> {
  claim result == @items()

  var all = List<Message>()
  for block in @blocks { all.extend(block) }

  all
}

pub fn InFlight.get(self, at: Size) -> Message? {
  claim result == @items().get(at)

  if at < @size { @message(at) } else { none }
}

pub fn InFlight.message(self, at: Int) -> Message {
  require 0 <= at < @size

  claim never panics
  claim terminates
  claim result == @items()[at]

  (block, offset) = @locate(at)
  @blocks[block][offset]
}

pub fn InFlight.push(edit self, message: Message) {
  claim @items() == (old self).items() + [message]

  if @blocks.is_empty() or @blocks[@blocks.size - 1].size == block_room { @blocks.push([]) }
  @blocks[@blocks.size - 1].push(message)
  @size += 1
}

pub fn InFlight.remove(edit self, at: Size) -> Message {
  require at < @size

  claim result == (old self).items()[at] and @items() == (old self).items().without(at)

  (block, offset) = @locate(at)
  @size -= 1
  @blocks[block].remove(offset)
}

// Puts a copy of a message beside it, and returns that.
pub fn InFlight.duplicate(edit self, at: Size) -> Message {
  require at < @size

  spec before = (old self).items()
  claim result == before[at] and @items() == before[..=at] + [before[at]] + before[at + 1..]

  (block, offset) = @locate(at)
  message = copy @blocks[block][offset]
  @blocks[block].insert(offset + 1, message)
  @size += 1
  prove joined(@blocks) == before[..=at] + [before[at]] + before[at + 1..]

  if @blocks[block].size > block_room { halve(edit @blocks, block) }
  message
}

fn halve(edit blocks: List<List<Message>>, block: Size) {
  claim joined(blocks) == joined(old blocks)

  rest = blocks[block].split_off(block_room / 2)
  blocks.insert(block + 1, rest)
}

// Returns the block that has this message, and its position there.
fn InFlight.locate(self, at: Int) -> (Size, Size) {
  require 0 <= at < @size

  claim never panics
  claim terminates
  claim result.0 < @blocks.size and result.1 < @blocks[result.0].size
  claim at == joined(@blocks[..result.0]).size + result.1

  var block: Size = 0, offset = at
  while offset >= @blocks[block].size {
    invariant block < @blocks.size and at == joined(@blocks[..block]).size + offset

    offset -= @blocks[block].size
    block += 1
  }

  (block, offset)
}
