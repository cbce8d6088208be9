import random

fn numbered(number: Int) -> Message {
  Message { kind: :request, from: :s1, to: :s2, term: 1, sent_at: number }
}

fn filled(count: Size) -> InFlight {
  var all = InFlight.new()
  for number in 0..count { all.push(numbered(number)) }
  all
}

test "it's just like a plain list, while its blocks fill, split and empty" {
  var rng = random.new(each(0..3)), all = filled(3 * block_room), plain = all.list()
  expect plain == List.filled_by(3 * block_room, number => numbered(number))

  // It grows, and then shrinks to nothing.
  for step in 0..16 * block_room {
    if plain.is_empty() { break }

    at = Size(rng.below(plain.size))
    expect all.get(at) == plain[at]
    match if step < 6 * block_room { rng.below(4) } else { 0 } {
      0 => expect all.remove(at) == plain.remove(at)
      1 => {
        all.push(numbered(-step))
        plain.push(numbered(-step))
      }
      else => plain.insert(at, all.duplicate(at))
    }

    expect all.size == plain.size and all.get(plain.size) is none
    if step % 256 == 0 { expect all.list() == plain }
  }

  expect all == InFlight.new()
  all.push(numbered(1))
  expect all.list() == [numbered(1)]
}

test "two lists are equal just if they have the same messages, wherever their blocks part" {
  var split = filled(block_room + 1)
  _ = split.duplicate(0)
  expect split != filled(block_room + 2)
  _ = split.remove(0)
  expect split == filled(block_room + 1) and split.blocks != filled(block_room + 1).blocks
}
