with Memory, History = new(2)

fn byte_after_crash(address: Int, unflushed: Unflushed) -> u8 {
  History.image_after(History.steps(), unflushed)[address]
}

test "a flush saves whole lines, and only those" {
  Memory.store(1, 0, [u8(7); 128])
  Memory.flush(1, 5, 1)
  expect byte_after_crash(page_size + 63, :lost) == 7
  expect byte_after_crash(page_size + 64, :lost) == 0
  expect byte_after_crash(page_size + 64, :kept) == 7
}

test "a crash can come at an earlier step" {
  Memory.store(0, 0, [1])
  Memory.flush(0, 0, 1)
  Memory.store(0, 0, [2])
  expect List.filled_by(4, steps => History.image_after(steps, :lost)[0]) == [0, 0, 1, 1]
  expect List.filled_by(4, steps => History.image_after(steps, :kept)[0]) == [0, 1, 1, 2]
}

test "two words of a line keep any of their values, but neither is torn" {
  for value in [u8(1), 2] { Memory.store(0, 0, [value; 16]) }
  var seen = Set<(u8, u8)>()
  for seed in 0..200 {
    image = History.image_after(2, :torn(seed))
    expect image[..8] == [image[0]; 8] and image[8..16] == [image[8]; 8]
    seen.add((image[0], image[8]))
  }

  expect seen.size == 9
}

test "forgetting the steps doesn't make their stores safe" {
  Memory.store(0, 0, [1])
  History.forget()
  expect History.steps() == 0
  expect byte_after_crash(0, :lost) == 0 and byte_after_crash(0, :kept) == 1
}

test "a recording memory can't be made from part of a page" { expect from_image([1, 2, 3]) is none }
