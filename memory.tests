test line_count {
  0, 1    => 1
  0, 64   => 1
  0, 65   => 2
  63, 2   => 2
  64, 64  => 1
  0, 4096 => 64
}

test "each page keeps its own bytes, in an image too" {
  page_count = each(0, 1, 64, 65, 130, bank_count, bank_count + 1, 2 * bank_count + 2)
  saved = with Memory = new(page_count) {
    for page in 0..page_count { Memory.store(page, page_size - 2, [u8(page % 251), 7]) }
    image()
  }

  expect saved.size == page_count * page_size
  for page in 0..page_count {
    expect saved.chunk(page, page_size).ends_with([0, u8(page % 251), 7])
  }

  var banks = from_image(saved) else panic("an image is whole pages")
  with Memory = edit banks { expect image() == saved }
}

test "a simulated memory can't be made from part of a page" { expect from_image([1, 2, 3]) is none }

test "flushes are counted by the line" {
  var banks = new(2)
  with Memory = edit banks {
    Memory.flush(0, 60, 8)
    Memory.flush(1, 0, 8)
  }

  expect flushed_lines(banks) == 3
}
