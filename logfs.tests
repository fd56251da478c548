import ./crashes { History }

test "only formatted memory can be mounted" {
  with Memory = memory.new(each(0, 1, 20)) { expect mount() fails :not_formatted }
  with Memory = memory.new(9) { expect format() fails :no_space }
  with Memory = memory.new(20) {
    format()
    with Volume = mount() { expect free_pages() == 10 }
  }
}

test "a crash while formatting leaves a whole file system or none" {
  with Memory, History = crashes.new(20) {
    format()
    for step in 0..History.steps() {
      with Memory = crashes.from_image(History.image_after(step, :lost)) else panic("whole pages") {
        expect mount() fails :not_formatted
      }
    }
  }
}

test "one shard can take every page but the reserve, and none twice" (counts: List<u8>, shard: u8) {
  with Memory = memory.new(300) {
    format()
    with Volume = mount() {
      var taken = Set<Page>()
      for count in counts + [1] {
        free = free_pages()
        pages = allocate(shard, count, reserved_pages)
        expect pages?.size == if count <= free { Int(count) } else { none }
        taken.extend(pages else [])
      }

      taken.extend(allocate(shard, free_pages() + reserved_pages, 0) else [])
      expect taken == Set.of(List.filled_by(298, n => Page(n + 2)))
    }
  }
}
