import ../tests/helpers/samples { pages_of_ones }

// This is a cache that drops its oldest file whenever it runs out of room.
test "a directory in a full memory is reclaimed, and isn't copied at each change" {
  with Memory = memory.new(60) {
    format()
    with Volume = mount() {
      var next = 0, oldest = 0
      while next < 100 {
        create("{next}".pad_start(255, 'n')) catch :no_space {
          remove("{oldest}".pad_start(255, 'n'))
          oldest += 1
          continue
        }

        next += 1
      }

      expect not Volume.is_mostly_dead(shard_of(root.home), root.home)
      expect Volume.live_entries.calls.size <= 2
    }
  }
}

test "a call that needs room only waits for a file in use if no other has any to give" {
  with Memory = memory.new(10 + 2 * 6) {
    format()
    with Volume = mount() {
      files = ["/busy", "/idle"].map(path => create(path, [u8(1); 4 * page_size]))
      for file in files {
        for n in 0..4 { file.write(n * page_size, [u8(2); 1024]) }
      }

      expect free_pages() == 0
      hold(files[0].link)
      create("/first")
      expect tasks.limit_waits(1s, () => create("/second")) fails :canceled
      release(files[0].link)
      create("/second")
      expect create("/third") fails :no_space
    }
  }
}

// Sixty pages are free, and reclaiming /db frees 26 more.
fn leave_waste() {
  file = create("/db", pages_of_ones(80))
  for n in 0..80 { file.write(n * page_size, [u8(2); 1024]) }
  create("/filler", pages_of_ones(free_pages() - 61))
}

// The large call has its room by the time that it waits for the root.
test "a call that has set room aside holds up no save that fits beside it, and can be canceled" {
  with Memory = memory.new(200) {
    format()
    var shards = mount()
    with Volume = edit shards {
      create("/other")
      leave_waste()
      hold(root)
      tasks.each_index(2, n => if n == 0 {
        expect tasks.limit_waits(5s, () => create("/large", pages_of_ones(70))) fails :canceled
      } else {
        _ = tasks.sleep(1s)
        expect free_pages() < 16
        expect tasks.limit_waits(1s, () => save("/other", pages_of_ones(8))) succeeds
      })

      release(root)
      create("/large", pages_of_ones(70))
    }

    check_owners(shards)
  }
}
