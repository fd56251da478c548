import cores
import sim
import ../tests/helpers/recovery { check_mount }
import ../tests/helpers/samples { full_image, long_path }

// It has just the pages that are always kept, and none is lent.
fn check_reserve_is_whole() {
  expect Volume.try_borrow(reserve_shard, reserved_pages + 1, none) is :refused(:no_space)
  settle(Surplus {
    pages: tasks.limit_waits(0s, () => borrow_pages(reserved_pages)),
    owed: reserved_pages,
  })
}

// Some of the removals need a page for the root's log, while the others take any that's freed.
test "the reserve is made whole, however threads race for the last pages" {
  image = sim.cached("full", () => full_image() catch problem { panic("{problem}") })
  with Memory = memory.from_image(image) else panic("whole pages") {
    with Volume = mount() {
      simulate(
        only: [],
        () => cores.each(
          3,
          thread => for n in 0..3 {
            if thread < 2 {
              remove(long_path(thread * 3 + n))
            } else {
              create("/filler/late{n}") catch :no_space {}
            }
          },
        ),
      )

      check_reserve_is_whole()
      check_mount()
    }
  }
}

test "a removal that finds all of the reserve lent waits for a page, or for the volume's end" {
  is_repaid = each(true, false)
  with Memory = memory.from_image(full_image()) else panic("whole pages") {
    with Volume = mount() {
      lent = borrow_pages(reserved_pages)
      tasks.each_index(2, n => if n == 1 {
        _ = tasks.sleep(1s)
        if is_repaid {
          settle(Surplus { pages: lent, owed: reserved_pages })
        } else {
          abandon_volume()
        }
      } else if is_repaid {
        remove(long_path(0))
        check_reserve_is_whole()
      } else {
        expect remove(long_path(0)) fails :needs_mount
      })
    }
  }
}
