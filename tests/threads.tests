import cores
import logfs { Volume }
import random { Rng }
import logfs/memory { Memory }
import ./helpers/races { Request, check_race, random_request }
import ./helpers/recovery { check_mount, recover }
import ./helpers/samples { wasteful_file }
import ./model { Step }

test "threads that share a few names get what taking turns would give" (seed: u32) {
  var rng = random.new(seed)
  check_race(
    [:make_directory("/a"), :make_directory("/b"), :save("/a/x", [1]), :save("/b/x", [2])],
    List.filled_by(3, _ => List.filled_by(3, _ => random_request(edit rng))),
  )
}

fn random_directory_change(edit rng: Rng) -> Request {
  :change(match rng.below(6) {
    0 => :remove("/d")
    1 => :make_directory("/d")
    2..=3 => :rename("/empty", "/d")
    4 => :rename("/full", "/d")
    else => :rename("/p/empty", "/d")
  })
}

fn random_request_in_directory(edit rng: Rng) -> Request {
  match rng.below(10) {
    0 => :change(:save("/d/x", [3]))
    1 => :change(:create("/d/x", [4]))
    2 => :change(:make_directory("/d/y"))
    3 => :change(:remove("/d/x"))
    4 => :change(:rename("/d/x", "/d/z"))
    5 => :change(:rename("/f", "/d/x"))
    6 => :change(:rename("/p/sub", "/d/y"))
    7 => :load("/d/x")
    else => :list("/d")
  }
}

// No path leads through a directory before that's moved, so rule 5's exception doesn't apply.
test "threads whose directory is removed, made and replaced get what taking turns would give" (
  seed: u32,
) {
  var rng = random.new(seed)
  setup =
    ["/d", "/empty", "/full", "/p", "/p/empty", "/p/sub"].map(path => Step.make_directory(path))
  check_race(setup + [Step.save("/full/x", [1]), Step.save("/f", [2])], [
    List.filled_by(2, _ => random_directory_change(edit rng)),
    List.filled_by(2, _ => random_request_in_directory(edit rng)),
    List.filled_by(2, _ => random_request_in_directory(edit rng)),
  ])
}

test "two directories can't be moved into each other" {
  check_race(
    [:make_directory("/a"), :make_directory("/b")],
    [[:change(:rename("/a", "/b/a"))], [:change(:rename("/b", "/a/b"))]],
  )
}

test "renames that cross between two directories don't wait for each other forever" {
  check_race(
    [:make_directory("/a"), :make_directory("/a/b"), :save("/a/x", [1]), :save("/a/b/y", [2])],
    [
      [:change(:rename("/a/x", "/a/b/x"))],
      [:change(:rename("/a/b/y", "/a/y"))],
      [:change(:remove("/a/b"))],
    ],
  )
}

test "a directory isn't removed as something goes into it" {
  check_race(
    [:make_directory("/a"), :make_directory("/a/b"), :save("/f", [1])],
    [
      [:change(:remove("/a/b")), :change(:remove("/a"))],
      [:change(:rename("/f", "/a/b/f")), :change(:rename("/a/b", "/a"))],
      [:change(:create("/a/b/g", [2]))],
    ],
  )
}

test "a rename into a subdirectory and a removal of that don't wait for each other forever" {
  check_race(
    [:make_directory("/a"), :make_directory("/a/b"), :save("/a/f", [1])],
    [[:change(:rename("/a/f", "/a/b/f"))], [:change(:remove("/a/b"))]],
  )
}

test "other threads see exactly one of a renamed file's names" {
  with Memory = memory.new(32) {
    logfs.format()
    with Volume = logfs.mount() {
      logfs.make_directory("/d")
      logfs.create("/old")
      seen = simulate(only: [], () => cores.map([true, false, false], is_mover => {
        if is_mover { logfs.rename("/old", "/d/new") }

        // The name only moves one way, so looking in this order can't miss it, or find it twice.
        List.filled_by(12, _ => {
          (logfs.kind_of("/old") is not none or logfs.kind_of("/d/new") is not none)
            and (logfs.kind_of("/d/new") is none or logfs.kind_of("/old") is none)
        })
      }))

      expect not seen.flatten().has(false)
    }
  }
}

test "threads can take the last pages between them" {
  with Memory = memory.new(20) {
    logfs.format()
    with Volume = logfs.mount() {
      files = List.filled_by(3, n => logfs.create("/{n}"))
      simulate(only: [], () => cores.each(3, n => files[n].write(0, [u8(1); 8192])))
      expect logfs.free_pages() == 1
      check_mount()
    }
  }
}

test "appends from several threads all land, each in one piece, while the log is compacted" {
  with Memory = memory.new(32) {
    logfs.format()
    with Volume = logfs.mount() {
      file = logfs.create("/shared")
      offsets = simulate(only: [], () => cores.map([u8(1), 2, 3], mark => {
        List.filled_by(4, _ => file.append([mark; 1000]))
      }))

      contents = recover(memory.image()).tree.contents("/shared")
      expect contents.size == 12_000
      for n, landed in offsets {
        expect landed.all(at => contents[at..at + 1000] == [u8(n + 1); 1000])
      }
    }
  }
}

// The readers have the path remembered while its directory is losing its name.
test "a path stops leading to a directory as soon as that's moved or removed" {
  is_moved = each(true, false)
  with Memory = memory.new(32) {
    logfs.format()
    with Volume = logfs.mount() {
      for path in ["/a", "/a/old"] { logfs.make_directory(path) }
      seen = simulate(only: [], () => cores.map([true, false, false], is_changer => {
        if is_changer {
          if is_moved { logfs.rename("/a/old", "/a/new") } else { logfs.remove("/a/old") }
          logfs.create("/a/old")
        }

        List.filled_by(6, _ => {
          is_file = logfs.kind_of("/a/old") == :file
          is_gone = logfs.kind_of("/a/old") != :directory
          _ = logfs.list("/a/old") catch problem {
            return problem == :not_a_directory or not is_file
          }

          not is_gone
        })
      }))

      expect not seen.flatten().has(false)
    }
  }
}

// The second save mustn't land in the file after it has been moved and saved under its new name.
test "a save by a name that's being renamed is safe, however often the file was renamed before" {
  count = each(0, 127, 128, 130)
  check_race(
    [Step.save("/x", [1])] + [Step.rename("/x", "/y"), Step.rename("/y", "/x")].repeat(count),
    [
      [:change(:rename("/x", "/y")), :change(:save("/y", [2])), :load("/y")],
      [:change(:save("/x", [3]))],
      [:load("/x")],
    ],
  )
}

test "renames with no directory in common share the journal safely" {
  setup = ["/a", "/b", "/c", "/d"].map(path => Step.make_directory(path))
  check_race(setup + [Step.save("/a/x", [1]), Step.save("/c/y", [2])], [
    [:change(:rename("/a/x", "/b/x"))],
    [:change(:rename("/c/y", "/d/y"))],
  ])
}

test "a look in a directory that's being removed finds nothing, and doesn't fail" {
  with Memory = memory.new(32) {
    logfs.format()
    with Volume = logfs.mount() {
      logfs.make_directory("/d")
      simulate(only: [], () => cores.each(3, thread => if thread == 0 {
        logfs.remove("/d")
      } else {
        for _ in 0..8 { expect logfs.kind_of("/d/f") is none }
      }))
    }
  }
}

// The second save reuses the pages and the log's place that the load began with.
test "a load sees one version of a file, while saves reuse its pages" {
  with Memory = memory.new(32) {
    logfs.format()
    with Volume = logfs.mount() {
      versions = List.filled_by(4, n => List.filled(9000, u8(n)))
      logfs.create("/f", versions[0])
      simulate(only: [], () => cores.each(3, thread => if thread == 0 {
        for version in versions[1..] { logfs.save("/f", version) }
      } else {
        for _ in 0..3 { expect versions.has(logfs.load("/f")) }
      }))
    }
  }
}

// No page is free at first, and the model refuses nothing for lack of room. A thread may need the
// pages that another is reclaiming, or is freeing along with their file.
test "threads that all need room to be reclaimed get it" (seed: u32) {
  var rng = random.new(seed)
  other = if rng.chance(0.5) {
    wasteful_file("/b")
  } else {
    [Step.create("/b", List.filled(10 * 4096, 1))]
  }

  last: Request = match rng.below(4) {
    0 => :change(:remove("/a"))
    1 => :change(:save("/a", [3]))
    2 => :change(:resize("/a", 0))
    else => :load("/a")
  }

  check_race(wasteful_file("/a") + other, [
    [:change(:create("/c", [4])), :load("/a")],
    [:change(:write("/b", 4096, List.filled(2000, 5))), :change(:make_directory("/d"))],
    [last],
  ])
}
