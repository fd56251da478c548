import cores
import logfs { Volume }
import random { Rng }
import logfs/memory { Memory }
import ./helpers/races { Request, check_race, random_request }
import ./helpers/samples { wasteful_file }
import ./model { Step }

fn random_small_batch(edit rng: Rng) -> Request {
  paths: List<Text> = ["/a/x", "/a/y", "/b/x"]
  :batch(List.filled_by(rng.between(2, 3), _ => {
    path = paths[rng.below(3)]
    match rng.below(8) {
      0..=2 => Step.save(path, rng.bytes(1))
      3 => :append(path, rng.bytes(1))
      4 => :check_size(path, 1)
      5 => :remove(path)
      else => :rename(path, paths[rng.below(3)])
    }
  }))
}

test "batches and single calls that share a few names get what taking turns would give" (
  seed: u32,
) {
  var rng = random.new(seed)
  check_race(
    [:make_directory("/a"), :make_directory("/b"), :save("/a/x", [1]), :save("/b/x", [2])],
    List.filled_by(3, _ => List.filled_by(2, _ => {
      if rng.chance(0.4) { random_small_batch(edit rng) } else { random_request(edit rng) }
    })),
  )
}

// The looks go in both orders, so whichever is shown first, a part would be seen.
test "once a call has seen any of a batch, every later call sees all of it" {
  looks: List<Request> = [:look_for("/a/new"), :load("/b/x"), :list("/b"), :load("/a/x")]
  check_race(
    [:make_directory("/a"), :make_directory("/b"), :save("/a/x", [1]), :save("/b/x", [2])],
    [
      [:batch([:save("/a/x", [3]), :create("/a/new", []), :rename("/b/x", "/b/y")])],
      looks,
      looks.reversed(),
    ],
  )
}

test "batches and single calls that take nodes in opposite orders don't wait for each other" {
  check_race(
    [:make_directory("/a"), :make_directory("/a/b"), :save("/a/x", [1]), :save("/a/b/y", [2])],
    [
      [:batch([:append("/a/b/y", [3]), :append("/a/x", [4])])],
      [:batch([:append("/a/x", [5]), :append("/a/b/y", [6])])],
      [:change(each(Step.rename("/a/x", "/a/b/y"), :rename("/a/b/y", "/a/x"), :remove("/a/b")))],
    ],
  )
}

test "a batch's steps all follow their paths in one tree, while a directory is moved" {
  check_race(
    [:make_directory("/p"), :make_directory("/p/a"), :make_directory("/q"), :save("/p/a/x", [1])],
    [
      [:batch([:append("/p/a/x", [2]), :create("/p/a/y", [3]), :create("/q/z", [])])],
      [:change(:rename("/p/a", each("/p/b", "/q/a"))), :change(:make_directory("/p/a"))],
    ],
  )
}

// No page is free at first, and each batch holds a file that has some to give.
test "batches that need room to be reclaimed get it" {
  check_race(wasteful_file("/a") + wasteful_file("/b"), [
    [:batch([:create("/c", [4]), :write("/a", 0, List.filled(2000, 5))])],
    [:batch([:check_size("/b", 5 * 4096), :make_directory("/d")])],
    [:change(:create("/e", [])), :load("/a")],
  ])
}

// Each of these leaves a /live/d/v, but the directory that had it is changed or gone.
fn random_swap(edit rng: Rng) -> Request {
  swap: List<Step> = [:rename("/live", "/old"), :rename("/staged", "/live")]
  :batch(match rng.below(4) {
    0 => swap + [Step.remove("/old/d/v"), Step.remove("/old/d"), Step.remove("/old")]
    1 => swap + [Step.remove("/old/d/v"), Step.create("/old/d/w", [3])]
    2 => swap + [Step.save("/old/d/v", [3]), Step.make_directory("/old/d/w")]
    else => [
      :remove("/live/d/v"),
      :remove("/live/d"),
      :make_directory("/live/d"),
      :create("/live/d/v", [3]),
    ]
  })
}

fn random_request_in_live(edit rng: Rng) -> Request {
  match rng.below(10) {
    0 => :change(:save("/live/d/v", [4]))
    1 => :change(:create("/live/d/v", [5]))
    2 => :change(:remove("/live/d/v"))
    3 => :change(:rename("/live/d/v", "/live/d/w"))
    4 => :change(:rename("/live/d/v", "/v"))
    5 => :change(:rename("/f", "/live/d/w"))
    6 => :list("/live/d")
    7 => :look_for("/live/d/v")
    else => :load("/live/d/v")
  }
}

test "no call follows its path before a batch, and then finds what the batch left" (seed: u32) {
  var rng = random.new(seed)
  setup = ["/live", "/live/d", "/staged", "/staged/d"].map(path => Step.make_directory(path))
  files: List<Step> = [:save("/live/d/v", [1]), :save("/staged/d/v", [2]), :save("/f", [])]
  check_race(setup + files, [
    [random_swap(edit rng)],
    List.filled_by(3, _ => random_request_in_live(edit rng)),
    List.filled_by(3, _ => random_request_in_live(edit rng)),
  ])
}

// The path ends up leading to the same directory, which lacked the file while it was away.
test "no call sees part of a batch if that takes its directory away and the next brings it back" (
  seed: u32,
) {
  var rng = random.new(seed)
  setup = ["/live", "/live/d", "/staged", "/staged/d"].map(path => Step.make_directory(path))
  files: List<Step> = [:save("/live/d/v", [1]), :save("/staged/d/v", [2]), :save("/f", [])]
  swap: List<Step> = [:rename("/live", "/t"), :rename("/staged", "/live"), :rename("/t", "/staged")]
  check_race(setup + files, [
    [:batch(swap + [Step.remove("/staged/d/v")]), :batch([Step.save("/staged/d/v", [3])] + swap)],
    List.filled_by(3, _ => random_request_in_live(edit rng)),
    List.filled_by(3, _ => random_request_in_live(edit rng)),
  ])
}

// It's a single call that empties the old directory, after the batch has returned.
test "a file that every version of a directory has is never missing" {
  with Memory = memory.new(32) {
    logfs.format()
    with Volume = logfs.mount() {
      for path in ["/live", "/staged"] { logfs.make_directory(path) }
      for path in ["/live/v", "/staged/v"] { logfs.create(path) }
      simulate(only: [], () => cores.each(3, thread => if thread == 0 {
        logfs.batch([:rename("/live", "/old"), :rename("/staged", "/live")])
        logfs.rename("/old/v", "/v")
      } else {
        for _ in 0..12 {
          expect logfs.kind_of("/live/v") == :file and logfs.load("/live/v") == []
        }
      }))
    }
  }
}
