import cores
import logfs { Volume }
import random { Rng }
import logfs/memory { Memory }
import ./helpers/races { Request, check_race }
import ./helpers/samples { wasteful_file }
import ./model { Step }

fn two_trees() -> List<Step> {
  ["/t", "/t/a", "/t/a/m", "/t/b", "/o", "/o/m"].map(path => Step.make_directory(path))
    + ["/t/a/x", "/t/a/m/x", "/t/b/x", "/o/x"].map(path => Step.save(path, path.bytes))
}

fn random_removal(edit rng: Rng) -> Request {
  match rng.below(6) {
    0..=2 => :change(:remove_tree("/t"))
    3 => :change(:remove_tree("/t/a"))
    4 => :batch([:rename("/t/a/x", "/o/y"), :remove_tree("/t")])
    else => :batch([
      :remove_tree("/t"),
      :make_directory("/t"),
      :make_directory("/t/a"),
      :create("/t/a/x", [5]),
    ])
  }
}

// No path leads through a directory that's moved, so rule 5's exception doesn't apply.
fn random_request_near_tree(edit rng: Rng) -> Request {
  paths: List<Text> = ["/t/a/x", "/t/a/y", "/t/b/x", "/o/x"]
  path = paths[rng.below(4)]
  match rng.below(10) {
    0 => :change(:save(path, [6]))
    1 => :change(:create(path, [7]))
    2 => :change(:remove_tree(path))
    3..=4 => :change(:rename(path, paths[rng.below(4)]))
    5 => :change(:rename("/t/a/m", ["/o/n", "/t/b/n", "/t/a/n"][rng.below(3)]))
    6 => :change(:rename("/o/m", "/t/b/m"))
    7 => :list("/t/a")
    8 => :look_for(path)
    else => :load(path)
  }
}

test "threads that use a tree as it's removed get what taking turns would give" (seed: u32) {
  var rng = random.new(seed)
  check_race(two_trees(), [
    [random_removal(edit rng)],
    List.filled_by(3, _ => random_request_near_tree(edit rng)),
    List.filled_by(3, _ => random_request_near_tree(edit rng)),
  ])
}

test "once a call has found any of a tree gone, every later call finds all of it gone" {
  looks: List<Request> = [:look_for("/t"), :list("/t/b"), :load("/t/a/x"), :load("/t/a/m/x")]
  check_race(two_trees(), [[:change(:remove_tree("/t"))], looks, looks.reversed()])
}

test "a removed tree's open files are gone just when its name is" {
  is_batch = each(false, true)
  with Memory = memory.new(32) {
    logfs.format()
    with Volume = logfs.mount() {
      logfs.batch(two_trees())
      file = logfs.open("/t/a/m/x")
      simulate(only: [], () => cores.each(3, thread => if thread > 0 {
        for _ in 0..12 {
          if logfs.kind_of("/t") is none { expect file.size() fails :missing }
          _ = file.size() catch :missing { expect logfs.kind_of("/t") is none }
        }
      } else if is_batch {
        logfs.batch([:remove_tree("/t")])
      } else {
        logfs.remove_tree("/t")
      }))
    }
  }
}

// Whichever directory the removal holds first, one of the renames wants them the other way round.
test "removals of trees, and renames between their branches, don't wait for each other forever" {
  check_race(two_trees(), [
    [:change(:remove_tree("/t"))],
    [:change(each(Step.rename("/t/a/m", "/t/b/m"), :rename("/t/b", "/t/a/b")))],
    [:change(each(Step.remove_tree("/t/a"), :rename("/t/a/x", "/o/x")))],
  ])
}

// No page is free at first.
test "a tree can be removed while its files are being reclaimed" {
  setup = [Step.make_directory("/t")] + wasteful_file("/t/a") + wasteful_file("/t/b")[..16]
  check_race(setup, [
    [:change(:remove_tree("/t"))],
    [:change(:create("/c", [4])), :load("/t/a")],
    [:change(:make_directory("/d"))],
  ])
}
