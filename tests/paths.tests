import logfs { Problem, Volume }
import random { Rng }
import logfs/memory { Memory }
import ./helpers/steps { attempt, current_tree }
import ./model { Step, Tree }

with Memory = memory.new(128)

// The model's spelling of a path, or none if one of its names isn't allowed.
fn plain(path: Str) -> Text? {
  names = path.split('/').filter(name => not name.is_empty())
  if names.any(name => name == "." or name == ".." or name.size > 255) { return none }
  names.map(name => "/{name}").join("")
}

// The same, for a call that doesn't accept the root.
fn plain_below_root(path: Str) -> Text fails Problem {
  spelled = plain(path) else fail :bad_path
  if spelled.is_empty() { fail :bad_path }
  spelled
}

// There are so few names that a path is often used again after its directory has been moved,
// removed or made anew.
fn random_path(edit rng: Rng) -> Text {
  var path = ""
  for _ in 0..[0, 1, 1, 1, 1, 2, 2, 2, 2, 3, 3][rng.below(11)] {
    path.add(if rng.chance(0.1) { "//" } else { "/" })
    path.add(match rng.below(60) {
      0 => "."
      1 => ".."
      2 => "n".repeat(256)
      3..30 => "a"
      else => "..b"
    })
  }

  if rng.chance(0.1) { path.add("/") }
  if rng.chance(0.2) { path.trim_prefix("/") } else { path }
}

fn step_of<E>(choice: Int, from: Str, to: Str, spell: fn(Str) -> Text fails E) -> Step fails E {
  match choice {
    0..3 => :make_directory(spell(from))
    3 => :save(spell(from), to.bytes)
    4 => :create(spell(from), to.bytes)
    5..7 => :remove(spell(from))
    7 => :remove_tree(spell(from))
    else => :rename(spell(from), spell(to))
  }
}

type Seen = nothing | names(List<Text>) | contents(List<u8>) | refused(Problem)

fn look_at(path: Str) -> Seen {
  {
    match logfs.kind_of(path) {
      none => Seen.nothing
      some(:directory) => :names(logfs.list(path))
      some(:file) => :contents(logfs.load(path))
    }
  } catch problem {
    :refused(problem)
  }
}

fn Tree.look_at(self, path: Str) -> Seen {
  spelled = plain(path) else return :refused(:bad_path)
  if spelled.is_empty() or @items.get(spelled) is some(:directory) {
    names = @items.filter_map((other, _) => other.strip_prefix("{spelled}/"))
    return :names(names.filter(name => not name.has('/')).map(name => copy name).sorted())
  }

  Seen.contents(@contents(spelled)) catch problem {
    if problem == :missing { :nothing } else { :refused(problem) }
  }
}

test "a path means the same however it's spelled, and whatever it meant before" (seed: u32) {
  var rng = random.new(seed), tree = Tree {}
  logfs.format()
  with Volume = logfs.mount() {
    for _ in 0..300 {
      (choice, from, to) = (rng.below(11), random_path(edit rng), random_path(edit rng))
      expected = tree.attempt(step_of(choice, from, to, plain_below_root)) catch problem { problem }
      expect attempt(step_of(choice, from, to, path => copy path)) == expected
      path = random_path(edit rng)
      expect look_at(path) == tree.look_at(path)
    }

    expect current_tree() == tree
  }
}
