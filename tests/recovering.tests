import logfs { Volume }
import random
import logfs/crashes { History }
import logfs/memory { Memory, page_size }
import ./helpers/drawing { random_step }
import ./helpers/recovery { recover }
import ./helpers/steps { attempt }
import ./model { Tree }

const page_count = 152

// Returns what a crash left partway through a rename, in a tree that's several levels deep.
fn crashed_image(seed: Int) -> List<u8> {
  var rng = random.new(seed), tree = Tree {}
  with Memory, History = crashes.new(page_count) {
    logfs.format()
    with Volume = logfs.mount() {
      for _ in 0..80 {
        step = random_step(edit rng, tree)
        expect attempt(step) == tree.attempt(step)
      }

      for path in ["/x", "/x/y", "/x/z"] { logfs.make_directory(path) }
      for n in 0..9 { logfs.create("/x/y/{n}", rng.bytes(n * 300)) }
      History.forget()
      logfs.rename("/x/y", "/x/z/y")
      History.image_after(rng.below(History.steps() + 1), :torn(seed))
    }
  }
}

test "recovery gives the same tree with any number of threads" (seed: u32) {
  image = crashed_image(seed)
  alone = recover(image, threads: 1)
  expect alone.tree.items.has("/x/y/8") != alone.tree.items.has("/x/z/y/8")
  for threads in [2, 3, 4, 7, 1000, Int.max_value()] { expect recover(image, threads) == alone }
}

// Mounts an image, and then uses every file and directory. It reads only the ends of each file,
// since damage can make one huge. Returns the paths, or none if the image is refused.
fn use_everything(image: [u8], threads: Int) -> List<Text>? {
  with Memory = memory.from_image(image) else panic("an image is whole pages") {
    with Volume = (logfs.mount(threads) catch :damaged | :not_formatted { return none }) {
      var paths: List<Text> = [""], next = 0, bytes = [u8(0); 3 * page_size]
      while paths.get(next) is some(found) {
        path = copy found
        next += 1
        if logfs.kind_of(path) == :directory {
          for name in logfs.list(path) { paths.push("{path}/{name}") }
        } else {
          file = logfs.open(path)
          _ = file.read(0, edit bytes)
          _ = file.read(max(file.size() - 10, 0), edit bytes)
          file.write(5, "still works")
        }
      }

      for path in reverse paths[1..] { logfs.remove(path) }
      paths
    }
  }
}

test "damaged memory is refused or works, and the threads agree on which" (seed: u32) {
  image = crashed_image(seed)
  var rng = random.new(seed)
  used = List
    .filled_by(image.size / 8, n => n * 8)
    .filter(at => at % page_size < 128 and image.load_le64(at) != 0)
  for _ in 0..60 {
    var damaged = copy image
    at = used[rng.below(used.size)]
    match rng.below(3) {
      0 => damaged[at + rng.below(8)] ^= u8(1 << rng.below(8))
      1 => damaged.store_le64(at, image.load_le64(used[rng.below(used.size)]))
      else => damaged.store_le64(at, rng.next())
    }

    expect use_everything(damaged, 1) == use_everything(damaged, 3)
  }
}

test "a directory that contains the root, or a page with two owners, is damage" {
  var image = with Memory = memory.new(16) {
    logfs.format()
    with Volume = logfs.mount() {
      for path in ["/a", "/b"] { logfs.make_directory(path) }
    }

    memory.image()
  }

  // These are the homes in the root's two entries.
  (a, b) = (page_size + 20, page_size + 52)
  image.store_le32(b, each(u32(0), 1, image.load_le32(a), 16))
  expect use_everything(image, 2) is none
}

test "memory that has grown or shrunk since it was formatted is damaged" {
  var image = crashed_image(1)
  if each(true, false) {
    image.grow_by(page_size, 0)
  } else {
    image.truncate(image.size - page_size)
  }

  expect use_everything(image, 1) is none
}
