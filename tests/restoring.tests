// Volumes and open files that outlive what the memory held when they were made.

import logfs { File, Volume }
import random { Rng }
import logfs/memory { Memory, page_size }
import ./helpers/drawing { random_step }
import ./helpers/replaced { Untouched, check_shut_out }
import ./helpers/steps { attempt, current_tree }

const page_count = 100

with Memory = memory.new(page_count)

fn restore(image: [u8]) {
  for page in 0..page_count {
    Memory.store(page, 0, image.chunk(page, page_size))
    Memory.flush(page, 0, page_size)
  }
}

fn wipe() { restore(List.filled(page_count * page_size, u8(0))) }

test "a volume from before a restore is shut out by the mount after it" {
  logfs.format()
  with Volume = logfs.mount() { logfs.save("/keep", "kept") }
  backup = memory.image()
  with Volume = logfs.mount() {
    restore(backup)
    with Volume = logfs.mount() { logfs.save("/new", "new") }
    before = memory.image()
    expect logfs.save("/stale", "stale") fails :needs_mount
    expect logfs.load("/keep") fails :needs_mount
    expect memory.image() == before
  }

  with Volume = logfs.mount() { expect logfs.list("/") == ["keep", "new"] }
}

test "a volume from before the memory was zeroed and formatted is shut out by the next mount" {
  logfs.format()
  with Volume = logfs.mount() {
    wipe()
    logfs.format()
    with Volume = logfs.mount() { logfs.save("/new", "new") }
    expect logfs.save("/stale", "stale") fails :needs_mount
  }

  with Volume = logfs.mount() { expect logfs.list("/") == ["new"] }
}

// Puts any earlier image in the memory, or a new file system, or leaves it as it is.
fn replace_at_random(edit rng: Rng, images: [List<u8>]) {
  match rng.below(6) {
    0..3 => restore(images[rng.below(images.size)])
    3 => {
      wipe()
      logfs.format()
    }
    4 => logfs.format()
    else => {}
  }
}

test "only the latest volume uses the memory, whatever was put there between mounts" (seed: u32) {
  var rng = random.new(seed)
  logfs.format()
  var images: List<List<u8>> = [memory.image()], volumes = List.filled_by(1, _ => logfs.mount())
  for latest in 0..6 {
    tree = with Volume = edit volumes[latest] {
      for _ in 0..4 { _ = attempt(random_step(edit rng, current_tree())) }
      current_tree()
    }

    images.push(memory.image())
    replace_at_random(edit rng, images)
    volumes.push(logfs.mount())
    for edit earlier in volumes[..=latest] {
      with Memory = Untouched {}, Volume = edit earlier { check_shut_out(edit rng, tree) }
    }
  }
}

test "in a backup, an open file goes on working if it's there, and is missing if it's not" {
  is_in_place = each(false, true)
  logfs.format()
  keep = with Volume = logfs.mount() { logfs.create("/keep", "k") }
  backup = memory.image()
  draft = with Volume = logfs.mount() { logfs.create("/draft", "scratch") }
  if is_in_place {
    restore(backup)
    check_backup(keep, draft)
  } else {
    with Memory = memory.from_image(backup) else panic("an image is whole pages") {
      check_backup(keep, draft)
    }
  }
}

fn check_backup(keep: File, draft: File) {
  with Volume = logfs.mount() {
    logfs.create("/draft", "precious")
    logfs.rename("/draft", "/final")
    var bytes = [u8(0); 4]
    expect draft.write(0, "XXXX") fails :missing
    expect draft.read(0, edit bytes) fails :missing
    expect draft.size() fails :missing
    expect logfs.load("/final") == "precious".bytes

    keep.append("!")
    expect logfs.load("/keep") == "k!".bytes
  }
}

// Each file holds its own number. The names are few, so the copies make their files in the same
// pages.
test "on any older or newer copy, an open file reaches the one that was opened or none" (
  seed: u32,
) {
  var rng = random.new(seed), files = List<File>()
  logfs.format()
  var images: List<List<u8>> = [memory.image()]
  for _ in 0..8 {
    replace_at_random(edit rng, images)
    with Volume = logfs.mount() {
      for _ in 0..3 {
        (path, other) = ("/{rng.below(2)}", "/{rng.below(3)}")
        logfs.remove(path) catch :missing {}
        if rng.chance(0.5) {
          files.push(logfs.create(path, [u8(files.size)]))
        } else {
          logfs.batch([:create(path, [u8(files.size)])])
          files.push(logfs.open(path))
        }

        if rng.chance(0.5) { logfs.rename(path, other) }
        if rng.chance(0.5) { images.push(memory.image()) }
        check_reach(files)
      }
    }
  }
}

fn check_reach(files: [File]) {
  present = logfs.list("/").map(name => Int(logfs.load("/{name}")[0]))
  for n, file in files {
    var number = [u8(0)]
    if present.has(n) {
      expect file.read(0, edit number) == 1 and number[0] == n
    } else {
      expect file.read(0, edit number) fails :missing
    }
  }
}
