import cores
import logfs { Refusal, Volume }
import random
import logfs/memory { Memory, page_size }
import ./helpers/drawing { counting_from, random_batch, random_file_step }
import ./helpers/recovery { check_mount, check_refusal }
import ./helpers/samples { add_record, one_of_each, set_up_records }
import ./helpers/steps { attempt, attempt_batch, current_tree }
import ./model { Step, Tree }

with Memory = memory.new(200)

test "a batch changes a file and its index, unless its check no longer holds" {
  set_up_records()
  with Volume = logfs.mount() {
    logfs.batch(add_record())
    expect attempt_batch(add_record()) == Refusal { problem: :changed, step: 0 }
    expect logfs.load("/data") == "aaaabb".bytes and logfs.load("/index") == "6".bytes
    check_mount()
  }
}

test "each step of a batch sees what the earlier ones did, and open files follow" {
  set_up_records()
  with Volume = logfs.mount() {
    (records, index) = (logfs.open("/data"), logfs.open("/index"))
    logfs.batch(one_of_each())
    expect logfs.list("/") == ["e", "index"] and logfs.list("/e") == ["x", "y"]
    expect logfs.load("/e/x") == "Jello\0\0!".bytes and logfs.load("/index") == "new".bytes

    var bytes = [u8(0); 4]
    expect records.read(0, edit bytes) == 4 and bytes.utf8() == "aaaa"
    expect index.read(0, edit bytes) fails :missing

    logfs.batch([:save("/e/y", "saved".bytes)])
    expect records.size() == 5 and logfs.open("/e/y") == records
    check_mount()
  }
}

test "a refusal names the first step that's refused, and changes nothing" {
  set_up_records()
  with Volume = logfs.mount() {
    check_refusal(
      [:save("/index", "9".bytes), :rename("/data", "/old"), :append("/data", "b".bytes)],
      Refusal { problem: :missing, step: 2 },
    )

    check_refusal([:make_directory("/d"), :create("/d/x", []), :remove("/d")], Refusal {
      problem: :not_empty,
      step: 2,
    })

    check_refusal([:save("/index", "9".bytes), :check_bytes("/index", 0, "4".bytes)], Refusal {
      problem: :changed,
      step: 1,
    })

    check_refusal([:check_bytes("/data", 3, "aa".bytes), :remove("/nothing")], Refusal {
      problem: :changed,
      step: 0,
    })
  }
}

fn shown_refusal(steps: [Step]) -> Text {
  refusal = attempt_batch(steps) else panic("the batch is refused")
  "{refusal}"
}

test "a refusal is shown with its step, if it has one" {
  with Memory = memory.new(100) {
    logfs.format()
    with Volume = logfs.mount() {
      expect shown_refusal([:make_directory("/a"), :remove("/b")])
        == "step 1: there's no such file or directory"
      expect shown_refusal([:save("/big", List.filled(1 << 20, 1))]) == "the memory is full"
      expect logfs.list("/").is_empty()
    }
  }
}

test "a write of no bytes doesn't extend a file, and a check of none holds up to its size" {
  with Memory = memory.new(100) {
    logfs.format()
    with Volume = logfs.mount() {
      logfs.create("/f", "abc")
      logfs.batch([:write("/f", 100, []), :check_size("/f", 3), :check_bytes("/f", 3, [])])
      expect attempt_batch([:check_bytes("/f", 4, [])]) == Refusal { problem: :changed, step: 0 }
    }
  }
}

// The smaller batches leave more of a file's earlier life to be found under the later ones.
test "a batch does just what its steps would do in order, or nothing" (seed: u32) {
  var rng = random.new(seed), tree = Tree {}
  logfs.format()
  for _ in 0..3 {
    with Volume = logfs.mount() {
      for _ in 0..8 {
        steps = if rng.chance(0.5) {
          random_batch(edit rng, tree, 12)
        } else {
          List.filled_by(rng.between(1, 6), _ => random_file_step(edit rng, "/a"))
        }

        expect attempt_batch(steps) == tree.attempt_batch(steps)
        expect current_tree() == tree
      }

      check_mount()
    }
  }
}

fn save_both(round: Int) -> List<Step> {
  [:save("/a", counting_from(round, 81_920)), :save("/b", counting_from(round + 1, 81_920))]
}

test "a batch needs room for the old and new versions of all of its files" {
  with Memory = memory.new(80) {
    logfs.format()
    with Volume = logfs.mount() {
      logfs.batch(save_both(0))
      (before, free) = (current_tree(), logfs.free_pages())
      expect attempt_batch(save_both(2)) == Refusal { problem: :no_space, step: none }
      expect current_tree() == before and logfs.free_pages() == free
      check_mount()
      for step in save_both(2) { expect attempt(step) is none }
    }
  }
}

test "a thousand batches that replace the same files cost no space for good" {
  logfs.format()
  with Volume = logfs.mount() {
    for round in 0..=1000 { logfs.batch(save_both(round)) }
    expect logfs.load("/b") == counting_from(1001, 81_920)
    check_mount()
  }
}

test "a step is refused for what its single call would be, however odd its paths" {
  paths: List<Text> = [
    "",
    "/",
    "data",
    "//d//",
    "/d/..",
    "/./data",
    "/data/x",
    "/d/e",
    "/d/e/f",
    "/no/x",
    "/no/./x",
    "/{"n".repeat(256)}",
  ]

  path = paths[each(0..12)]
  var steps: List<Step> = [
    :create(path, []),
    :save(path, [1]),
    :write(path, 1 << 56, []),
    :write(path, 1 << 56, [1]),
    :append(path, [1]),
    :resize(path, 9),
    :make_directory(path),
    :remove(path),
    :remove_tree(path),
  ]

  steps.extend(paths.map(other => Step.rename(path, other)))
  for step in steps {
    outcomes = [true, false].map(is_batch => with Memory = memory.new(20) {
      set_up_records()
      with Volume = logfs.mount() {
        for directory in ["/d", "/d/e"] { logfs.make_directory(directory) }
        (if is_batch { attempt_batch([step])?.problem } else { attempt(step) }, current_tree())
      }
    })

    expect outcomes[0] == outcomes[1]
  }
}

test "a batch's holes take no space, up to the largest size" {
  set_up_records()
  with Volume = logfs.mount() {
    (last, free) = ((1 << 56) - 1, logfs.free_pages())
    logfs.batch([:create("/f", [1]), :write("/f", last, [2]), :resize("/data", 1 << 56)])
    logfs.batch([:check_bytes("/f", last - 2, [0, 0, 2]), :check_bytes("/data", last, [0])])
    expect logfs.free_pages() == free - 1
    expect attempt_batch([:append("/f", [3])]) == Refusal { problem: :too_large, step: 0 }
    expect attempt_batch([:check_bytes("/f", last, [2, 0])])?.problem == :changed
  }
}

test "only what a batch leaves takes room, and a small file takes one page" {
  set_up_records()
  with Volume = logfs.mount() {
    free = logfs.free_pages()
    logfs.batch([
      :create("/huge", counting_from(0, 300 * page_size)),
      :remove("/huge"),
      :create("/small", counting_from(0, 3000)),
      :append("/small", counting_from(0, 936)),
    ])

    expect logfs.free_pages() == free - 1
  }
}

// This is README.md's example.
// Adds a record to /data, and the place where it starts to /index.
fn add_indexed(record: Str) {
  loop {
    size = logfs.open("/data").size()
    logfs.batch([
      :check_size("/data", size),
      :append("/data", record.bytes),
      :append("/index", "{size}\n".bytes),
    ]) catch logfs.Refusal { problem: :changed, .. } {
      continue  // Another thread came first, so look again.
    }

    return
  }
}

test "a check and a retry keep an index right, with no locks" {
  logfs.format()
  with Volume = logfs.mount() {
    for path in ["/data", "/index"] { logfs.create(path) }
    simulate(only: [], () => cores.each(3, _ => add_indexed("ab")))
    expect logfs.load("/data") == "ababab".bytes and logfs.load("/index") == "0\n2\n4\n".bytes
  }
}
