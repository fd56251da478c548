// The operations on files.

part of logfs

// Refers to a file wherever it's renamed, on any thread and in later mounts of the same memory. It
// needn't be closed. Once the file is removed, its methods fail with `:missing`.
//
// It belongs to its memory, and to older and newer copies of that. In a copy that lacks the file,
// it's `:missing`. On any other memory it may overwrite another file.
pub type File { link: Link }

pub File is Equal

// Makes a file, which appears with all of its contents or not at all.
pub fn create(path: Str, contents: [u8] = []) -> ignorable File fails Problem
    uses Memory, Volume, tasks {
  claim if succeeds { create_file(_, _, contents) returned _ }
  claim never uses Memory.store except [create_file]

  check_stamp()
  Split { directory, name } = split_path(path)
  File { link: in_directory(directory, lead => create_file(lead, name, contents)) }
}

fn create_file(lead: Lead, name: Str, contents: [u8]) -> Link fails Problem | Restart {
  // The directory only commits the name of a file whose own log and pages are safe.
  claim before Change.append(_, _, entry) {
    entry is :link(_, link) and Change.start_file(_, link, contents) returned _
  }

  claim if succeeds { Change.append returned _ }
  claim before Change.start_file(change, link, _) { change.taken.has(link.home) }

  create_node(lead, name, :file, (change, link) => change.start_file(link, contents))
}

// Whether `bytes` are the start of a new packed file's home page: its marker, and then its log.
spec fn is_new_home(bytes: [u8], home: Page, packed: Packed, contents: [u8]) -> Bool {
  bytes.size == packed.log_end()
    and bytes.size >= logs.first_entry_at
    and bytes.load_le64(0) == Position.of_span(home, packed.span()).word()
    and packed.has_log(bytes, packed.log_start, contents)
}

fn Change.start_file(edit self, link: Link, contents: [u8]) -> Node fails Problem {
  claim every persist(page, _, _) returned _ { page == link.home or @taken.has(page) }
  claim if contents.size <= 6 * page_size { Change.start_large never called }

  claim if succeeds {
    Change.start_large(_, link, contents) returned _
      or any Change.fill_pages(_, _, _, filled) returned packed {
        filled == contents
          and result is :file(:packed(made))
          and made == packed
          and any persist(page, at, bytes) returned _ {
            page == link.home and at == 0 and is_new_home(bytes, link.home, packed, contents)
          }
      }
  }

  planned = packing.plan(contents.size, logs.empty_span) else return @start_large(link, contents)

  // Nothing leads here yet, so the marker can be stored together with the entries.
  packed = @fill_pages(link.home, planned, contents)
  var bytes = List<u8>()
  bytes.reserve(Int(packed.span().end) + entries.header_size)
  bytes.put_le64(logs.Position.of_span(link.home, packed.span()).word())
  bytes.put_le64(0)
  packed.encode(contents, edit bytes)
  persist(link.home, 0, bytes)
  :file(:packed(packed))
}

fn Change.start_large(edit self, link: Link, contents: [u8]) -> Node fails Problem {
  claim every persist(page, _, _) returned _ { page == link.home or @taken.has(page) }
  claim if succeeds {
    any Change.write(_, draft, _, offset, bytes) returned _ {
      offset == 0 and bytes == contents and start_log(link, draft) returned _
    }
  }

  var draft = Log.empty(link.home).draft()
  @write(edit draft, FileIndex(), 0, contents)
  start_log(link, draft)
}

// Takes the pages that a packed file needs, and stores its blocks there.
fn Change.fill_pages(edit self, home: Page, planned: Packed, contents: [u8]) -> Packed
    fails Problem {
  proved require planned.is_sound() and planned.size == contents.size
  claim every persist(page, _, _) returned _ { @taken[old @taken.size..].has(page) }
  claim @taken.starts_with(old @taken)
  claim if succeeds { result == Packed { ..planned, pages: result.pages } }
  claim if succeeds {
    every n in 0..result.page_count {
      persist(
        result.pages[n],
        0,
        contents[n * page_size..min((n + 1) * page_size, contents.size)],
      ) returned _
    }
  }

  var packed = planned
  if packed.page_count == 0 { return packed }
  start = @take_pages(home, planned.page_count)
  packed.pages[..planned.page_count].copy_from(@taken[start..])
  packed.each_block((offset, page, length) => persist(page, 0, contents[offset..offset + length]))
  packed
}

pub fn open(path: Str) -> File fails Problem uses Volume, tasks {
  link = lookup_path(path) else fail :missing
  if link.kind != :file { fail :is_a_directory }
  File { link: Link { ..link, renames: 0 } }
}

// Replaces a file's contents, or makes the file. There has to be room for both versions at once.
pub fn save(path: Str, contents: [u8]) fails Problem uses Memory, Volume, tasks {
  check_stamp()
  Split { directory, name } = split_path(path)
  in_directory(directory, lead => {
    if save_over(lead, name, contents) { return }

    // The directory may have been renamed while this waited for a file that's gone.
    _ = try_in_directory(directory, now => create_file(now, name, contents)) catch Problem.exists {
      fail Restart.from_root
    }
  })
}

// Returns false if there's no such file.
inline fn save_over(lead: Lead, name: Str, contents: [u8]) -> Bool fails Problem | Restart {
  saved = with_file(lead, name, link => transact(change => {
    HeldFile { file, has_name } = change.hold_file(link)
    lead.confirm_name(name, link, has_name)
    change.replace_contents(link, file, contents)
  }))

  saved is not none
}

inline fn Change.replace_contents(edit self, link: Link, take file: FileNode, contents: [u8])
    fails Problem {
  claim before Change.submit(_, draft) {
    any Change.draft_contents(_, drafted, _, bytes) returned made {
      drafted == link and bytes == contents and identical(draft, made.draft)
    }
  }

  Update { draft, packed, .. } = @draft_contents(link, file, contents)
  @submit(draft)
  if packed is some(layout) { @effect = :replace(layout) }
}

// Stores a file's new contents, and returns the entries that put them in place of the old.
inline fn Change.draft_contents(
  edit self,
  link: Link,
  take file: FileNode,
  contents: [u8],
) -> Update fails Problem {
  claim every persist(page, _, _) returned _ { @taken.has(page) }

  // The new entries are never written over the old log. They lie beside it, or go on from its end.
  claim before Draft.in_home(page, span, _) {
    page == link.home and every at in span.start..span.end { not file.has_log_at(at) }
  }

  // A packed file's pages are safe before its log is planned, and that log is theirs.
  claim before Draft.in_home(_, span, log) {
    any Change.fill_pages(_, _, _, filled) returned packed {
      filled == contents and span == packed.span() and packed.has_log(log, 0, contents)
    }
  }

  claim if succeeds {
    (any Draft.in_home(_, _, _) returned made { identical(result.draft, made) })
      or result.draft.lies_after(file.log_end(link.home), @taken)
  }

  home = link.home
  if packing.plan(contents.size, file.home_span()) is some(planned) {
    packed = @fill_pages(home, planned, contents)
    var bytes = List<u8>()
    bytes.reserve(Int(packed.span().end - packed.log_start) + entries.header_size)
    packed.encode(contents, edit bytes)
    return Update { link, draft: Draft.in_home(home, packed.span(), bytes), packed }
  }

  indexed = file.with_index(home)
  var draft = indexed.log.draft()
  if indexed.index.size > 0 { @add(edit draft, :resize(0)) }
  @write(edit draft, FileIndex(), 0, contents)
  Update { link, draft }
}

// Returns all of a file, holes included. One that's larger than both 1 GiB and the whole memory is
// refused with `:too_large`. `File.read` works at any size.
pub fn load(path: Str) -> List<u8> fails Problem uses Memory, Volume, tasks {
  // Holes can't make it return more than a GiB, unless the memory itself is as large.
  claim if succeeds {
    result.size <= 1 << 30
      or any Memory.page_count(_) returned count { result.size <= count * page_size }
  }

  check_stamp()
  Split { directory, name } = split_path(path)
  in_directory(directory, lead => {
    loaded = with_file(lead, name, link => inspect(link, held => {
      lead.confirm_name(name, link, held.has_name)
      file = held.file
      if not is_loadable(file.size()) { fail Problem.too_large }
      var contents = List.filled(file.size(), u8(0))
      file.read(link.home, 0, edit contents)
      contents
    }))

    loaded else fail Problem.missing
  })
}

// Only holes can make a file larger than the memory.
fn is_loadable(size: Size) -> Bool { size <= 1 << 30 or size <= Memory.page_count(0) * page_size }

// Calls `act` with the file that `name` means, or returns none if there's none. `act` has to hold
// the file, which fails with `:missing` if that has just been removed, and then `confirm_name`.
inline fn with_file<R: Owned>(
  lead: Lead,
  name: Str,
  act: fn(Link) -> R fails Problem | Restart,
) -> R? fails Problem | Restart {
  link = try lookup(lead.directory, name)
  if link.kind != :file { fail Problem.is_a_directory }
  some(act(link) catch Problem.missing { fail Restart.from_directory })
}

// A file may have lost its name before it was held. If a rename ends after this, that comes second.
inline fn Lead.confirm_name(self, name: Str, link: Link, has_name: Bool) fails Problem | Restart {
  if not has_name and lookup(@directory, name) != link { fail Restart.from_directory }
  @confirm()
}

pub fn File.size(self) -> Size fails Problem uses Volume, tasks {
  inspect(@link, held => held.file.size())
}

// Reads from `offset` until `into` is full or the file ends, and returns how many bytes that was.
pub fn File.read(self, offset: Size, edit into: [u8]) -> Size fails Problem
    uses Memory, Volume, tasks {
  check_stamp()
  inspect(@link, held => {
    file = held.file
    count = (file.size() - offset).clamp(0, into.size)
    file.read(@link.home, offset, edit into[..count])
    count
  })
}

// Writes all of `bytes` or none. Any gap after the old end reads as zeros, and takes no space.
pub fn File.write(self, offset: Size, bytes: [u8]) fails Problem uses Memory, Volume, tasks {
  check_stamp()
  transact(
    change => change.write_to(change.hold_file(@link).file.with_index(@link.home), offset, bytes)
  )
}

// Writes at the end of the file, and returns where that was.
pub fn File.append(self, bytes: [u8]) -> ignorable Size fails Problem uses Memory, Volume, tasks {
  check_stamp()
  transact(change => {
    file = change.hold_file(@link).file.with_index(@link.home)
    change.write_to(file, file.index.size, bytes)
    file.index.size
  })
}

// Cuts the file short, or extends it with zeros.
pub fn File.resize(self, size: Size) fails Problem uses Memory, Volume, tasks {
  check_stamp()
  transact(change => {
    file = change.hold_file(@link).file.with_index(@link.home)
    if size == file.index.size { return }
    change.frees_a_page = file.index.has_page_from(size)
    change.append(file.log.tail(), :resize(size))
  })
}

fn Change.write_to(edit self, file: IndexedFile, offset: Size, bytes: [u8]) fails Problem {
  claim every persist(page, at, _) returned _ { @taken.has(page) or file.index.ends_by(page, at) }
  claim before Change.submit(change, draft) {
    draft.home == file.log.home and draft.lies_after(file.log.end, change.taken)
  }

  if bytes.is_empty() { return }
  var draft = file.log.draft()
  @write(edit draft, file.index, offset, bytes)
  @submit(draft)
}

// Stores `bytes` where they disturb nothing in `index`, and adds the entries that will point to
// them. Returns the file's new `folded`, which the draft's next write has to be given as `earlier`.
// That has to be in other blocks.
fn Change.write(
  edit self,
  edit draft: Draft,
  index: FileIndex,
  offset: Size,
  bytes: [u8],
  earlier: Folded? = none,
) -> ignorable Folded fails Problem {
  claim every persist(page, at, _) returned _ { @taken.has(page) or index.ends_by(page, at) }
  claim @taken.starts_with(old @taken) and draft.home == old draft.home
  claim every end: Position {
    if succeeds and (old draft).lies_after(end, old @taken) { draft.lies_after(end, @taken) }
  }

  // No entry names a block's page until the bytes that it adds there are safe.
  claim before Change.add(_, _, entry) {
    if entry is :block(_, page, length) {
      any persist(stored_page, at, stored) returned _ {
        stored_page == page and at + stored.size == length
      }
    }
  }

  if bytes.size > max_file_size - offset { fail :too_large }

  // Taking the pages together means that a write that's too large for the memory fails at once.
  var page_count = 0
  each_part(offset, bytes.size, (block, start, end) => {
    if index.placement(block, start, end) is :new_page(_) { page_count += 1 }
  })

  is_overwrite = offset + bytes.size <= index.size
  near = draft.home + if is_overwrite { 0 } else { offset / (run_size * page_size) }
  var next = if page_count > 0 { @take_pages(near, page_count, is_overwrite) } else { 0 }
  before = earlier else index.folded
  after = index.folded_after(before, offset, bytes.size)
  @keep_room(draft.home, before, after)
  each_part(offset, bytes.size, (block, start, end) => {
    part = bytes[block + start - offset..block + end - offset]
    match index.placement(block, start, end) {
      :in_log => @add(edit draft, :patch(block + start, part))
      :after_end_of(page) => {
        persist(page, start, part)
        @add(edit draft, :block(block, page, u16(end)))
      }
      :new_page(length) => {
        page = @taken[next]
        next += 1
        if part.size == length {
          persist(page, 0, part)
        } else {
          persist_merged(page, length, index, block + start, part)
        }

        @add(edit draft, :block(block, page, u16(length)))
      }
    }
  })

  after
}

// Stores the first `length` bytes of a block in `page`, with `part` in place of those at `offset`.
fn persist_merged(page: Page, length: Int, index: FileIndex, offset: Size, part: [u8]) {
  (block, start) = (offset / page_size * page_size, offset % page_size)
  end = start + part.size
  var merged = [u8(0); page_size]
  index.read(block, edit merged[..start])
  merged[start..end].copy_from(part)
  index.read(block + end, edit merged[end..length])
  persist(page, 0, merged[..length])
}
