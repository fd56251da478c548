// The entries of a log, and how they're stored. Each is a header of 16 bytes, and then its name or
// data, padded to a multiple of 16 so that a header never costs two flushes.
//
//     byte 0    1        2         4       8         16
//          tag  renames  length    page    number    name or data

part proofs/entries

import ../memory { page_size }

pub const header_size = 16
pub const max_name_size = 255
pub const max_file_size = 1 << 56

pub type Page = u32
pub type Kind = file | directory

// Identifies a file or a directory by its first page. Pages are used again, but serials aren't:
// each mount counts them from a random start.
//
// `renames` counts the times that a file had been renamed when it got this name. Its node has the
// count too, so whoever holds it can tell that it still has the name, without looking again.
pub data Link { home: Page, serial: u64, kind: Kind, renames: u8 = 0 }

// The count stops here, and from then on tells nothing.
pub const many_renames = 255

pub fn Link.renamed(self) -> Link {
  Link { ..self, renames: u8(min(Int(@renames) + 1, many_renames)) }
}

// A file is divided into blocks, each as large as a page.
pub type Entry =
  | link(Str, Link)  // The name now means this, whatever it meant before.
  | unlink(Str)
  | block(Size, Page, u16)  // The block at this offset is that much of the page, and then zeros.
  | patch(Size, [u8])       // These bytes replace the ones at this offset, all in one block.
  | resize(Size)

const file_tag = 1
const directory_tag = 2
const unlink_tag = 3
pub const block_tag = 4
pub const patch_tag = 5
const resize_tag = 6

pub fn is_name(name: Str) -> Bool { is_name_without_slash(name) and not name.has('/') }

// The same, for a name that's known to have no slash.
pub fn is_name_without_slash(name: Str) -> Bool {
  1 <= name.size <= max_name_size and name != "." and name != ".."
}

// Whether a log may hold this entry.
pub fn Entry.is_valid(self) -> Bool {
  match self {
    :link(name, _) | :unlink(name) => is_name(name)
    :block(offset, _, length) => offset % page_size == 0 and is_in_one_block(offset, length)
    :patch(offset, bytes) => is_in_one_block(offset, bytes.size)
    :resize(_) => true
  }
}

fn is_in_one_block(offset: Size, length: Size) -> Bool {
  offset < max_file_size and 1 <= length <= page_size - offset % page_size
}

// The bytes that an entry takes in a log, if its name or data is this long.
pub fn stored_size(payload_size: Size) -> Int {
  claim result % 16 == 0 and 16 + payload_size <= result < 32 + payload_size

  header_size + payload_size.round_up(header_size)
}

pub fn Entry.size(self) -> Int { stored_size(@payload().size) }

fn Entry.payload(self) -> [u8] {
  match self {
    :link(name, _) | :unlink(name) => name.bytes
    :patch(_, bytes) => bytes
    :block(_, _, _) | :resize(_) => []
  }
}

// The header that an entry is stored with.
pub spec fn Entry.header(self) -> Header {
  match self {
    :link(name, link) => Header {
      tag: tag_of(link.kind),
      length: u16.wrap(name.size),
      page: link.home,
      number: link.serial,
    }
    :unlink(name) => Header { tag: unlink_tag, length: u16.wrap(name.size), page: 0, number: 0 }
    :block(offset, page, length) => Header { tag: block_tag, length, page, number: u64(offset) }
    :patch(offset, bytes) => Header {
      tag: patch_tag,
      length: u16.wrap(bytes.size),
      page: 0,
      number: u64(offset),
    }
    :resize(size) => Header { tag: resize_tag, length: 0, page: 0, number: u64(size) }
  }
}

pub spec fn has_header(bytes: [u8], at: Int, header: Header) -> Bool {
  0 <= at <= bytes.size - header_size
    and bytes[at] == header.tag
    and bytes.load_le16(at + 2) == header.length
    and bytes.load_le32(at + 4) == header.page
    and bytes.load_le64(at + 8) == header.number
}

// Whether `entry` is stored in `bytes`, from `at` on.
pub spec fn has_entry(bytes: [u8], at: Int, entry: Entry) -> Bool {
  has_header(bytes, at, entry.header())
    and at + entry.size() <= bytes.size
    and bytes[at + header_size..at + header_size + entry.payload().size] == entry.payload()
    and if entry is :link(_, link) { bytes[at + 1] == link.renames }
}

pub inline fn Entry.encode(self, edit out: List<u8>) {
  require @is_valid()
  claim out.size == old out.size + @size() and out.starts_with(old out)
  claim has_entry(out, old out.size, self)

  match self {
    :link(name, link) => encode_link(name, link, edit out)
    :unlink(name) => encode_parts(unlink_tag, name.size, 0, 0, name, edit out)
    :block(offset, page, length) => encode_parts(block_tag, length, page, u64(offset), [], edit out)
    :patch(offset, bytes) => encode_parts(patch_tag, bytes.size, 0, u64(offset), bytes, edit out)
    :resize(size) => encode_parts(resize_tag, 0, 0, u64(size), [], edit out)
  }
}

inline fn encode_parts(
  tags: u16,
  length: Size,
  page: Page,
  number: u64,
  payload: [u8],
  edit out: List<u8>,
) {
  spec at = old out.size
  claim out.size == at + stored_size(payload.size) and out.starts_with(old out)
  claim out.load_le16(at) == tags and out.load_le16(at + 2) == length
  claim out.load_le32(at + 4) == page and out.load_le64(at + 8) == number
  claim out[at + header_size..at + header_size + payload.size] == payload

  size = out.size + stored_size(payload.size)
  out.put_le64(u64(tags) | (u64(u16(length)) << 16) | (u64(page) << 32))
  out.put_le64(number)
  if payload.is_empty() { return }
  out.extend(payload)
  out.extend([u8(0); header_size])  // Too much padding is quicker to add than just enough.
  out.truncate(size)
}

// The next few are for a directory's entries that are known to be sound, and begin `stored`.

pub fn encode_link(name: [u8], link: Link, edit stored: List<u8>) {
  claim stored.size == old stored.size + stored_size(name.size) and stored.starts_with(old stored)
  claim is_link(stored[old stored.size..])
  claim stored_name(stored[old stored.size..]) == name
  claim stored_link(stored[old stored.size..]) == link
  claim if is_whole(old stored) {
    is_whole(stored) and every other: List<u8> {
      link_after(stored, other, none)
        == if other == name { link } else { link_after(old stored, other, none) }
    }
  }

  tags = u16(tag_of(link.kind)) | (u16(link.renames) << 8)
  encode_parts(tags, name.size, link.home, link.serial, name, edit stored)
  spec added = stored[old stored.size..]

  prove every other: List<u8> {
    if is_whole(old stored) {
      link_after(stored, other, none)
        == link_after(added, other, link_after(old stored, other, none))
    }
  } by {
    whole_logs_join(old stored, added, other, none)
  }
}

pub inline fn is_link(stored: [u8]) -> Bool { stored[0] == file_tag or stored[0] == directory_tag }

pub inline fn stored_link(stored: [u8]) -> Link {
  kind: Kind = if stored[0] == file_tag { :file } else { :directory }
  Link { home: stored.load_le32(4), serial: stored.load_le64(8), kind, renames: stored[1] }
}

pub inline fn stored_name(stored: [u8]) -> [u8] {
  stored[header_size..header_size + Int(stored.load_le16(2))]
}

// What a name means after a directory's entries, given what it meant before them.
pub spec fn link_after(stored: [u8], name: [u8], before: Link?) -> Link? {
  decreases stored.size

  size = first_size(stored) else return before
  header = stored[..header_size]
  meant: Link? = if is_link(header) { stored_link(header) } else { none }
  is_named = stored[header_size..header_size + stored.load_le16(2)] == name
  link_after(stored[size..], name, if is_named { meant } else { before })
}

// Whether `stored` ends where an entry does.
pub spec fn is_whole(stored: [u8]) -> Bool {
  decreases stored.size

  size = first_size(stored) else return stored.is_empty()
  is_whole(stored[size..])
}

spec fn first_size(stored: [u8]) -> Int? {
  if stored.size < header_size { return none }
  size = header_size + (stored.load_le16(2) + 15) / 16 * 16
  if size <= stored.size { size } else { none }
}

fn tag_of(kind: Kind) -> u8 {
  if kind == :file { file_tag } else { directory_tag }
}

// The first 16 bytes of an entry, which may be damaged.
pub data Header { tag: u8, length: u16, page: Page, number: u64 }

pub inline fn decode_header(bytes: [u8]) -> Header? {
  if bytes.size < header_size { return none }
  Header {
    tag: bytes[0],
    length: bytes.load_le16(2),
    page: bytes.load_le32(4),
    number: bytes.load_le64(8),
  }
}

pub fn Header.is_block(self) -> Bool { @tag == block_tag }

pub fn Header.is_patch(self) -> Bool { @tag == patch_tag }

// The shortcuts for a directory's entries agree with `decode`, on any entry that it accepts.
pub proof fn sound_names_need_no_decoding(stored: [u8]) {
  claim if decode(stored) is some(:link(name, link)) {
    is_link(stored) and stored_name(stored) == name.bytes and stored_link(stored) == link
  }

  claim if decode(stored) is some(:unlink(name)) {
    not is_link(stored) and stored_name(stored) == name.bytes
  }
}

// Reads the entry that `bytes` begin with, or returns none if they're damaged.
pub fn decode(bytes: [u8]) -> Entry? {
  claim never panics
  claim if result is some(entry) { entry.is_valid() and entry.size() <= bytes.size }
  claim every entry: Entry {
    if entry.is_valid() and has_entry(bytes, 0, entry) { result == entry }
  }

  Header { tag, length, page, number } = try decode_header(bytes)
  payload = bytes.slice(header_size, header_size + Int(length))
  entry: Entry = match tag {
    entries.file_tag | entries.directory_tag => :link(try payload?.utf8(), stored_link(bytes))
    entries.unlink_tag => :unlink(try payload?.utf8())
    entries.block_tag => :block(try Size.of(number), page, length)
    entries.patch_tag => :patch(try Size.of(number), try payload)
    entries.resize_tag => :resize(try Size.of(number))
    else => return none
  }

  if entry.is_valid() and entry.size() <= bytes.size { entry } else { none }
}
