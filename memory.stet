// Persistent memory: the port that the file system is written against, and a fast simulation of it.
// To see what a power failure leaves behind, use crashes.stet instead.

pub module

pub const word_size = 8
pub const line_size = 64
pub const page_size = 4096

// Pages are numbered in 32 bits, which is enough for 16 TiB.
pub type PageCount = Int where 0 <= it < 1 << 32

// A store is visible at once, but it's only sure to survive a power failure once its lines have
// been flushed. Until then each aligned word survives or not by itself, and no word is ever torn.
//
// Every operation begins with a page, so that a List of providers can share the pages among them.
pub port Memory {
  // The size of the whole memory, whichever page is named.
  page_count(page: Int) readonly -> PageCount

  load(page: Int, at: Int, edit into: [u8]) readonly
    require 0 <= at <= page_size - into.size

  store(page: Int, at: Int, bytes: [u8])
    require 0 <= at <= page_size - bytes.size

  // Flushes each line that holds any of these bytes, and returns when they're safe.
  flush(page: Int, at: Int, size: Int)
    require size > 0, 0 <= at <= page_size - size
}

// Whether every load so far gave what `image` has there. Claims about reading suppose this.
internal spec fn loads_match(image: [u8]) -> Bool {
  every Memory.load(page, at, into) returned _ { appears_at(image, into, page * page_size + at) }
}

// Whether `byte` is what `image` has at `source`, or is a zero that has no source.
internal spec fn is_from(image: [u8], source: Int?, byte: u8) -> Bool {
  if source is some(address) { image.get(address) == byte } else { byte == 0 }
}

// How many lines hold some of the `size` bytes from `at` on.
internal fn line_count(at: Int, size: Int) -> Int {
  (at + size - 1) / line_size - at / line_size + 1
}

// Copies out all that the memory holds, flushed or not. Nothing should be writing meanwhile.
pub fn image() -> List<u8> uses Memory {
  var bytes = List.filled(Memory.page_count(0) * page_size, u8(0))
  for page in 0..bytes.size / page_size { Memory.load(page, 0, edit bytes.chunk(page, page_size)) }
  bytes
}

// A List of providers has at most 256 locks, and a volume needs a few more shards than this.
internal const bank_count = 248

// Holds every 248th page under a lock of its own, so that threads seldom meet.
pub locked type Bank {
  page_count: PageCount,
  bytes: List<u8>,

  // The padding keeps the fields that change out of the cache lines of those that are only read.
  padding: [u8; 64] = [0; 64],
  flushed_lines: Int = 0,

  // Nothing reads this. Writing it fetches the count's line while the stored bytes' lines are being
  // fetched, and not after them, in the flush.
  last_stored: Int = 0,
  more_padding: [u8; 128] = [0; 128],
}

// Returns zeroed memory, for `with Memory = memory.new(page_count) { … }`.
pub fn new(page_count: PageCount) -> List<Bank> {
  List.filled_by(bank_count, bank => {
    pages = (page_count + bank_count - 1 - bank) / bank_count
    Bank { page_count, bytes: List.filled(pages * page_size, 0) }
  })
}

// Returns memory that holds a copy of `image`, which has to be a whole number of pages.
pub fn from_image(image: [u8]) -> List<Bank>? {
  if image.size % page_size != 0 { return none }
  page_count = try PageCount.of(image.size / page_size)
  var banks = new(page_count)
  with Memory = edit banks {
    for page in 0..page_count { Memory.store(page, 0, image.chunk(page, page_size)) }
  }

  banks
}

// How many lines have been flushed so far.
pub fn flushed_lines(banks: [Bank]) -> Int { banks.sum(bank => bank.flushed_lines) }

fn place_in_bank(page: Int, at: Int) -> Int { page / bank_count * page_size + at }

pub Bank is Memory {
  fn page_count(self, _page: Int) -> PageCount { @page_count }

  fn load(self, page: Int, at: Int, edit into: [u8]) {
    start = place_in_bank(page, at)
    into.copy_from(@bytes[start..start + into.size])
  }

  fn store(edit self, page: Int, at: Int, bytes: [u8]) {
    start = place_in_bank(page, at)
    @last_stored = page
    @bytes[start..start + bytes.size].copy_from(bytes)
  }

  fn flush(edit self, _page: Int, at: Int, size: Int) { @flushed_lines += line_count(at, size) }
}
