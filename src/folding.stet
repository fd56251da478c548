// What it takes to reclaim a node's room, and when that's worth it.
//
// Reclaiming folds each block's patches into its page, and then compacts the log. A block with no
// page gets one, unless its patches are so few that they take less room where they are.

import ../memory { page_size }
import ./entries { header_size }
import ./logs { first_entry_at }

// The pages that are always kept. A node that needs more to be reclaimed has the rest kept for it.
pub const reserved_pages = 8

// A block with no page stays in the log if its entries take no more than one largest patch does.
pub const max_unfolded_bytes = 1040

// No entry is larger than that after folding, so a log has this much in a page before it goes on.
const page_fill = page_size - first_entry_at - (max_unfolded_bytes - header_size)

// What folding a node or a block would give: pages for blocks that have none, and live entries.
pub data Folded { new_pages: Int = 0, log_bytes: Int = 0 }

pub fn Folded.of_paged_block() -> Folded { Folded { log_bytes: header_size } }

// For a block with no page, whose patches take this much of the log.
pub fn Folded.of_patches(log_bytes: Int) -> Folded {
  if log_bytes <= max_unfolded_bytes { return Folded { log_bytes } }
  Folded { new_pages: 1, log_bytes: header_size }
}

// Takes note that one block has changed.
pub fn Folded.update(edit self, before: Folded, after: Folded) {
  @new_pages += after.new_pages - before.new_pages
  @log_bytes += after.log_bytes - before.log_bytes
}

// The rest of the home page is then room for the log to grow in, so it isn't soon copied again.
pub fn Folded.fits_in_home(self) -> Bool { @log_bytes <= page_fill }

fn Folded.log_pages(self) -> Int { @log_bytes.ceil_div(page_fill) }

// The most pages that reclaiming takes, before it frees any.
pub fn Folded.need(self) -> Size { Size(@new_pages + @log_pages()) }

// How many of those are kept for this node alone.
pub fn Folded.kept(self) -> Size { max(@need() - reserved_pages, 0) }

// Whether reclaiming a log of this many pages, beside its home, would free a fair share of what it
// copies. So on average a change pays for only a few more copies of its entry.
pub fn Folded.is_worth_it(self, pages_now: Size) -> Bool {
  pages_after = if @fits_in_home() { 0 } else { @log_pages() }
  kept_after = Folded { log_bytes: @log_bytes }.kept()
  gain = pages_now + @kept() - (@new_pages + pages_after + kept_after)
  gain > pages_after.ceil_div(4)
}

// The next two are README.md's limit, for one node that isn't worth reclaiming. Its log and what's
// kept for it take no more than is counted for its blocks or its names, plus a fiftieth.

// Of the file's blocks, `paged` have a page, `heavy` would get one, and `light` would stay as they
// are.
pub proof fn file_is_within_limit(folded: Folded, pages: Size, paged: u32, heavy: u32, light: u32) {
  require folded.new_pages == heavy
  require 0 <= folded.log_bytes <= 16 * (1 + Int(paged) + heavy) + 1040 * Int(light)

  claim folded.is_worth_it(pages)
    or 50 * (pages + folded.kept() + paged) <= 51 * (Int(paged) + heavy + light)
}

pub proof fn directory_is_within_limit(name_bytes: Size, pages: Size) {
  spec folded = Folded { log_bytes: name_bytes }
  claim folded.is_worth_it(pages) or 1000 * (pages + folded.kept()) <= name_bytes
}

// A log that's all in its home page has at most three blocks that would get a page.
pub proof fn short_logs_keep_nothing(folded: Folded) {
  require 0 <= folded.new_pages, 0 <= folded.log_bytes
  require folded.new_pages * max_unfolded_bytes + folded.log_bytes <= page_size
  claim folded.kept() == 0
}
