// Lemmas about a file's index.

part of blocks

proof fn covered_patches_are_dead(patches: [Patch], patch: Patch, at: Int) {
  claim patch.start <= at < patch.end
    or patched(patches.filter(older => older.start < patch.start or older.end > patch.end), at)
      == patched(patches, at)
}

spec fn cut_patches(patches: [Patch], kept: u16) -> [Patch] {
  patches
    .filter(patch => patch.start < kept)
    .map(patch => Patch { ..patch, end: min(patch.end, kept) })
}

proof fn cutting_keeps_the_rest(patches: [Patch], kept: u16, at: Int) {
  require at < kept
  claim patched(cut_patches(patches, kept), at) == patched(patches, at)
}

pub proof fn pieces_join(first: [Piece], second: [Piece], position: Int, before: Int?) {
  about source_after(second, position, source_after(first, position, before))
  claim source_after(first + second, position, before)
    == source_after(second, position, source_after(first, position, before))
}

pub proof fn sizes_join(first: [Piece], second: [Piece], before: Int) {
  about size_after(second, size_after(first, before))
  claim size_after(first + second, before) == size_after(second, size_after(first, before))
}

pub proof fn following_joins(
  a: FileIndex,
  b: FileIndex,
  c: FileIndex,
  first: [Piece],
  second: [Piece],
) {
  claim if b.follows_all(a, first) and c.follows_all(b, second) { c.follows_all(a, first + second) }

  prove every position: Size {
    source_after(first + second, position, a.source(position))
      == source_after(second, position, source_after(first, position, a.source(position)))
  }
}
