// Lemmas about a file's index.

part of blocks

proof fn covered_patches_are_dead(patches: [Patch], patch: Patch, at: Int) {
  claim patch.start <= at < patch.end
    or patched(patches.filter(older => older.start < patch.start or older.end > patch.end), at)
      == patched(patches, at)
}

spec fn cut_patches(patches: [Patch], kept: u16) -> [Patch] {
  patches
    .filter(patch => patch.start < kept)
    .map(patch => Patch { ..patch, end: min(patch.end, kept) })
}

proof fn cutting_keeps_the_rest(patches: [Patch], kept: u16, at: Int) {
  require at < kept
  claim patched(cut_patches(patches, kept), at) == patched(patches, at)
}
