// Lemmas about who has each page.

part of logfs

spec fn count_in_runs(runs: [[Page]], page: Page) -> Int { runs.sum(run => run.count_of(page)) }

proof fn runs_have_every_page(pages: [Page], page: Page) {
  decreases pages.size
  claim count_in_runs(pages.chunks_by(first_shard_of), page) == pages.count_of(page)

  if pages.chunks_by(first_shard_of).first() is some(run) {
    runs_have_every_page(pages[run.size..], page)
    count_of_concat(run, pages[run.size..], page)
  }
}
