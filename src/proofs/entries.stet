// Lemmas about a directory's entries.

part of entries

proof fn whole_logs_join(first: [u8], second: [u8], name: [u8], before: Link?) {
  decreases first.size
  claim if is_whole(first) {
    is_whole(first + second) == is_whole(second)
      and link_after(first + second, name, before)
        == link_after(second, name, link_after(first, name, before))
  }

  if first_size(first) is some(size) {
    whole_logs_join(first[size..], second, name, before)
    whole_logs_join(first[size..], second, name, none)
    whole_logs_join(first[size..], second, name, stored_link(first[..header_size]))
  }
}
