test "only a rename between directories waits for the journal" {
  with Memory = memory.new(20) {
    format()
    with Volume = mount() {
      make_directory("/d")
      create("/x")
      take_lock(:journal)
      rename("/x", "/y")
      expect tasks.limit_waits(1s, () => rename("/y", "/d/y")) fails :canceled
      release_lock(:journal)
      rename("/y", "/d/y")
    }
  }
}
