// Proves that a cache's witnesses are just the dogs who may expect a bone there.
part of belief

spec fn counts_who_may_expect(journal: [Memory], spot: Spot) -> Bool {
  cache_at(journal, spot) is none or every dog: Dog {
    is_counted(journal, spot, dog) == may_expect_a_bone(journal, spot, dog)
  }
}

// While a dog believes in its cache, it remembers no later dig there.
proof fn caches_count_who_may_expect(journal: [Memory], spot: Spot) {
  claim counts_who_may_expect(journal, spot)

  if not journal.is_empty() {
    caches_count_who_may_expect(journal[..journal.size - 1], spot)
  }
}
