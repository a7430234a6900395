part of tether

proof fn about_scheduler(link: Scheduler) {
  claim link.turns.is_empty() == link.store.has_no_chained()
  claim link.store.capacity % 64 == 0 and link.queues.size <= 1 << 32
  claim if link.store.has_no_chained() { link.store.room() == link.block_count() }
  claim link.store.room() <= link.block_count()

  turns.about_line(link.turns, link.queues)
  store.totals(link.store)
}
