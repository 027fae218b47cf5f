part of quote

spec fn total_from(parts: [Part], source: Source) -> Int {
  parts.sum(part => if part.source == source { Int(part.amount) } else { 0 })
}

proof fn last_part_adds(sources: [Source], parts: [Part]) {
  require parts.size > 0
  decreases sources.size

  spec last = parts[parts.size - 1]
  claim sources.sum(it => total_from(parts, it))
    == sources.sum(it => total_from(parts[..parts.size - 1], it))
      + sources.count_of(last.source) * last.amount

  if sources.size > 0 { last_part_adds(sources[..sources.size - 1], parts) }
}

// If each part's source is listed once, adding up by source counts each part once.
proof fn totals_add_up(sources: [Source], parts: [Part]) {
  require every part in parts { sources.count_of(part.source) == 1 }
  decreases parts.size
  claim sources.sum(it => total_from(parts, it)) == parts.sum(part => part.amount)

  if parts.size > 0 {
    totals_add_up(sources, parts[..parts.size - 1])
    last_part_adds(sources, parts)
  }
}
