part of removal

// Whoever pays for a spare moment needs it, and so is among the removed.
proof fn spare_for_one(night: Night, time: Int, one: Set<Text>, other: Set<Text>, both: Set<Text>) {
  require every task in one { both.has(task) and not other.has(task) }
  require every task in other { both.has(task) }
  claim not (is_spare_without(night, time, one) and is_spare_without(night, time, other))
  claim if is_spare_without(night, time, one) or is_spare_without(night, time, other) {
    is_spare_without(night, time, both)
  }
}
