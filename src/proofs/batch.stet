// Why one sum of 32 bits can carry both a formula's total and its energy.

part of batch

spec fn packed_sums(strengths: [u8]) -> Int {
  strengths.sum(strength => strength * strength) * total_limit + strengths.sum()
}

proof fn quarters_add_up(all: [u8], i: Int) {
  require 0 <= i, (i + 1) * slot_count <= all.size

  spec at = i * slot_count
  claim packed_sums(all[at..at + slot_count])
    == packed_sums(all[at..at + 4])
      + packed_sums(all[at + 4..at + 8])
      + packed_sums(all[at + 8..at + 12])
      + packed_sums(all[at + 12..at + 16])
}

proof fn sums_come_apart(strengths: [u8]) {
  require strengths.size == slot_count
  claim packed_sums(strengths) % total_limit == strengths.sum()
  claim packed_sums(strengths) / total_limit == strengths.sum(strength => strength * strength)
}
