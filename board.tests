// README.md gives odds of 1 in 2^63 - 1, which takes all 63 bits. Counting equal stamps couldn't
// show that, since even with 48 bits it would take millions of ids to meet one pair.
test "each of a stamp's 63 bits is set about half the time" {
  stamps = List.filled_by(1000, _ => PieceId(0).stamp)
  for bit in 0..63 {
    expect 350 <= stamps.count(stamp => (stamp >> bit) & 1 == 1) <= 650
  }
}
