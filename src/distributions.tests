test "each distribution's frequencies add up" {
  shares = frequencies(each(0..count))
  expect shares.sum() == total_frequency and shares[0] > 0
}

test "a block's distribution can code its values, whether they're lone or everywhere" {
  all = List.filled_by(count, distribution => frequencies(distribution))
  for value in 0..256 {
    for copies in [1, 2, 9, 64] {
      var block: Block = [0; block_size]
      block[..copies].fill(u8(value))
      expect all[choose(block)][value] > 0
      expect (choose(block) == 0) == (value == 0)
    }
  }
}
