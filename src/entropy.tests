import ./samples

fn block_of(spread: u8, seed: u32) -> Block {
  var block: Block = [0; block_size]
  for i, value in samples.noise(block_size, seed) {
    block[i] = u8(Int(value) % (Int(spread) + 1)) -% spread / 2
  }

  block
}

fn written(blocks: [Block]) -> List<u8> {
  var writer = Writer.new(blocks.size * (block_size + 1))
  for block in reverse blocks {
    distribution = distributions.choose(block)
    writer.put_block(block, distribution)
    writer.put_bits(distribution, 4)
  }

  writer.finish()
}

fn reads_back(blocks: [Block]) -> Bool {
  stream = written(blocks)
  var reader = Reader.new(stream)
  for block in blocks {
    distribution = reader.bits(4)
    if reader.block(distribution) != block { return false }
  }

  reader.is_finished()
}

test "blocks of any spread read back" (shapes: List<(u8, u32)>) {
  expect reads_back(shapes.map(((spread, seed)) => block_of(spread, seed)))
}

test "every value reads back, alone in its block or filling it" {
  copies = each(1, 64)
  expect reads_back(List.filled_by(256, value => {
    var block: Block = [0; block_size]
    block[..copies].fill(u8(value))
    block
  }))
}

test "sparse blocks take well under a bit for each value" {
  var block: Block = [0; block_size]
  block[17] = 255
  expect written(List.filled(100, block)).size * 8 < 100 * block_size / 4
}

test "a stream with a byte too many or too few isn't finished" {
  stream = written([block_of(40, 1)])
  changed = each(concat([stream[..], "x"]), copy stream[..stream.size - 1])
  var reader = Reader.new(changed)
  distribution = reader.bits(4)
  _ = reader.block(distribution)
  expect not reader.is_finished()
}
