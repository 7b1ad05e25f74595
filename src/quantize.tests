// The plain version: the nearest whole number of steps, and the sample that it leads to.
fn plain_restored(actual: Int, predicted: Int, limit: Int) -> Int {
  step = 2 * limit + 1
  (predicted + (actual - predicted + limit).floor_div(step) * step).clamp(0, 255)
}

test "every difference, from black and from white, is brought within every limit" {
  limit = u8(each(0..=255))
  var actual: Plane = [0; plane_size], predicted: Plane = [0; plane_size]
  for value in 0..256 {
    for i, (a, b) in [(value, 0), (value, 255), (0, value), (255, value)] {
      (actual[256 * i + value], predicted[256 * i + value]) = (u8(a), u8(b))
    }
  }

  var corrections: Plane = [0; plane_size], restored = copy predicted
  quantize(actual, predicted, limit, edit corrections)
  apply(corrections, limit, edit restored)
  for at in 0..1024 {
    expect (Int(restored[at]) - actual[at]).abs() <= limit
    expect restored[at] == plain_restored(actual[at], predicted[at], limit)
  }
}
