import ./crossing { Crossing, Shape }

test "each cell is within its line's bounds" (shape: Shape) {
  cells = Crossing.new(shape)
  (squares, error) = (cells.columns.squares(), cells.keys.error)
  var planned = Lines.new(cells.keys, squares)
  planned.plan(cells.rows, cells.steps)
  radii = squares.map(own => radius_of(own, error))
  for truth in cells.truths() {
    bucket = min(Int(planned.terms[truth.attribute][truth.line]) >> bucket_bits, bucket_count - 1)
    radius = radii[truth.attribute]
    expect nearest_square(bucket, error, radius)
      <= truth.square
      <= farthest_square(bucket, error, radius)
  }
}

// Real cells are seldom this far out: the line is at one end of its bucket, the farthest column
// points along it, and both are rounded the wrong way by nearly the whole allowance.
test "the bounds hold in the worst case" (column: u16) {
  error = each(0.18, 0.48)
  slip = 0.99 * error
  (radius, true_radius) = (radius_of([F32(column)], error), (F64(column) + slip).sqrt())
  for bucket in 0..bucket_count {
    (low, high) = (512.0 * F64(bucket) - 4.0 - slip, 512.0 * F64(bucket + 1) - 4.0 + slip)
    nearest = if low > true_radius * true_radius { low.sqrt() - true_radius } else { 0.0 }
    expect nearest_square(bucket, error, radius) <= nearest * nearest
    expect farthest_square(bucket, error, radius) >= (high.sqrt() + true_radius).powi(2)
  }
}
