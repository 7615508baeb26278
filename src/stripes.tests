test "the stripes take in every row once" (first: u8, height: u16, band_rows: u8, cores: u8) {
  rows = Rows { first, end: Int(first) + height }
  var next = rows.first
  for stripe in divide(rows, Int(band_rows) + 1, Int(cores) + 1) {
    expect stripe.first == next and stripe.size() > 0
    next = stripe.end
  }

  expect next == rows.end
}
