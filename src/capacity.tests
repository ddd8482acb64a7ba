// Returns how many items are taken, if no more than `most` fit.
fn count_taken(size: Size, most: Size) -> Size {
  shrink_to_fit(size, count => if count <= most { some(count) } else { none }, count => count).1
}

test count_taken {
  1000, 1000 => 1000
  1000, 999  => 250
  1000, 62   => 16
  1000, 0    => 1
  0, 0       => 0
}
