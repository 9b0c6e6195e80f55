test stars {
  0   => "☆☆☆"
  69  => "☆☆☆"
  70  => "★☆☆"
  79  => "★☆☆"
  80  => "★★☆"
  89  => "★★☆"
  90  => "★★★"
  100 => "★★★"
}

test "the remark changes just where the stars do" {
  for percent in 0..100 {
    expect (remark(percent) == remark(percent + 1)) == (stars(percent) == stars(percent + 1))
  }
}
