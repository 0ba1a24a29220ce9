test "the birds' calendar agrees with the picture's, on every tick" {
  var commons = Commons(1)
  for _ in 0..ticks_per_year * 3 {
    commons.tick()
    expect commons.season()
      == Season.all.first_where(part => season.clock(commons.now()) < part.ends)
    expect commons.year() == season.year(commons.now())
  }
}
