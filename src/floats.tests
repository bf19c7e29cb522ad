// An error would show first at the largest quotients, with the least and the greatest remainder.
test "dividing by multiplying is exact" {
  for start in [0, (1 << 37) - 10_000, max_work_amount.units - 20_000] {
    for quotient in start..=start + 20_000 {
      expect per_whole(F64(quotient * whole)) == F64(quotient)
      expect per_whole(F64(quotient * whole + whole - 1)) == F64(quotient)
    }
  }
}
