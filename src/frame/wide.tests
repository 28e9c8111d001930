fn wide(n: Int) -> Wide { Wide.sum(F64(n >> 20) * 1048576.0, F64(n & 0xfffff)) }

fn exact(value: Wide) -> i128 {
  i128(value.high.to_int() else panic("too large")) + (value.low.to_int() else panic("too large"))
}

test "sums and products of up to 62 bits are exact" (a: i32, b: i32, c: i32) {
  product = wide(a).times(wide(b))
  expect exact(product) == i128(a) * b
  expect exact(product.plus(wide(c))) == i128(a) * b + c
  expect exact(product.minus(wide(c).scaled(F64(c)))) == i128(a) * b - i128(c) * c
}

test "a tiny difference between two large numbers survives" {
  nudged = Wide.sum(1.0, 1e-25).scaled(3.0)
  expect (nudged.minus(Wide { high: 3.0 }).high - 3e-25).abs() < 1e-39
}
