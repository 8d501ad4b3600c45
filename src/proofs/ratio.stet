// A number's count of digits says which powers of ten it's between.
part of ratio

proof fn between_powers(n: Int) {
  require n > 0
  claim decimal(n).size > 0
  claim power(10, decimal(n).size - 1) <= n < power(10, decimal(n).size)

  if n >= 10 { between_powers(n / 10) }
}

// With zeros added to each, the number that has fewer digits is the smaller.
proof fn shorter_is_less(a: Int, a_zeros: Int, b: Int, b_zeros: Int) {
  require a > 0, b > 0, a_zeros >= 0, b_zeros >= 0

  spec a_size = decimal(a).size + a_zeros
  spec b_size = decimal(b).size + b_zeros
  claim if a_size < b_size { a * power(10, a_zeros) < b * power(10, b_zeros) }

  if a_size < b_size {
    between_powers(a)
    between_powers(b)
    big.exponents_add(10, decimal(a).size, a_zeros)
    big.exponents_add(10, decimal(b).size - 1, b_zeros)
    big.exponents_add(10, a_size, b_size - 1 - a_size)
  }
}
