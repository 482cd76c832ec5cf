test "a wider stride covers more cofactors" {
  expect Class.all.map(class => cofactor_limit(class, 4)) == [5, 3]
  expect Class.all.map(class => cofactor_limit(class, 420)) == [9, 11]
  expect Class.all.map(class => cofactor_limit(class, 13_860)) == [13, 19]
}

test "the widest denominators cover six rounds" {
  expect Class.all.map(class => cofactor_limit(class, widest_denominator(class))) == [49, 50]
}

test "any number of primes are inverted together" {
  denominator = widest_denominator(each(Class.all))
  primes = sieve.odd_primes(5000).filter(prime => prime > 50)
  for count in [1, 2, 3, 7, 64, 65, 513, batch_size - 1, batch_size] {
    var numbers = primes[..count].map(prime => F64(prime)), scratch = [0.0; batch_size + 16]
    invert_all(edit numbers, edit scratch, denominator)
    expect every at, number in numbers {
      number.to_int() is some(inverse) and (inverse * primes[at] + 1) % denominator == 0
    }
  }
}
