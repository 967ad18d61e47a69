import ./peoples { People }

expect primes_to(13) == [2, 3, 5, 7, 11, 13]
expect [8, 9, 11, 12, 16].map(rows_for) == [2, 3, 1, 3, 4]

test "each signal has just one right reply" {
  expect People.all.map(it => replies_to(it.last_prime).filter(is_prime)) == [[11], [13], [17]]
}
