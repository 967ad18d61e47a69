// The opening signal, which is a run of primes for you to carry on.

// Returns how many rows the squarest rectangle of `count` dots has. A prime only makes one row.
pub fn rows_for(count: Int) -> Int {
  var rows = 1
  for divisor in 2..count {
    if count % divisor == 0 and divisor <= count / divisor { rows = divisor }
  }

  rows
}

pub fn is_prime(count: Int) -> Bool { count >= 2 and rows_for(count) == 1 }

pub fn primes_to(last: Int) -> List<Int> { numbers(2, last).filter(is_prime) }

pub fn replies_to(last: Int) -> List<Int> { numbers(last + 1, last + 5) }

fn numbers(first: Int, last: Int) -> List<Int> {
  var all = List<Int>()
  for number in first..=last { all.push(number) }
  all
}
