# Two formulas for the same variance. The textbook one subtracts two large, nearly equal sums.
digits 8

fn textbook(xs[]) {
  sum = 0
  squares = 0
  for i in 0..len(xs) {
    sum += xs[i]
    squares += xs[i] * xs[i]
  }
  return (squares - sum * sum / len(xs)) / (len(xs) - 1)
}

fn two_pass(xs[]) {
  sum = 0
  for i in 0..len(xs) { sum += xs[i] }
  mean = sum / len(xs)
  spread = 0
  for i in 0..len(xs) { spread += (xs[i] - mean) * (xs[i] - mean) }
  return spread / (len(xs) - 1)
}

pressures = [1013.25, 1013.41, 1012.98, 1013.12, 1013.37, 1013.06]
print textbook(pressures), two_pass(pressures)
