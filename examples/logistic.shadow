# The logistic map doubles the length of its shadow at every step, so the shadow is soon lost.
x = 0.2
for step in 0..12 {
  x = 3.9 * x * (1 - x)
  if mod(step, 4) == 3 { print x }
}
