# Muller's recurrence tends to 6, but at any precision it ends up at 100.
digits 12

u = zeros(20)
u[0] = 2
u[1] = -4
for n in 2..len(u) {
  u[n] = 111 - 1130 / u[n - 1] + 3000 / (u[n - 1] * u[n - 2])
}
print u[5], u[10], u[19]
