# Three steps of a third should reach 1. The rounded clock falls short, and takes a fourth.
digits 4

t = 0
int steps = 0
while t < 1 {
  t += 1 / 3
  steps += 1
}
print steps, t
