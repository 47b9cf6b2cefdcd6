# The small root of x^2 - 200x + 1. The square root is no fraction, so its shadow is lost, but its
# bounds still show what the cancellation in the school formula costs.
digits 6

b = 200
root = sqrt(b * b - 4)
school = (b - root) / 2
stable = 2 / (b + root)
print school, stable
