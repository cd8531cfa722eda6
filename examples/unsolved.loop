# Fibonacci's numbers aren't a polynomial, but the counter can still be solved.
n = 50
a = 0
b = 1
while n > 0:
    b = a + b
    a = b - a
    n -= 1
