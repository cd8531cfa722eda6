i = 0
total = 0
while total < 1_000_000:
    i += 1
    total += i
