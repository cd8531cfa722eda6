a = 1071
b = 462
rest = 0
while b != 0:
    rest = a % b
    a = b
    b = rest
