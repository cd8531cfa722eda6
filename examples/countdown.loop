i = 3
while i > 0:
    print("T minus", i, end="... ")
    if i % 2 == 0: print('#', i * i)
    i -= 1
print("Liftoff!")
