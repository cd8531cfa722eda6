# Counting by threes never lands on 100.
i = 0
while i != 100:
    i += 3
