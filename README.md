# What This Loop Computes

`loopcalc` turns a small loop of additions into an exact formula for each variable, and solves for the pass on which it stops.
