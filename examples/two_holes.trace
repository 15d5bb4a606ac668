# Two large blocks, each held in place by a small one.
a 1 200
a 2 8
a 3 100
a 4 8
# Freeing the large ones leaves holes of 208 and 112 bytes.
f 1
f 3
# Only best fit keeps the larger hole for the block that needs it.
a 5 80
a 6 200
r 2 20
