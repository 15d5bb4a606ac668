expect symbol(Usage { payload: 75, holes: 25 }) == "#"
expect symbol(Usage { payload: 74, holes: 26 }) == "o"
expect symbol(Usage { payload: 50, headers: 30, holes: 20 }) == "h"
expect symbol(Usage { payload: 50, rounding: 30, headers: 20 }) == "r"
expect symbol(Usage { payload: 50, slivers: 30, rounding: 20 }) == "s"
expect symbol(Usage { payload: 49, holes: 51 }) == ":"
expect symbol(Usage { holes: 100 }) == "."
