Events: 3. Requests among them: 2. All sizes are in bytes.
Header: 8. Alignment: 16. Smallest block: 32. Limit on a region: none.
A hole under 32 bytes fits no request in this trace, and counts as slivers.
Most waste is the most bytes wasted just after a request. A free may leave more.

In the maps:
  #        at least 3/4 payload
  h r s o  up to half waste, mainly headers, rounding, slivers or holes
  H R S :  over half waste, mainly headers, rounding, slivers or holes
  .        all hole

== first fit ==
moment      line  region  payload  headers  rounding  slivers  holes  waste
peak           1     112      100        8         4        0      0  10.7%
most waste     3      32        8        8        16        0      0  75.0%

Map at line 1 (peak), 4 bytes to a character:
    0 |HH#########################R|

Map at line 3 (most waste), 4 bytes to a character:
   0 |HH##RRRR|

== next fit ==
moment      line  region  payload  headers  rounding  slivers  holes  waste
peak           1     112      100        8         4        0      0  10.7%
most waste     3      32        8        8        16        0      0  75.0%

Map at line 1 (peak), 4 bytes to a character:
    0 |HH#########################R|

Map at line 3 (most waste), 4 bytes to a character:
   0 |HH##RRRR|

== best fit ==
moment      line  region  payload  headers  rounding  slivers  holes  waste
peak           1     112      100        8         4        0      0  10.7%
most waste     3      32        8        8        16        0      0  75.0%

Map at line 1 (peak), 4 bytes to a character:
    0 |HH#########################R|

Map at line 3 (most waste), 4 bytes to a character:
   0 |HH##RRRR|

== worst fit ==
moment      line  region  payload  headers  rounding  slivers  holes  waste
peak           1     112      100        8         4        0      0  10.7%
most waste     3      32        8        8        16        0      0  75.0%

Map at line 1 (peak), 4 bytes to a character:
    0 |HH#########################R|

Map at line 3 (most waste), 4 bytes to a character:
   0 |HH##RRRR|

== Where the bytes were at each peak ==
policy     line  region  payload  headers  rounding  slivers  holes  waste
first fit     1     112      100        8         4        0      0  10.7%
next fit      1     112      100        8         4        0      0  10.7%
best fit      1     112      100        8         4        0      0  10.7%
worst fit     1     112      100        8         4        0      0  10.7%

== Ranking ==
policy        failed  peak region  extra space  holes examined  per request
1. first fit       0          112         0.0%               0          0.0
1. next fit        0          112         0.0%               0          0.0
1. best fit        0          112         0.0%               0          0.0
1. worst fit       0          112         0.0%               0          0.0

Of the policies that served every request:
  least space:       first fit, next fit, best fit, worst fit
  least search work: first fit, next fit, best fit, worst fit

== first fit, explained ==
Result: freed.
moment     line  region  payload  headers  rounding  slivers  holes  waste
explained     2       0        0        0         0        0      0      -

blocks  count  bytes  largest
live        0      0        0

== next fit, explained ==
Result: freed.
moment     line  region  payload  headers  rounding  slivers  holes  waste
explained     2       0        0        0         0        0      0      -

blocks  count  bytes  largest
live        0      0        0

== best fit, explained ==
Result: freed.
moment     line  region  payload  headers  rounding  slivers  holes  waste
explained     2       0        0        0         0        0      0      -

blocks  count  bytes  largest
live        0      0        0

== worst fit, explained ==
Result: freed.
moment     line  region  payload  headers  rounding  slivers  holes  waste
explained     2       0        0        0         0        0      0      -

blocks  count  bytes  largest
live        0      0        0
