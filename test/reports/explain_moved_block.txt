Events: 6. Requests among them: 5. All sizes are in bytes.
Header: 8. Alignment: 16. Smallest block: 32. Limit on a region: none.
A hole under 32 bytes fits no request in this trace, and counts as slivers.
Most waste is the most bytes wasted just after a request. A free may leave more.

In the maps:
  #        at least 3/4 payload
  h r s o  up to half waste, mainly headers, rounding, slivers or holes
  H R S :  over half waste, mainly headers, rounding, slivers or holes
  .        all hole

== first fit ==
moment        line  region  payload  headers  rounding  slivers  holes  waste
peak             6     800      448       24         8        0    320  44.0%
most waste       6     800      448       24         8        0    320  44.0%
worst growth     6     800      448       24         8        0    320  44.0%

Map at line 6 (peak, most waste, worst growth), 4 bytes to a character:
    0 |............................HH######............................|
  256 |........................HH######HH##############################|
  512 |################################################################|
  768 |######RR|

== next fit ==
moment        line  region  payload  headers  rounding  slivers  holes  waste
peak             6     800      448       24         8        0    320  44.0%
most waste       6     800      448       24         8        0    320  44.0%
worst growth     6     800      448       24         8        0    320  44.0%

Map at line 6 (peak, most waste, worst growth), 4 bytes to a character:
    0 |............................HH######............................|
  256 |........................HH######HH##############################|
  512 |################################################################|
  768 |######RR|

== best fit ==
moment        line  region  payload  headers  rounding  slivers  holes  waste
peak             6     800      448       24         8        0    320  44.0%
most waste       6     800      448       24         8        0    320  44.0%
worst growth     6     800      448       24         8        0    320  44.0%

Map at line 6 (peak, most waste, worst growth), 4 bytes to a character:
    0 |............................HH######............................|
  256 |........................HH######HH##############################|
  512 |################################################################|
  768 |######RR|

== worst fit ==
moment        line  region  payload  headers  rounding  slivers  holes  waste
peak             6     800      448       24         8        0    320  44.0%
most waste       6     800      448       24         8        0    320  44.0%
worst growth     6     800      448       24         8        0    320  44.0%

Map at line 6 (peak, most waste, worst growth), 4 bytes to a character:
    0 |............................HH######............................|
  256 |........................HH######HH##############################|
  512 |################################################################|
  768 |######RR|

== Where the bytes were at each peak ==
policy     line  region  payload  headers  rounding  slivers  holes  waste
first fit     6     800      448       24         8        0    320  44.0%
next fit      6     800      448       24         8        0    320  44.0%
best fit      6     800      448       24         8        0    320  44.0%
worst fit     6     800      448       24         8        0    320  44.0%

== Ranking ==
policy        failed  peak region  extra space  holes examined  per request
1. first fit       0          800         0.0%               1          0.2
1. next fit        0          800         0.0%               1          0.2
1. best fit        0          800         0.0%               1          0.2
1. worst fit       0          800         0.0%               1          0.2

Of the policies that served every request:
  least space:       first fit, next fit, best fit, worst fit
  least search work: first fit, next fit, best fit, worst fit

== first fit, explained ==
Requested: 400. Block needed: 416. Result: grew the region.
moment     line  region  payload  headers  rounding  slivers  holes  waste
explained     6     800      448       24         8        0    320  44.0%

Map at line 6 (explained), 4 bytes to a character:
    0 |............................HH######............................|
  256 |........................HH######HH##############################|
  512 |################################################################|
  768 |######RR|

blocks          count  bytes  largest
live                3    480      416
holes from 64       1    112      112
holes from 128      1    208      208

pin  oldest line  address  blocks  bytes  hole before  hole after  if freed
1.             3      352       2    448          208         end       656
2.             2      112       1     32          112         208       352

== next fit, explained ==
Requested: 400. Block needed: 416. Result: grew the region.
moment     line  region  payload  headers  rounding  slivers  holes  waste
explained     6     800      448       24         8        0    320  44.0%

Map at line 6 (explained), 4 bytes to a character:
    0 |............................HH######............................|
  256 |........................HH######HH##############################|
  512 |################################################################|
  768 |######RR|

blocks          count  bytes  largest
live                3    480      416
holes from 64       1    112      112
holes from 128      1    208      208

pin  oldest line  address  blocks  bytes  hole before  hole after  if freed
1.             3      352       2    448          208         end       656
2.             2      112       1     32          112         208       352

== best fit, explained ==
Requested: 400. Block needed: 416. Result: grew the region.
moment     line  region  payload  headers  rounding  slivers  holes  waste
explained     6     800      448       24         8        0    320  44.0%

Map at line 6 (explained), 4 bytes to a character:
    0 |............................HH######............................|
  256 |........................HH######HH##############################|
  512 |################################################################|
  768 |######RR|

blocks          count  bytes  largest
live                3    480      416
holes from 64       1    112      112
holes from 128      1    208      208

pin  oldest line  address  blocks  bytes  hole before  hole after  if freed
1.             3      352       2    448          208         end       656
2.             2      112       1     32          112         208       352

== worst fit, explained ==
Requested: 400. Block needed: 416. Result: grew the region.
moment     line  region  payload  headers  rounding  slivers  holes  waste
explained     6     800      448       24         8        0    320  44.0%

Map at line 6 (explained), 4 bytes to a character:
    0 |............................HH######............................|
  256 |........................HH######HH##############################|
  512 |################################################################|
  768 |######RR|

blocks          count  bytes  largest
live                3    480      416
holes from 64       1    112      112
holes from 128      1    208      208

pin  oldest line  address  blocks  bytes  hole before  hole after  if freed
1.             3      352       2    448          208         end       656
2.             2      112       1     32          112         208       352
