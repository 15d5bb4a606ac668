Events: 5. Requests among them: 4. All sizes are in bytes.
Header: 8. Alignment: 16. Smallest block: 32. Limit on a region: 400.
A hole under 32 bytes fits no request in this trace, and counts as slivers.
Most waste is the most bytes wasted just after a request. A free may leave more.

In the maps:
  #        at least 3/4 payload
  h r s o  up to half waste, mainly headers, rounding, slivers or holes
  H R S :  over half waste, mainly headers, rounding, slivers or holes
  .        all hole

== first fit ==
moment         line  region  payload  headers  rounding  slivers  holes  waste
first failure     3     208      200        8         0        0      0   3.8%
peak              5     352      324       24         4        0      0   8.0%
most waste        5     352      324       24         4        0      0   8.0%

Map at line 3 (first failure), 4 bytes to a character:
    0 |HH##################################################|

Map at line 5 (peak, most waste), 4 bytes to a character:
    0 |HH##################################################HH######HH##|
  256 |#######################R|

== next fit ==
moment         line  region  payload  headers  rounding  slivers  holes  waste
first failure     3     208      200        8         0        0      0   3.8%
peak              5     352      324       24         4        0      0   8.0%
most waste        5     352      324       24         4        0      0   8.0%

Map at line 3 (first failure), 4 bytes to a character:
    0 |HH##################################################|

Map at line 5 (peak, most waste), 4 bytes to a character:
    0 |HH##################################################HH######HH##|
  256 |#######################R|

== best fit ==
moment         line  region  payload  headers  rounding  slivers  holes  waste
first failure     3     208      200        8         0        0      0   3.8%
peak              5     352      324       24         4        0      0   8.0%
most waste        5     352      324       24         4        0      0   8.0%

Map at line 3 (first failure), 4 bytes to a character:
    0 |HH##################################################|

Map at line 5 (peak, most waste), 4 bytes to a character:
    0 |HH##################################################HH######HH##|
  256 |#######################R|

== worst fit ==
moment         line  region  payload  headers  rounding  slivers  holes  waste
first failure     3     208      200        8         0        0      0   3.8%
peak              5     352      324       24         4        0      0   8.0%
most waste        5     352      324       24         4        0      0   8.0%

Map at line 3 (first failure), 4 bytes to a character:
    0 |HH##################################################|

Map at line 5 (peak, most waste), 4 bytes to a character:
    0 |HH##################################################HH######HH##|
  256 |#######################R|

== Where the bytes were at each peak ==
policy     line  region  payload  headers  rounding  slivers  holes  waste
first fit     5     352      324       24         4        0      0   8.0%
next fit      5     352      324       24         4        0      0   8.0%
best fit      5     352      324       24         4        0      0   8.0%
worst fit     5     352      324       24         4        0      0   8.0%

== Ranking ==
policy        failed  peak region  extra space  holes examined  per request
1. first fit       1          352            -               0          0.0
1. next fit        1          352            -               0          0.0
1. best fit        1          352            -               0          0.0
1. worst fit       1          352            -               0          0.0

No policy served every request.

== first fit, explained ==
Result: freed.
moment     line  region  payload  headers  rounding  slivers  holes  waste
explained     6     352      300       16         4        0     32  14.8%

Map at line 6 (explained), 4 bytes to a character:
    0 |HH##################################################........HH##|
  256 |#######################R|

blocks         count  bytes  largest
live               2    320      208
holes from 32      1     32       32

pin  oldest line  address  blocks  bytes  hole before  hole after  if freed
1.             3      240       1    112           32         end       144

== next fit, explained ==
Result: freed.
moment     line  region  payload  headers  rounding  slivers  holes  waste
explained     6     352      300       16         4        0     32  14.8%

Map at line 6 (explained), 4 bytes to a character:
    0 |HH##################################################........HH##|
  256 |#######################R|

blocks         count  bytes  largest
live               2    320      208
holes from 32      1     32       32

pin  oldest line  address  blocks  bytes  hole before  hole after  if freed
1.             3      240       1    112           32         end       144

== best fit, explained ==
Result: freed.
moment     line  region  payload  headers  rounding  slivers  holes  waste
explained     6     352      300       16         4        0     32  14.8%

Map at line 6 (explained), 4 bytes to a character:
    0 |HH##################################################........HH##|
  256 |#######################R|

blocks         count  bytes  largest
live               2    320      208
holes from 32      1     32       32

pin  oldest line  address  blocks  bytes  hole before  hole after  if freed
1.             3      240       1    112           32         end       144

== worst fit, explained ==
Result: freed.
moment     line  region  payload  headers  rounding  slivers  holes  waste
explained     6     352      300       16         4        0     32  14.8%

Map at line 6 (explained), 4 bytes to a character:
    0 |HH##################################################........HH##|
  256 |#######################R|

blocks         count  bytes  largest
live               2    320      208
holes from 32      1     32       32

pin  oldest line  address  blocks  bytes  hole before  hole after  if freed
1.             3      240       1    112           32         end       144
