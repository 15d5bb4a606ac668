Events: 11. Requests among them: 8. All sizes are in bytes.
Header: 8. Alignment: 16. Smallest block: 32. Limit on a region: none.
A hole under 32 bytes fits no request in this trace, and counts as slivers.
Most waste is the most bytes wasted just after a request. A free may leave more.

In the maps:
  #        at least 3/4 payload
  h r s o  up to half waste, mainly headers, rounding, slivers or holes
  H R S :  over half waste, mainly headers, rounding, slivers or holes
  .        all hole

== first fit ==
moment        line  region  payload  headers  rounding  slivers  holes  waste
peak             7   1,136      848       32        16        0    240  25.4%
worst growth     7   1,136      848       32        16        0    240  25.4%
most waste      11   1,120      604       24        12        0    480  46.1%

Map at line 7 (peak, worst growth), 8 bytes to a character:
      0 |..........................H###....H#############################|
    512 |########rRH###H#################################################|
  1,024 |#############r|

Map at line 11 (most waste), 8 bytes to a character:
      0 |H############r............H###..................................|
    512 |..............H#################################################|
  1,024 |###########R|

== next fit ==
moment        line  region  payload  headers  rounding  slivers  holes  waste
peak             7   1,136      848       32        16        0    240  25.4%
worst growth     7   1,136      848       32        16        0    240  25.4%
most waste      11   1,120      604       24        12        0    480  46.1%

Map at line 7 (peak, worst growth), 8 bytes to a character:
      0 |..........................H###....H#############################|
    512 |########rRH###H#################################################|
  1,024 |#############r|

Map at line 11 (most waste), 8 bytes to a character:
      0 |H############r............H###..................................|
    512 |..............H#################################################|
  1,024 |###########R|

== best fit ==
moment        line  region  payload  headers  rounding  slivers  holes  waste
peak             7   1,136      848       32        16        0    240  25.4%
worst growth     7   1,136      848       32        16        0    240  25.4%
most waste      11   1,120      604       24        12        0    480  46.1%

Map at line 7 (peak, worst growth), 8 bytes to a character:
      0 |..........................H###....H#############################|
    512 |########rRH###H#################################################|
  1,024 |#############r|

Map at line 11 (most waste), 8 bytes to a character:
      0 |H############r............H###..................................|
    512 |..............H#################################################|
  1,024 |###########R|

== worst fit ==
moment        line  region  payload  headers  rounding  slivers  holes  waste
peak             7   1,136      848       32        16        0    240  25.4%
worst growth     7   1,136      848       32        16        0    240  25.4%
most waste      11   1,120      604       24        12        0    480  46.1%

Map at line 7 (peak, worst growth), 8 bytes to a character:
      0 |..........................H###....H#############################|
    512 |########rRH###H#################################################|
  1,024 |#############r|

Map at line 11 (most waste), 8 bytes to a character:
      0 |H############r............H###..................................|
    512 |..............H#################################################|
  1,024 |###########R|

== Where the bytes were at each peak ==
policy     line  region  payload  headers  rounding  slivers  holes  waste
first fit     7   1,136      848       32        16        0    240  25.4%
next fit      7   1,136      848       32        16        0    240  25.4%
best fit      7   1,136      848       32        16        0    240  25.4%
worst fit     7   1,136      848       32        16        0    240  25.4%

== Ranking ==
policy        failed  peak region  extra space  holes examined  per request
1. first fit       0        1,136         0.0%               2          0.3
1. next fit        0        1,136         0.0%               2          0.3
3. best fit        0        1,136         0.0%               3          0.4
3. worst fit       0        1,136         0.0%               3          0.4

Of the policies that served every request:
  least space:       first fit, next fit, best fit, worst fit
  least search work: first fit, next fit

== first fit, explained ==
Requested: 480. Block needed: 496. Result: stayed in place.
moment     line  region  payload  headers  rounding  slivers  holes  waste
explained    11   1,120      604       24        12        0    480  46.1%

Map at line 11 (explained), 8 bytes to a character:
      0 |H############r............H###..................................|
    512 |..............H#################################################|
  1,024 |###########R|

blocks          count  bytes  largest
live                3    640      496
holes from 64       1     96       96
holes from 256      1    384      384

pin  oldest line  address  blocks  bytes  hole before  hole after  if freed
1.             3      624       1    496          384         end       880
2.             2      208       1     32           96         384       512

== next fit, explained ==
Requested: 480. Block needed: 496. Result: stayed in place.
moment     line  region  payload  headers  rounding  slivers  holes  waste
explained    11   1,120      604       24        12        0    480  46.1%

Map at line 11 (explained), 8 bytes to a character:
      0 |H############r............H###..................................|
    512 |..............H#################################################|
  1,024 |###########R|

blocks          count  bytes  largest
live                3    640      496
holes from 64       1     96       96
holes from 256      1    384      384

pin  oldest line  address  blocks  bytes  hole before  hole after  if freed
1.             3      624       1    496          384         end       880
2.             2      208       1     32           96         384       512

== best fit, explained ==
Requested: 480. Block needed: 496. Result: stayed in place.
moment     line  region  payload  headers  rounding  slivers  holes  waste
explained    11   1,120      604       24        12        0    480  46.1%

Map at line 11 (explained), 8 bytes to a character:
      0 |H############r............H###..................................|
    512 |..............H#################################################|
  1,024 |###########R|

blocks          count  bytes  largest
live                3    640      496
holes from 64       1     96       96
holes from 256      1    384      384

pin  oldest line  address  blocks  bytes  hole before  hole after  if freed
1.             3      624       1    496          384         end       880
2.             2      208       1     32           96         384       512

== worst fit, explained ==
Requested: 480. Block needed: 496. Result: stayed in place.
moment     line  region  payload  headers  rounding  slivers  holes  waste
explained    11   1,120      604       24        12        0    480  46.1%

Map at line 11 (explained), 8 bytes to a character:
      0 |H############r............H###..................................|
    512 |..............H#################################################|
  1,024 |###########R|

blocks          count  bytes  largest
live                3    640      496
holes from 64       1     96       96
holes from 256      1    384      384

pin  oldest line  address  blocks  bytes  hole before  hole after  if freed
1.             3      624       1    496          384         end       880
2.             2      208       1     32           96         384       512
