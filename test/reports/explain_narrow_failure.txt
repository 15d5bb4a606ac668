Events: 4. Requests among them: 3. All sizes are in bytes.
Header: 8. Alignment: 16. Smallest block: 32. Limit on a region: 42,949,672,960.
A hole under 32 bytes fits no request in this trace, and counts as slivers.
Most waste is the most bytes wasted just after a request. A free may leave more.

In the maps:
  #        at least 3/4 payload
  h r s o  up to half waste, mainly headers, rounding, slivers or holes
  H R S :  over half waste, mainly headers, rounding, slivers or holes
  .        all hole

== first fit ==
moment         line  region  payload  headers  rounding  slivers  holes  waste
peak              2     144      108       16        20        0      0  25.0%
most waste        4     144        8        8        16        0    112  94.4%
first failure     4     144        8        8        16        0    112  94.4%

Map at line 2 (peak), 4 bytes to a character:
    0 |HH#########################RHH##RRRR|

Map at line 4 (most waste, first failure), 4 bytes to a character:
    0 |............................HH##RRRR|

== next fit ==
moment         line  region  payload  headers  rounding  slivers  holes  waste
peak              2     144      108       16        20        0      0  25.0%
most waste        4     144        8        8        16        0    112  94.4%
first failure     4     144        8        8        16        0    112  94.4%

Map at line 2 (peak), 4 bytes to a character:
    0 |HH#########################RHH##RRRR|

Map at line 4 (most waste, first failure), 4 bytes to a character:
    0 |............................HH##RRRR|

== best fit ==
moment         line  region  payload  headers  rounding  slivers  holes  waste
peak              2     144      108       16        20        0      0  25.0%
most waste        4     144        8        8        16        0    112  94.4%
first failure     4     144        8        8        16        0    112  94.4%

Map at line 2 (peak), 4 bytes to a character:
    0 |HH#########################RHH##RRRR|

Map at line 4 (most waste, first failure), 4 bytes to a character:
    0 |............................HH##RRRR|

== worst fit ==
moment         line  region  payload  headers  rounding  slivers  holes  waste
peak              2     144      108       16        20        0      0  25.0%
most waste        4     144        8        8        16        0    112  94.4%
first failure     4     144        8        8        16        0    112  94.4%

Map at line 2 (peak), 4 bytes to a character:
    0 |HH#########################RHH##RRRR|

Map at line 4 (most waste, first failure), 4 bytes to a character:
    0 |............................HH##RRRR|

== Where the bytes were at each peak ==
policy     line  region  payload  headers  rounding  slivers  holes  waste
first fit     2     144      108       16        20        0      0  25.0%
next fit      2     144      108       16        20        0      0  25.0%
best fit      2     144      108       16        20        0      0  25.0%
worst fit     2     144      108       16        20        0      0  25.0%

== Ranking ==
policy        failed  peak region  extra space  holes examined  per request
1. first fit       1          144            -               1          0.3
1. next fit        1          144            -               1          0.3
1. best fit        1          144            -               1          0.3
1. worst fit       1          144            -               1          0.3

No policy served every request.

== first fit, explained ==
Requested: 50,000,000,000. Block needed: 50,000,000,016. Result: failed.
moment     line  region  payload  headers  rounding  slivers  holes  waste
explained     4     144        8        8        16        0    112  94.4%

Map at line 4 (explained), 4 bytes to a character:
    0 |............................HH##RRRR|

blocks         count  bytes  largest
live               1     32       32
holes from 64      1    112      112

pin  oldest line  address  blocks  bytes  hole before  hole after  if freed
1.             2      112       1     32          112         end       144

== next fit, explained ==
Requested: 50,000,000,000. Block needed: 50,000,000,016. Result: failed.
moment     line  region  payload  headers  rounding  slivers  holes  waste
explained     4     144        8        8        16        0    112  94.4%

Map at line 4 (explained), 4 bytes to a character:
    0 |............................HH##RRRR|

blocks         count  bytes  largest
live               1     32       32
holes from 64      1    112      112

pin  oldest line  address  blocks  bytes  hole before  hole after  if freed
1.             2      112       1     32          112         end       144

== best fit, explained ==
Requested: 50,000,000,000. Block needed: 50,000,000,016. Result: failed.
moment     line  region  payload  headers  rounding  slivers  holes  waste
explained     4     144        8        8        16        0    112  94.4%

Map at line 4 (explained), 4 bytes to a character:
    0 |............................HH##RRRR|

blocks         count  bytes  largest
live               1     32       32
holes from 64      1    112      112

pin  oldest line  address  blocks  bytes  hole before  hole after  if freed
1.             2      112       1     32          112         end       144

== worst fit, explained ==
Requested: 50,000,000,000. Block needed: 50,000,000,016. Result: failed.
moment     line  region  payload  headers  rounding  slivers  holes  waste
explained     4     144        8        8        16        0    112  94.4%

Map at line 4 (explained), 4 bytes to a character:
    0 |............................HH##RRRR|

blocks         count  bytes  largest
live               1     32       32
holes from 64      1    112      112

pin  oldest line  address  blocks  bytes  hole before  hole after  if freed
1.             2      112       1     32          112         end       144
