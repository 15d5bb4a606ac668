Events: 9. Requests among them: 7. All sizes are in bytes.
Header: 8. Alignment: 16. Smallest block: 32. Limit on a region: 400.
A hole under 32 bytes fits no request in this trace, and counts as slivers.
Most waste is the most bytes wasted just after a request. A free may leave more.

In the maps:
  #        at least 3/4 payload
  h r s o  up to half waste, mainly headers, rounding, slivers or holes
  H R S :  over half waste, mainly headers, rounding, slivers or holes
  .        all hole

== first fit ==
moment         line  region  payload  headers  rounding  slivers  holes  waste
peak              5     384      316       32        36        0      0  17.7%
most waste       10     384       96       24        40        0    224  75.0%
first failure    11     384       96       24        40        0    224  75.0%

Map at line 5 (peak), 4 bytes to a character:
    0 |HH##################################################HH##RRRRHH##|
  256 |#######################RHH##RRRR|

Map at line 10 (most waste), 4 bytes to a character:
    0 |HH####################RR............................HH##RRRR....|
  256 |........................HH##RRRR|

Map at line 11 (first failure), 4 bytes to a character:
    0 |HH####################RR............................HH##RRRR....|
  256 |........................HH##RRRR|

== next fit ==
moment         line  region  payload  headers  rounding  slivers  holes  waste
peak              5     384      316       32        36        0      0  17.7%
most waste       10     384       96       24        40        0    224  75.0%
first failure    11     384       96       24        40        0    224  75.0%

Map at line 5 (peak), 4 bytes to a character:
    0 |HH##################################################HH##RRRRHH##|
  256 |#######################RHH##RRRR|

Map at line 10 (most waste), 4 bytes to a character:
    0 |HH####################RR............................HH##RRRR....|
  256 |........................HH##RRRR|

Map at line 11 (first failure), 4 bytes to a character:
    0 |HH####################RR............................HH##RRRR....|
  256 |........................HH##RRRR|

== best fit ==
moment      line  region  payload  headers  rounding  slivers  holes  waste
peak           5     384      316       32        36        0      0  17.7%
most waste    10     384       96       24        40       16    208  75.0%

Map at line 5 (peak), 4 bytes to a character:
    0 |HH##################################################HH##RRRRHH##|
  256 |#######################RHH##RRRR|

Map at line 10 (most waste), 4 bytes to a character:
    0 |....................................................HH##RRRRHH##|
  256 |##################RRSSSSHH##RRRR|

== worst fit ==
moment         line  region  payload  headers  rounding  slivers  holes  waste
peak              5     384      316       32        36        0      0  17.7%
most waste       10     384       96       24        40        0    224  75.0%
first failure    11     384       96       24        40        0    224  75.0%

Map at line 5 (peak), 4 bytes to a character:
    0 |HH##################################################HH##RRRRHH##|
  256 |#######################RHH##RRRR|

Map at line 10 (most waste), 4 bytes to a character:
    0 |HH####################RR............................HH##RRRR....|
  256 |........................HH##RRRR|

Map at line 11 (first failure), 4 bytes to a character:
    0 |HH####################RR............................HH##RRRR....|
  256 |........................HH##RRRR|

== Where the bytes were at each peak ==
policy     line  region  payload  headers  rounding  slivers  holes  waste
first fit     5     384      316       32        36        0      0  17.7%
next fit      5     384      316       32        36        0      0  17.7%
best fit      5     384      316       32        36        0      0  17.7%
worst fit     5     384      316       32        36        0      0  17.7%

== Ranking ==
policy        failed  peak region  extra space  holes examined  per request
1. best fit        0          384         0.0%               3          0.4
2. first fit       1          384            -               3          0.4
2. next fit        1          384            -               3          0.4
4. worst fit       1          384            -               4          0.6

Of the policies that served every request:
  least space:       best fit
  least search work: best fit

== first fit, explained ==
Requested: 200. Block needed: 208. Result: failed.
moment     line  region  payload  headers  rounding  slivers  holes  waste
explained    11     384       96       24        40        0    224  75.0%

Map at line 11 (explained), 4 bytes to a character:
    0 |HH####################RR............................HH##RRRR....|
  256 |........................HH##RRRR|

blocks         count  bytes  largest
live               3    160       96
holes from 64      2    224      112

pin  oldest line  address  blocks  bytes  hole before  hole after  if freed
1.             3      208       1     32          112         112       256
2.             5      352       1     32          112         end       144

== next fit, explained ==
Requested: 200. Block needed: 208. Result: failed.
moment     line  region  payload  headers  rounding  slivers  holes  waste
explained    11     384       96       24        40        0    224  75.0%

Map at line 11 (explained), 4 bytes to a character:
    0 |HH####################RR............................HH##RRRR....|
  256 |........................HH##RRRR|

blocks         count  bytes  largest
live               3    160       96
holes from 64      2    224      112

pin  oldest line  address  blocks  bytes  hole before  hole after  if freed
1.             3      208       1     32          112         112       256
2.             5      352       1     32          112         end       144

== best fit, explained ==
No such moment.

== worst fit, explained ==
Requested: 200. Block needed: 208. Result: failed.
moment     line  region  payload  headers  rounding  slivers  holes  waste
explained    11     384       96       24        40        0    224  75.0%

Map at line 11 (explained), 4 bytes to a character:
    0 |HH####################RR............................HH##RRRR....|
  256 |........................HH##RRRR|

blocks         count  bytes  largest
live               3    160       96
holes from 64      2    224      112

pin  oldest line  address  blocks  bytes  hole before  hole after  if freed
1.             3      208       1     32          112         112       256
2.             5      352       1     32          112         end       144
