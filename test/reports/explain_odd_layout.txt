Events: 9. Requests among them: 7. All sizes are in bytes.
Header: 12. Alignment: 8. Smallest block: 16. Limit on a region: none.
A hole under 72 bytes fits no request in this trace, and counts as slivers.
Most waste is the most bytes wasted just after a request. A free may leave more.

In the maps:
  #        at least 3/4 payload
  h r s o  up to half waste, mainly headers, rounding, slivers or holes
  H R S :  over half waste, mainly headers, rounding, slivers or holes
  .        all hole

== first fit ==
moment      line  region  payload  headers  rounding  slivers  holes  waste
most waste     7     432      211       36         9        8    168  51.2%
peak           9     520      391       60        21       48      0  24.8%

Map at line 7 (most waste), 4 bytes to a character:
    0 |HHH######################rSSHHH###############RR................|
  256 |..........................HHH###############|

Map at line 9 (peak), 4 bytes to a character:
    0 |HHH######################rSSHHH###############RRHHH#############|
  256 |##############rRSSSSSSSSSSHHH###############HHH#################|
  512 |rR|

== next fit ==
moment      line  region  payload  headers  rounding  slivers  holes  waste
most waste     7     432      211       36         9        8    168  51.2%
peak           9     520      391       60        21       48      0  24.8%

Map at line 7 (most waste), 4 bytes to a character:
    0 |HHH######################rSSHHH###############RR................|
  256 |..........................HHH###############|

Map at line 9 (peak), 4 bytes to a character:
    0 |HHH######################rSSHHH###############RRHHH#############|
  256 |##############rRSSSSSSSSSSHHH###############HHH#################|
  512 |rR|

== best fit ==
moment      line  region  payload  headers  rounding  slivers  holes  waste
most waste     7     432      211       36         9        8    168  51.2%
peak           9     520      391       60        21       48      0  24.8%

Map at line 7 (most waste), 4 bytes to a character:
    0 |HHH######################rSSHHH###############RR................|
  256 |..........................HHH###############|

Map at line 9 (peak), 4 bytes to a character:
    0 |HHH######################rSSHHH###############RRHHH#############|
  256 |##############rRSSSSSSSSSSHHH###############HHH#################|
  512 |rR|

== worst fit ==
moment        line  region  payload  headers  rounding  slivers  holes  waste
peak             8     560      321       48        15       64    112  42.7%
most waste       8     560      321       48        15       64    112  42.7%
worst growth     8     560      321       48        15       64    112  42.7%

Map at line 8 (peak, most waste, worst growth), 4 bytes to a character:
    0 |............................HHH###############RRHHH#############|
  256 |#########rSSSSSSSSSSSSSSSSHHH###############HHH#################|
  512 |##########rR|

== Where the bytes were at each peak ==
policy     line  region  payload  headers  rounding  slivers  holes  waste
first fit     9     520      391       60        21       48      0  24.8%
next fit      9     520      391       60        21       48      0  24.8%
best fit      9     520      391       60        21       48      0  24.8%
worst fit     8     560      321       48        15       64    112  42.7%

== Ranking ==
policy        failed  peak region  extra space  holes examined  per request
1. first fit       0          520         0.0%               3          0.4
1. next fit        0          520         0.0%               3          0.4
3. best fit        0          520         0.0%               4          0.6
4. worst fit       0          560         7.7%               6          0.9

Of the policies that served every request:
  least space:       first fit, next fit, best fit
  least search work: first fit, next fit

== first fit, explained ==
Requested: 70. Block needed: 88. Result: grew the region.
moment     line  region  payload  headers  rounding  slivers  holes  waste
explained     9     520      391       60        21       48      0  24.8%

Map at line 9 (explained), 4 bytes to a character:
    0 |HHH######################rSSHHH###############RRHHH#############|
  256 |##############rRSSSSSSSSSSHHH###############HHH#################|
  512 |rR|

blocks         count  bytes  largest
live               5    480      128
holes from 32      1     40       40

pin  oldest line  address  blocks  bytes  hole before  hole after  if freed
1.             4      360       2    160           40         end       200

== next fit, explained ==
Requested: 70. Block needed: 88. Result: grew the region.
moment     line  region  payload  headers  rounding  slivers  holes  waste
explained     9     520      391       60        21       48      0  24.8%

Map at line 9 (explained), 4 bytes to a character:
    0 |HHH######################rSSHHH###############RRHHH#############|
  256 |##############rRSSSSSSSSSSHHH###############HHH#################|
  512 |rR|

blocks         count  bytes  largest
live               5    480      128
holes from 32      1     40       40

pin  oldest line  address  blocks  bytes  hole before  hole after  if freed
1.             4      360       2    160           40         end       200

== best fit, explained ==
Requested: 70. Block needed: 88. Result: grew the region.
moment     line  region  payload  headers  rounding  slivers  holes  waste
explained     9     520      391       60        21       48      0  24.8%

Map at line 9 (explained), 4 bytes to a character:
    0 |HHH######################rSSHHH###############RRHHH#############|
  256 |##############rRSSSSSSSSSSHHH###############HHH#################|
  512 |rR|

blocks         count  bytes  largest
live               5    480      128
holes from 32      1     40       40

pin  oldest line  address  blocks  bytes  hole before  hole after  if freed
1.             4      360       2    160           40         end       200

== worst fit, explained ==
Requested: 110. Block needed: 128. Result: grew the region.
moment     line  region  payload  headers  rounding  slivers  holes  waste
explained     8     560      321       48        15       64    112  42.7%

Map at line 8 (explained), 4 bytes to a character:
    0 |............................HHH###############RRHHH#############|
  256 |#########rSSSSSSSSSSSSSSSSHHH###############HHH#################|
  512 |##########rR|

blocks         count  bytes  largest
live               4    384      128
holes from 64      2    176      112

pin  oldest line  address  blocks  bytes  hole before  hole after  if freed
1.             2      112       2    184          112          64       360
2.             4      360       2    200           64         end       264
