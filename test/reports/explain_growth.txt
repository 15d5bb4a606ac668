Events: 24. Requests among them: 17. All sizes are in bytes.
Header: 8. Alignment: 16. Smallest block: 32. Limit on a region: none.
A hole under 80 bytes fits no request in this trace, and counts as slivers.
Most waste is the most bytes wasted just after a request. A free may leave more.

In the maps:
  #        at least 3/4 payload
  h r s o  up to half waste, mainly headers, rounding, slivers or holes
  H R S :  over half waste, mainly headers, rounding, slivers or holes
  .        all hole

== first fit ==
moment        line  region  payload  headers  rounding  slivers  holes  waste
peak            24   9,008    3,872       80        32        0  5,024  57.0%
most waste      24   9,008    3,872       80        32        0  5,024  57.0%
worst growth    24   9,008    3,872       80        32        0  5,024  57.0%

Map at line 24 (peak, most waste, worst growth), 36 bytes to a character:
      0 |##:.........................:##:............................###h|
  2,304 |##:........................................................h##:.|
  4,608 |.:###.......###:.............:##:..:##h#########################|
  6,912 |###########################################################|

== next fit ==
moment        line  region  payload  headers  rounding  slivers  holes  waste
peak            24   9,008    3,872       80        32        0  5,024  57.0%
most waste      24   9,008    3,872       80        32        0  5,024  57.0%
worst growth    24   9,008    3,872       80        32        0  5,024  57.0%

Map at line 24 (peak, most waste, worst growth), 36 bytes to a character:
      0 |##:.........................:##:............................###h|
  2,304 |##:........................................................h##:.|
  4,608 |.:###.......###:.............:##:..:##h#########################|
  6,912 |###########################################################|

== best fit ==
moment        line  region  payload  headers  rounding  slivers  holes  waste
peak            24   9,008    3,872       80        32       32  4,992  57.0%
most waste      24   9,008    3,872       80        32       32  4,992  57.0%
worst growth    24   9,008    3,872       80        32       32  4,992  57.0%

Map at line 24 (peak, most waste, worst growth), 36 bytes to a character:
      0 |............................:##:............................###h|
  2,304 |##:........................................................h##:.|
  4,608 |.:###.......###:.............:##h#sS##h#########################|
  6,912 |###########################################################|

== worst fit ==
moment        line  region  payload  headers  rounding  slivers  holes  waste
peak            24   9,008    3,872       80        32        0  5,024  57.0%
most waste      24   9,008    3,872       80        32        0  5,024  57.0%
worst growth    24   9,008    3,872       80        32        0  5,024  57.0%

Map at line 24 (peak, most waste, worst growth), 36 bytes to a character:
      0 |............................:##:............................###h|
  2,304 |##h#:......................................................h##:.|
  4,608 |.:###.......###:.............:##:..:##h#########################|
  6,912 |###########################################################|

== Where the bytes were at each peak ==
policy     line  region  payload  headers  rounding  slivers  holes  waste
first fit    24   9,008    3,872       80        32        0  5,024  57.0%
next fit     24   9,008    3,872       80        32        0  5,024  57.0%
best fit     24   9,008    3,872       80        32       32  4,992  57.0%
worst fit    24   9,008    3,872       80        32        0  5,024  57.0%

== Ranking ==
policy        failed  peak region  extra space  holes examined  per request
1. first fit       0        9,008         0.0%               8          0.5
1. next fit        0        9,008         0.0%               8          0.5
3. best fit        0        9,008         0.0%              14          0.8
3. worst fit       0        9,008         0.0%              14          0.8

Of the policies that served every request:
  least space:       first fit, next fit, best fit, worst fit
  least search work: first fit, next fit

== first fit, explained ==
Requested: 3,000. Block needed: 3,008. Result: grew the region.
moment     line  region  payload  headers  rounding  slivers  holes  waste
explained    24   9,008    3,872       80        32        0  5,024  57.0%

Map at line 24 (explained), 36 bytes to a character:
      0 |##:.........................:##:............................###h|
  2,304 |##:........................................................h##:.|
  4,608 |.:###.......###:.............:##:..:##h#########################|
  6,912 |###########################################################|

blocks            count  bytes  largest
live                 10  3,984    3,008
holes from 64         1    112      112
holes from 128        1    128      128
holes from 256        1    256      256
holes from 512        2  1,456      944
holes from 1,024      1  1,024    1,024
holes from 2,048      1  2,048    2,048

pin  oldest line  address  blocks  bytes  hole before  hole after  if freed
1.             4    2,160       2    224        1,024       2,048     3,296
2.             2    1,024       1    112          944       1,024     2,080
3.            11    5,040       1    112          256         512       880
4.             7    4,432       1    112        2,048         128     2,288
5.             9    4,672       1    112          128         256       496

== next fit, explained ==
Requested: 3,000. Block needed: 3,008. Result: grew the region.
moment     line  region  payload  headers  rounding  slivers  holes  waste
explained    24   9,008    3,872       80        32        0  5,024  57.0%

Map at line 24 (explained), 36 bytes to a character:
      0 |##:.........................:##:............................###h|
  2,304 |##:........................................................h##:.|
  4,608 |.:###.......###:.............:##:..:##h#########################|
  6,912 |###########################################################|

blocks            count  bytes  largest
live                 10  3,984    3,008
holes from 64         1    112      112
holes from 128        1    128      128
holes from 256        1    256      256
holes from 512        2  1,456      944
holes from 1,024      1  1,024    1,024
holes from 2,048      1  2,048    2,048

pin  oldest line  address  blocks  bytes  hole before  hole after  if freed
1.             4    2,160       2    224        1,024       2,048     3,296
2.             2    1,024       1    112          944       1,024     2,080
3.            11    5,040       1    112          256         512       880
4.             7    4,432       1    112        2,048         128     2,288
5.             9    4,672       1    112          128         256       496

== best fit, explained ==
Requested: 3,000. Block needed: 3,008. Result: grew the region.
moment     line  region  payload  headers  rounding  slivers  holes  waste
explained    24   9,008    3,872       80        32       32  4,992  57.0%

Map at line 24 (explained), 36 bytes to a character:
      0 |............................:##:............................###h|
  2,304 |##:........................................................h##:.|
  4,608 |.:###.......###:.............:##h#sS##h#########################|
  6,912 |###########################################################|

blocks            count  bytes  largest
live                 10  3,984    3,008
holes from 32         1     32       32
holes from 128        1    128      128
holes from 256        1    256      256
holes from 512        1    512      512
holes from 1,024      2  2,048    1,024
holes from 2,048      1  2,048    2,048

pin  oldest line  address  blocks  bytes  hole before  hole after  if freed
1.             2    1,024       1    112        1,024       1,024     2,160
2.             4    2,160       2    224        1,024       2,048     3,296
3.            11    5,040       1    112          256         512       880
4.             7    4,432       1    112        2,048         128     2,288
5.             9    4,672       1    112          128         256       496

== worst fit, explained ==
Requested: 3,000. Block needed: 3,008. Result: grew the region.
moment     line  region  payload  headers  rounding  slivers  holes  waste
explained    24   9,008    3,872       80        32        0  5,024  57.0%

Map at line 24 (explained), 36 bytes to a character:
      0 |............................:##:............................###h|
  2,304 |##h#:......................................................h##:.|
  4,608 |.:###.......###:.............:##:..:##h#########################|
  6,912 |###########################################################|

blocks            count  bytes  largest
live                 10  3,984    3,008
holes from 64         1    112      112
holes from 128        1    128      128
holes from 256        1    256      256
holes from 512        1    512      512
holes from 1,024      3  4,016    1,968

pin  oldest line  address  blocks  bytes  hole before  hole after  if freed
1.             2    1,024       1    112        1,024       1,024     2,160
2.             4    2,160       3    304        1,024       1,968     3,296
3.            11    5,040       1    112          256         512       880
4.             7    4,432       1    112        1,968         128     2,208
5.             9    4,672       1    112          128         256       496
