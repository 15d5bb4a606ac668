Events: 18. Requests among them: 14. All sizes are in bytes.
Header: 8. Alignment: 16. Smallest block: 32. Limit on a region: 1,400.
A hole under 32 bytes fits no request in this trace, and counts as slivers.
Most waste is the most bytes wasted just after a request. A free may leave more.

In the maps:
  #        at least 3/4 payload
  h r s o  up to half waste, mainly headers, rounding, slivers or holes
  H R S :  over half waste, mainly headers, rounding, slivers or holes
  .        all hole

== first fit ==
moment         line  region  payload  headers  rounding  slivers  holes  waste
most waste       13   1,280      744       40         0        0    496  41.9%
peak             17   1,376    1,096       72         0        0    208  20.3%
worst growth     17   1,376    1,096       72         0        0    208  20.3%
first failure    18   1,376    1,096       72         0        0    208  20.3%

Map at line 13 (most waste), 8 bytes to a character:
      0 |H###########..............H#####################################|
    512 |##############........H###........H#########################....|
  1,024 |............................H###|

Map at line 17 (peak, worst growth), 8 bytes to a character:
      0 |H###########H###..........H#####################################|
    512 |##############........H###........H#########################H###|
  1,024 |############H###############H###H###########|

Map at line 18 (first failure), 8 bytes to a character:
      0 |H###########H###..........H#####################################|
    512 |##############........H###........H#########################H###|
  1,024 |############H###############H###H###########|

== next fit ==
moment         line  region  payload  headers  rounding  slivers  holes  waste
peak              8   1,280    1,216       64         0        0      0   5.0%
most waste       13   1,280      744       40         0        0    496  41.9%
first failure    16   1,280      888       56         0        0    336  30.6%

Map at line 8 (peak), 8 bytes to a character:
      0 |H#########################H#####################################|
    512 |##############H#######H###H#######H#########################H###|
  1,024 |############################H###|

Map at line 13 (most waste), 8 bytes to a character:
      0 |H###########..............H#####################################|
    512 |##############........H###........H#########################....|
  1,024 |............................H###|

Map at line 16 (first failure), 8 bytes to a character:
      0 |H###########..............H#####################################|
    512 |##############........H###........H#########################H###|
  1,024 |############H###............H###|

== best fit ==
moment         line  region  payload  headers  rounding  slivers  holes  waste
peak              8   1,280    1,216       64         0        0      0   5.0%
most waste       13   1,280      744       40         0        0    496  41.9%
first failure    18   1,280    1,096       72         0       16     96  14.4%

Map at line 8 (peak), 8 bytes to a character:
      0 |H#########################H#####################################|
    512 |##############H#######H###H#######H#########################H###|
  1,024 |############################H###|

Map at line 13 (most waste), 8 bytes to a character:
      0 |H###########..............H#####################################|
    512 |##############........H###........H#########################....|
  1,024 |............................H###|

Map at line 18 (first failure), 8 bytes to a character:
      0 |H###########H###########SSH#####################################|
    512 |##############H###....H###........H#########################H###|
  1,024 |############H###############H###|

== worst fit ==
moment         line  region  payload  headers  rounding  slivers  holes  waste
most waste       13   1,280      744       40         0        0    496  41.9%
peak             17   1,376    1,096       72         0        0    208  20.3%
worst growth     17   1,376    1,096       72         0        0    208  20.3%
first failure    18   1,376    1,096       72         0        0    208  20.3%

Map at line 13 (most waste), 8 bytes to a character:
      0 |..........................H#####################################|
    512 |##############........H###........H#########################H###|
  1,024 |########....................H###|

Map at line 17 (peak, worst growth), 8 bytes to a character:
      0 |H###############..........H#####################################|
    512 |##############........H###........H#########################H###|
  1,024 |########H###H###############H###H###########|

Map at line 18 (first failure), 8 bytes to a character:
      0 |H###############..........H#####################################|
    512 |##############........H###........H#########################H###|
  1,024 |########H###H###############H###H###########|

== Where the bytes were at each peak ==
policy     line  region  payload  headers  rounding  slivers  holes  waste
first fit    17   1,376    1,096       72         0        0    208  20.3%
next fit      8   1,280    1,216       64         0        0      0   5.0%
best fit      8   1,280    1,216       64         0        0      0   5.0%
worst fit    17   1,376    1,096       72         0        0    208  20.3%

== Ranking ==
Peaks within 10.0% of the smallest are ranked by search work.
policy        failed  peak region  extra space  holes examined  per request
1. first fit       1        1,376            -              16          1.1
2. best fit        1        1,280            -              21          1.5
3. worst fit       1        1,376            -              22          1.6
4. next fit        2        1,280            -              14          1.0

No policy served every request.
