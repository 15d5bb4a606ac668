Events: 18. Requests among them: 14. All sizes are in bytes.
Header: 8. Alignment: 16. Smallest block: 32. Limit on a region: none.
A hole under 32 bytes fits no request in this trace, and counts as slivers.
Most waste is the most bytes wasted just after a request. A free may leave more.

In the maps:
  #        at least 3/4 payload
  h r s o  up to half waste, mainly headers, rounding, slivers or holes
  H R S :  over half waste, mainly headers, rounding, slivers or holes
  .        all hole

== first fit ==
moment        line  region  payload  headers  rounding  slivers  holes  waste
most waste      13   1,648    1,160       40         0        0    448  29.6%
worst growth    17   1,808    1,544       72         0        0    192  14.6%
peak            18   1,888    1,616       80         0        0    192  14.4%

Map at line 13 (most waste), 8 bytes to a character:
      0 |H###############..........H#####################################|
    512 |##############............H###..........................H#######|
  1,024 |##################........H#####################################|
  1,536 |##############|

Map at line 17 (worst growth), 8 bytes to a character:
      0 |H###############H#####....H#####################################|
    512 |##############H#####......H###H###################......H#######|
  1,024 |##################........H#####################################|
  1,536 |##############H###################|

Map at line 18 (peak), 8 bytes to a character:
      0 |H###############H#####....H#####################################|
    512 |##############H#####......H###H###################......H#######|
  1,024 |##################........H#####################################|
  1,536 |##############H###################H#########|

== next fit ==
moment        line  region  payload  headers  rounding  slivers  holes  waste
most waste      13   1,648    1,160       40         0        0    448  29.6%
worst growth    17   1,808    1,544       72         0        0    192  14.6%
peak            18   1,888    1,616       80         0        0    192  14.4%

Map at line 13 (most waste), 8 bytes to a character:
      0 |H###############..........H#####################################|
    512 |##############............H###..........................H#######|
  1,024 |##################........H#####################################|
  1,536 |##############|

Map at line 17 (worst growth), 8 bytes to a character:
      0 |H###############H#####....H#####################################|
    512 |##############H#####......H###H###################......H#######|
  1,024 |##################........H#####################################|
  1,536 |##############H###################|

Map at line 18 (peak), 8 bytes to a character:
      0 |H###############H#####....H#####################################|
    512 |##############H#####......H###H###################......H#######|
  1,024 |##################........H#####################################|
  1,536 |##############H###################H#########|

== best fit ==
moment        line  region  payload  headers  rounding  slivers  holes  waste
most waste      13   1,648    1,160       40         0        0    448  29.6%
peak            17   1,808    1,544       72         0       16    176  14.6%
worst growth    17   1,808    1,544       72         0       16    176  14.6%

Map at line 13 (most waste), 8 bytes to a character:
      0 |H###############..........H#####################################|
    512 |##############............H###..........................H#######|
  1,024 |##################........H#####################################|
  1,536 |##############|

Map at line 17 (peak, worst growth), 8 bytes to a character:
      0 |H###############H#####....H#####################################|
    512 |##############............H###H###################......H#######|
  1,024 |##################H#####SSH#####################################|
  1,536 |##############H###################|

== worst fit ==
moment        line  region  payload  headers  rounding  slivers  holes  waste
most waste      13   1,648    1,160       40         0        0    448  29.6%
worst growth    16   1,808    1,392       64         0        0    352  23.0%
peak            17   1,968    1,544       72         0        0    352  21.5%

Map at line 13 (most waste), 8 bytes to a character:
      0 |H###############..........H#####################################|
    512 |##############............H###..........................H#######|
  1,024 |##################........H#####################################|
  1,536 |##############|

Map at line 16 (worst growth), 8 bytes to a character:
      0 |H###############..........H#####################################|
    512 |##############............H###H#####H#####..............H#######|
  1,024 |##################........H#####################################|
  1,536 |##############H###################|

Map at line 17 (peak), 8 bytes to a character:
      0 |H###############..........H#####################################|
    512 |##############............H###H#####H#####..............H#######|
  1,024 |##################........H#####################################|
  1,536 |##############H###################H###################|

== Where the bytes were at each peak ==
policy     line  region  payload  headers  rounding  slivers  holes  waste
first fit    18   1,888    1,616       80         0        0    192  14.4%
next fit     18   1,888    1,616       80         0        0    192  14.4%
best fit     17   1,808    1,544       72         0       16    176  14.6%
worst fit    17   1,968    1,544       72         0        0    352  21.5%

== Ranking ==
Peaks within 4.4% of the smallest are ranked by search work.
policy        failed  peak region  extra space  holes examined  per request
1. best fit        0        1,808         0.0%              20          1.4
2. next fit        0        1,888         4.4%              14          1.0
3. first fit       0        1,888         4.4%              15          1.1
4. worst fit       0        1,968         8.8%              24          1.7

Of the policies that served every request:
  least space:       best fit
  least search work: next fit
