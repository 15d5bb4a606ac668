Events: 3. Requests among them: 2. All sizes are in bytes.
Header: 8. Alignment: 16. Smallest block: 32. Limit on a region: none.
A hole under 112 bytes fits no request in this trace, and counts as slivers.
Most waste is the most bytes wasted just after a request. A free may leave more.

In the maps:
  #        at least 3/4 payload
  h r s o  up to half waste, mainly headers, rounding, slivers or holes
  H R S :  over half waste, mainly headers, rounding, slivers or holes
  .        all hole

== first fit ==
moment      line  region  payload  headers  rounding  slivers  holes  waste
peak           2     624      600       16         8        0      0   3.8%
most waste     2     624      600       16         8        0      0   3.8%
sample         3     624      500        8         4        0    112  19.9%

Map at line 2 (peak, most waste), 4 bytes to a character:
    0 |HH#########################RHH##################################|
  256 |################################################################|
  512 |###########################R|

== next fit ==
moment      line  region  payload  headers  rounding  slivers  holes  waste
peak           2     624      600       16         8        0      0   3.8%
most waste     2     624      600       16         8        0      0   3.8%
sample         3     624      500        8         4        0    112  19.9%

Map at line 2 (peak, most waste), 4 bytes to a character:
    0 |HH#########################RHH##################################|
  256 |################################################################|
  512 |###########################R|

== best fit ==
moment      line  region  payload  headers  rounding  slivers  holes  waste
peak           2     624      600       16         8        0      0   3.8%
most waste     2     624      600       16         8        0      0   3.8%
sample         3     624      500        8         4        0    112  19.9%

Map at line 2 (peak, most waste), 4 bytes to a character:
    0 |HH#########################RHH##################################|
  256 |################################################################|
  512 |###########################R|

== worst fit ==
moment      line  region  payload  headers  rounding  slivers  holes  waste
peak           2     624      600       16         8        0      0   3.8%
most waste     2     624      600       16         8        0      0   3.8%
sample         3     624      500        8         4        0    112  19.9%

Map at line 2 (peak, most waste), 4 bytes to a character:
    0 |HH#########################RHH##################################|
  256 |################################################################|
  512 |###########################R|

== Where the bytes were at each peak ==
policy     line  region  payload  headers  rounding  slivers  holes  waste
first fit     2     624      600       16         8        0      0   3.8%
next fit      2     624      600       16         8        0      0   3.8%
best fit      2     624      600       16         8        0      0   3.8%
worst fit     2     624      600       16         8        0      0   3.8%

== Ranking ==
policy        failed  peak region  extra space  holes examined  per request
1. first fit       0          624         0.0%               0          0.0
1. next fit        0          624         0.0%               0          0.0
1. best fit        0          624         0.0%               0          0.0
1. worst fit       0          624         0.0%               0          0.0

Of the policies that served every request:
  least space:       first fit, next fit, best fit, worst fit
  least search work: first fit, next fit, best fit, worst fit
