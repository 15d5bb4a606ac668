Events: 5. Requests among them: 4. All sizes are in bytes.
Header: 8. Alignment: 16. Smallest block: 32. Limit on a region: none.
A hole under 32 bytes fits no request in this trace, and counts as slivers.
Most waste is the most bytes wasted just after a request. A free may leave more.

In the maps:
  #        at least 3/4 payload
  h r s o  up to half waste, mainly headers, rounding, slivers or holes
  H R S :  over half waste, mainly headers, rounding, slivers or holes
  .        all hole

== first fit ==
moment        line  region  payload  headers  rounding  slivers  holes  waste
peak             5   3,056    2,000       16        32        0  1,008  34.6%
most waste       5   3,056    2,000       16        32        0  1,008  34.6%
worst growth     5   3,056    2,000       16        32        0  1,008  34.6%

Map at line 5 (peak, most waste, worst growth), 12 bytes to a character:
      0 |................................................................|
    768 |....................HRRh########################################|
  1,536 |################################################################|
  2,304 |##############################################################R|

== next fit ==
moment        line  region  payload  headers  rounding  slivers  holes  waste
peak             5   3,056    2,000       16        32        0  1,008  34.6%
most waste       5   3,056    2,000       16        32        0  1,008  34.6%
worst growth     5   3,056    2,000       16        32        0  1,008  34.6%

Map at line 5 (peak, most waste, worst growth), 12 bytes to a character:
      0 |................................................................|
    768 |....................HRRh########################################|
  1,536 |################################################################|
  2,304 |##############################################################R|

== best fit ==
moment        line  region  payload  headers  rounding  slivers  holes  waste
peak             5   3,056    2,000       16        32        0  1,008  34.6%
most waste       5   3,056    2,000       16        32        0  1,008  34.6%
worst growth     5   3,056    2,000       16        32        0  1,008  34.6%

Map at line 5 (peak, most waste, worst growth), 12 bytes to a character:
      0 |................................................................|
    768 |....................HRRh########################################|
  1,536 |################################################################|
  2,304 |##############################################################R|

== worst fit ==
moment        line  region  payload  headers  rounding  slivers  holes  waste
peak             5   3,056    2,000       16        32        0  1,008  34.6%
most waste       5   3,056    2,000       16        32        0  1,008  34.6%
worst growth     5   3,056    2,000       16        32        0  1,008  34.6%

Map at line 5 (peak, most waste, worst growth), 12 bytes to a character:
      0 |................................................................|
    768 |....................HRRh########################################|
  1,536 |################################################################|
  2,304 |##############################################################R|

== Where the bytes were at each peak ==
policy     line  region  payload  headers  rounding  slivers  holes  waste
first fit     5   3,056    2,000       16        32        0  1,008  34.6%
next fit      5   3,056    2,000       16        32        0  1,008  34.6%
best fit      5   3,056    2,000       16        32        0  1,008  34.6%
worst fit     5   3,056    2,000       16        32        0  1,008  34.6%

== Ranking ==
policy        failed  peak region  extra space  holes examined  per request
1. first fit       0        3,056         0.0%               1          0.3
1. next fit        0        3,056         0.0%               1          0.3
1. best fit        0        3,056         0.0%               1          0.3
1. worst fit       0        3,056         0.0%               1          0.3

Of the policies that served every request:
  least space:       first fit, next fit, best fit, worst fit
  least search work: first fit, next fit, best fit, worst fit
