Events: 3. Requests among them: 2. All sizes are in bytes.
Header: 8. Alignment: 16. Smallest block: 32. Limit on a region: none.
A hole under 32 bytes fits no request in this trace, and counts as slivers.
Most waste is the most bytes wasted just after a request. A free may leave more.

In the maps:
  #        at least 3/4 payload
  h r s o  up to half waste, mainly headers, rounding, slivers or holes
  H R S :  over half waste, mainly headers, rounding, slivers or holes
  .        all hole

== first fit ==
moment      line  region  payload  headers  rounding  slivers   holes  waste
sample         1  10,016   10,000        8         8        0       0   0.2%
sample         2  10,048   10,008       16        24        0       0   0.4%
peak           2  10,048   10,008       16        24        0       0   0.4%
most waste     2  10,048   10,008       16        24        0       0   0.4%
sample         3  10,048        8        8        16        0  10,016  99.9%

Map at line 2 (peak, most waste), 40 bytes to a character:
       0 |################################################################|
   2,560 |################################################################|
   5,120 |################################################################|
   7,680 |##########################################################RR|

== next fit ==
moment      line  region  payload  headers  rounding  slivers   holes  waste
sample         1  10,016   10,000        8         8        0       0   0.2%
sample         2  10,048   10,008       16        24        0       0   0.4%
peak           2  10,048   10,008       16        24        0       0   0.4%
most waste     2  10,048   10,008       16        24        0       0   0.4%
sample         3  10,048        8        8        16        0  10,016  99.9%

Map at line 2 (peak, most waste), 40 bytes to a character:
       0 |################################################################|
   2,560 |################################################################|
   5,120 |################################################################|
   7,680 |##########################################################RR|

== best fit ==
moment      line  region  payload  headers  rounding  slivers   holes  waste
sample         1  10,016   10,000        8         8        0       0   0.2%
sample         2  10,048   10,008       16        24        0       0   0.4%
peak           2  10,048   10,008       16        24        0       0   0.4%
most waste     2  10,048   10,008       16        24        0       0   0.4%
sample         3  10,048        8        8        16        0  10,016  99.9%

Map at line 2 (peak, most waste), 40 bytes to a character:
       0 |################################################################|
   2,560 |################################################################|
   5,120 |################################################################|
   7,680 |##########################################################RR|

== worst fit ==
moment      line  region  payload  headers  rounding  slivers   holes  waste
sample         1  10,016   10,000        8         8        0       0   0.2%
sample         2  10,048   10,008       16        24        0       0   0.4%
peak           2  10,048   10,008       16        24        0       0   0.4%
most waste     2  10,048   10,008       16        24        0       0   0.4%
sample         3  10,048        8        8        16        0  10,016  99.9%

Map at line 2 (peak, most waste), 40 bytes to a character:
       0 |################################################################|
   2,560 |################################################################|
   5,120 |################################################################|
   7,680 |##########################################################RR|

== Where the bytes were at each peak ==
policy     line  region  payload  headers  rounding  slivers  holes  waste
first fit     2  10,048   10,008       16        24        0      0   0.4%
next fit      2  10,048   10,008       16        24        0      0   0.4%
best fit      2  10,048   10,008       16        24        0      0   0.4%
worst fit     2  10,048   10,008       16        24        0      0   0.4%

== Ranking ==
policy        failed  peak region  extra space  holes examined  per request
1. first fit       0       10,048         0.0%               0          0.0
1. next fit        0       10,048         0.0%               0          0.0
1. best fit        0       10,048         0.0%               0          0.0
1. worst fit       0       10,048         0.0%               0          0.0

Of the policies that served every request:
  least space:       first fit, next fit, best fit, worst fit
  least search work: first fit, next fit, best fit, worst fit
