Events: 4. Requests among them: 3. All sizes are in bytes.
Header: 8. Alignment: 16. Smallest block: 32. Limit on a region: none.
A hole under 32 bytes fits no request in this trace, and counts as slivers.
Most waste is the most bytes wasted just after a request. A free may leave more.

In the maps:
  #        at least 3/4 payload
  h r s o  up to half waste, mainly headers, rounding, slivers or holes
  H R S :  over half waste, mainly headers, rounding, slivers or holes
  .        all hole

== first fit ==
moment      line  region  payload  headers  rounding  slivers  holes  waste
peak           3     144      120       16         8        0      0  16.7%
sample         5     144       60       16         4        0     64  58.3%
most waste     5     144       60       16         4        0     64  58.3%

Map at line 3 (peak), 4 bytes to a character:
    0 |HH#########################RHH#####R|

Map at line 5 (most waste), 4 bytes to a character:
    0 |HH##########................HH#####R|

== next fit ==
moment      line  region  payload  headers  rounding  slivers  holes  waste
peak           3     144      120       16         8        0      0  16.7%
sample         5     144       60       16         4        0     64  58.3%
most waste     5     144       60       16         4        0     64  58.3%

Map at line 3 (peak), 4 bytes to a character:
    0 |HH#########################RHH#####R|

Map at line 5 (most waste), 4 bytes to a character:
    0 |HH##########................HH#####R|

== best fit ==
moment      line  region  payload  headers  rounding  slivers  holes  waste
peak           3     144      120       16         8        0      0  16.7%
sample         5     144       60       16         4        0     64  58.3%
most waste     5     144       60       16         4        0     64  58.3%

Map at line 3 (peak), 4 bytes to a character:
    0 |HH#########################RHH#####R|

Map at line 5 (most waste), 4 bytes to a character:
    0 |HH##########................HH#####R|

== worst fit ==
moment      line  region  payload  headers  rounding  slivers  holes  waste
peak           3     144      120       16         8        0      0  16.7%
sample         5     144       60       16         4        0     64  58.3%
most waste     5     144       60       16         4        0     64  58.3%

Map at line 3 (peak), 4 bytes to a character:
    0 |HH#########################RHH#####R|

Map at line 5 (most waste), 4 bytes to a character:
    0 |HH##########................HH#####R|

== Where the bytes were at each peak ==
policy     line  region  payload  headers  rounding  slivers  holes  waste
first fit     3     144      120       16         8        0      0  16.7%
next fit      3     144      120       16         8        0      0  16.7%
best fit      3     144      120       16         8        0      0  16.7%
worst fit     3     144      120       16         8        0      0  16.7%

== Ranking ==
policy        failed  peak region  extra space  holes examined  per request
1. first fit       0          144         0.0%               1          0.3
1. next fit        0          144         0.0%               1          0.3
1. best fit        0          144         0.0%               1          0.3
1. worst fit       0          144         0.0%               1          0.3

Of the policies that served every request:
  least space:       first fit, next fit, best fit, worst fit
  least search work: first fit, next fit, best fit, worst fit
