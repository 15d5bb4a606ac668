Events: 6. Requests among them: 5. All sizes are in bytes.
Header: 8. Alignment: 16. Smallest block: 32. Limit on a region: none.
A hole under 32 bytes fits no request in this trace, and counts as slivers.
Most waste is the most bytes wasted just after a request. A free may leave more.

In the maps:
  #        at least 3/4 payload
  h r s o  up to half waste, mainly headers, rounding, slivers or holes
  H R S :  over half waste, mainly headers, rounding, slivers or holes
  .        all hole

== first fit ==
moment        line  region  payload  headers  rounding  slivers  holes  waste
peak             4   2,528    2,000       24         8        0    496  20.9%
most waste       4   2,528    2,000       24         8        0    496  20.9%
worst growth     4   2,528    2,000       24         8        0    496  20.9%
sample           6   2,016    1,508       24        20        0    464  25.2%

Map at line 4 (peak, most waste, worst growth), 12 bytes to a character:
      0 |H#########################################:.....................|
    768 |....................H###########################################|
  1,536 |########################################H#######################|
  2,304 |##################r|

== next fit ==
moment        line  region  payload  headers  rounding  slivers  holes  waste
peak             4   2,528    2,000       24         8        0    496  20.9%
most waste       4   2,528    2,000       24         8        0    496  20.9%
worst growth     4   2,528    2,000       24         8        0    496  20.9%
sample           6   2,016    1,508       24        20        0    464  25.2%

Map at line 4 (peak, most waste, worst growth), 12 bytes to a character:
      0 |H#########################################:.....................|
    768 |....................H###########################################|
  1,536 |########################################H#######################|
  2,304 |##################r|

== best fit ==
moment        line  region  payload  headers  rounding  slivers  holes  waste
peak             4   2,528    2,000       24         8        0    496  20.9%
most waste       4   2,528    2,000       24         8        0    496  20.9%
worst growth     4   2,528    2,000       24         8        0    496  20.9%
sample           6   2,016    1,508       24        20        0    464  25.2%

Map at line 4 (peak, most waste, worst growth), 12 bytes to a character:
      0 |H#########################################:.....................|
    768 |....................H###########################################|
  1,536 |########################################H#######################|
  2,304 |##################r|

== worst fit ==
moment        line  region  payload  headers  rounding  slivers  holes  waste
peak             4   2,528    2,000       24         8        0    496  20.9%
most waste       4   2,528    2,000       24         8        0    496  20.9%
worst growth     4   2,528    2,000       24         8        0    496  20.9%
sample           6   2,016    1,508       24        20        0    464  25.2%

Map at line 4 (peak, most waste, worst growth), 12 bytes to a character:
      0 |H#########################################:.....................|
    768 |....................H###########################################|
  1,536 |########################################H#######################|
  2,304 |##################r|

== Where the bytes were at each peak ==
policy     line  region  payload  headers  rounding  slivers  holes  waste
first fit     4   2,528    2,000       24         8        0    496  20.9%
next fit      4   2,528    2,000       24         8        0    496  20.9%
best fit      4   2,528    2,000       24         8        0    496  20.9%
worst fit     4   2,528    2,000       24         8        0    496  20.9%

== Ranking ==
policy        failed  peak region  extra space  holes examined  per request
1. first fit       0        2,528         0.0%               2          0.4
1. next fit        0        2,528         0.0%               2          0.4
1. best fit        0        2,528         0.0%               2          0.4
1. worst fit       0        2,528         0.0%               2          0.4

Of the policies that served every request:
  least space:       first fit, next fit, best fit, worst fit
  least search work: first fit, next fit, best fit, worst fit
