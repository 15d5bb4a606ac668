Events: 9. Requests among them: 7. All sizes are in bytes.
Header: 8. Alignment: 16. Smallest block: 32. Limit on a region: none.
A hole under 32 bytes fits no request in this trace, and counts as slivers.
Most waste is the most bytes wasted just after a request. A free may leave more.

In the maps:
  #        at least 3/4 payload
  h r s o  up to half waste, mainly headers, rounding, slivers or holes
  H R S :  over half waste, mainly headers, rounding, slivers or holes
  .        all hole

== first fit ==
moment        line  region  payload  headers  rounding  slivers  holes  waste
peak             8     592      340       32        12        0    208  42.6%
most waste       8     592      340       32        12        0    208  42.6%
worst growth     8     592      340       32        12        0    208  42.6%

Map at line 8 (peak, most waste, worst growth), 4 bytes to a character:
    0 |HH#########################R........................HH#####R....|
  256 |........................HH#####RHH##############################|
  512 |####################|

== next fit ==
moment        line  region  payload  headers  rounding  slivers  holes  waste
peak             8     592      340       32        12        0    208  42.6%
most waste       8     592      340       32        12        0    208  42.6%
worst growth     8     592      340       32        12        0    208  42.6%

Map at line 8 (peak, most waste, worst growth), 4 bytes to a character:
    0 |HH#########################R........................HH#####R....|
  256 |........................HH#####RHH##############################|
  512 |####################|

== best fit ==
moment      line  region  payload  headers  rounding  slivers  holes  waste
peak           4     384      340       32        12        0      0  11.5%
most waste     7     384      140       24        12        0    208  63.5%

Map at line 4 (peak), 4 bytes to a character:
    0 |HH##################################################HH#####RHH##|
  256 |#######################RHH#####R|

Map at line 7 (most waste), 4 bytes to a character:
    0 |....................................................HH#####RHH##|
  256 |#######################RHH#####R|

== worst fit ==
moment        line  region  payload  headers  rounding  slivers  holes  waste
peak             8     592      340       32        12        0    208  42.6%
most waste       8     592      340       32        12        0    208  42.6%
worst growth     8     592      340       32        12        0    208  42.6%

Map at line 8 (peak, most waste, worst growth), 4 bytes to a character:
    0 |HH#########################R........................HH#####R....|
  256 |........................HH#####RHH##############################|
  512 |####################|

== Where the bytes were at each peak ==
policy     line  region  payload  headers  rounding  slivers  holes  waste
first fit     8     592      340       32        12        0    208  42.6%
next fit      8     592      340       32        12        0    208  42.6%
best fit      4     384      340       32        12        0      0  11.5%
worst fit     8     592      340       32        12        0    208  42.6%

== Ranking ==
policy        failed  peak region  extra space  holes examined  per request
1. best fit        0          384         0.0%               3          0.4
2. first fit       0          592        54.2%               3          0.4
2. next fit        0          592        54.2%               3          0.4
4. worst fit       0          592        54.2%               4          0.6

Of the policies that served every request:
  least space:       best fit
  least search work: best fit, first fit, next fit
