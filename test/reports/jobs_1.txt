Events: 9. Requests among them: 7. All sizes are in bytes.
Header: 8. Alignment: 16. Smallest block: 32. Limit on a region: 400.
A hole under 32 bytes fits no request in this trace, and counts as slivers.
Most waste is the most bytes wasted just after a request. A free may leave more.

In the maps:
  #        at least 3/4 payload
  h r s o  up to half waste, mainly headers, rounding, slivers or holes
  H R S :  over half waste, mainly headers, rounding, slivers or holes
  .        all hole

== first fit ==
moment         line  region  payload  headers  rounding  slivers  holes  waste
peak              4     384      340       32        12        0      0  11.5%
most waste        7     384      140       24        12        0    208  63.5%
first failure     8     384      140       24        12        0    208  63.5%
sample            9     384      144       24         8        0    208  62.5%

Map at line 4 (peak), 4 bytes to a character:
    0 |HH##################################################HH#####RHH##|
  256 |#######################RHH#####R|

Map at line 7 (most waste), 4 bytes to a character:
    0 |HH#########################R........................HH#####R....|
  256 |........................HH#####R|

Map at line 8 (first failure), 4 bytes to a character:
    0 |HH#########################R........................HH#####R....|
  256 |........................HH#####R|

== next fit ==
moment         line  region  payload  headers  rounding  slivers  holes  waste
peak              4     384      340       32        12        0      0  11.5%
most waste        7     384      140       24        12        0    208  63.5%
first failure     8     384      140       24        12        0    208  63.5%
sample            9     384      144       24         8        0    208  62.5%

Map at line 4 (peak), 4 bytes to a character:
    0 |HH##################################################HH#####RHH##|
  256 |#######################RHH#####R|

Map at line 7 (most waste), 4 bytes to a character:
    0 |HH#########################R........................HH#####R....|
  256 |........................HH#####R|

Map at line 8 (first failure), 4 bytes to a character:
    0 |HH#########################R........................HH#####R....|
  256 |........................HH#####R|

== best fit ==
moment      line  region  payload  headers  rounding  slivers  holes  waste
peak           4     384      340       32        12        0      0  11.5%
most waste     7     384      140       24        12        0    208  63.5%
sample         9     384      344       32         8        0      0  10.4%

Map at line 4 (peak), 4 bytes to a character:
    0 |HH##################################################HH#####RHH##|
  256 |#######################RHH#####R|

Map at line 7 (most waste), 4 bytes to a character:
    0 |....................................................HH#####RHH##|
  256 |#######################RHH#####R|

== worst fit ==
moment         line  region  payload  headers  rounding  slivers  holes  waste
peak              4     384      340       32        12        0      0  11.5%
most waste        7     384      140       24        12        0    208  63.5%
first failure     8     384      140       24        12        0    208  63.5%
sample            9     384      144       24         8        0    208  62.5%

Map at line 4 (peak), 4 bytes to a character:
    0 |HH##################################################HH#####RHH##|
  256 |#######################RHH#####R|

Map at line 7 (most waste), 4 bytes to a character:
    0 |HH#########################R........................HH#####R....|
  256 |........................HH#####R|

Map at line 8 (first failure), 4 bytes to a character:
    0 |HH#########################R........................HH#####R....|
  256 |........................HH#####R|

== Where the bytes were at each peak ==
policy     line  region  payload  headers  rounding  slivers  holes  waste
first fit     4     384      340       32        12        0      0  11.5%
next fit      4     384      340       32        12        0      0  11.5%
best fit      4     384      340       32        12        0      0  11.5%
worst fit     4     384      340       32        12        0      0  11.5%

== Ranking ==
policy        failed  peak region  extra space  holes examined  per request
1. best fit        0          384         0.0%               3          0.4
2. first fit       1          384            -               3          0.4
2. next fit        1          384            -               3          0.4
4. worst fit       1          384            -               4          0.6

Of the policies that served every request:
  least space:       best fit
  least search work: best fit
