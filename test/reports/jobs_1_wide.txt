Events: 4. Requests among them: 3. All sizes are in bytes.
Header: 8. Alignment: 16. Smallest block: 32. Limit on a region: none.
A hole under 32 bytes fits no request in this trace, and counts as slivers.
Most waste is the most bytes wasted just after a request. A free may leave more.

In the maps:
  #        at least 3/4 payload
  h r s o  up to half waste, mainly headers, rounding, slivers or holes
  H R S :  over half waste, mainly headers, rounding, slivers or holes
  .        all hole

== first fit ==
moment      line          region         payload  headers  rounding  slivers          holes  waste
peak           2  50,000,000,048  50,000,000,008       16        24        0              0   0.0%
most waste     4  50,000,000,048  45,000,000,008       16        24        0  5,000,000,000  10.0%

Map at line 2 (peak), 195,312,504 bytes to a character:
               0 |################################################################|
  12,500,000,256 |################################################################|
  25,000,000,512 |################################################################|
  37,500,000,768 |################################################################|

Map at line 4 (most waste), 195,312,504 bytes to a character:
               0 |################################################################|
  12,500,000,256 |################################################################|
  25,000,000,512 |################################################################|
  37,500,000,768 |######################################:........................:|

== next fit ==
moment      line          region         payload  headers  rounding  slivers          holes  waste
peak           2  50,000,000,048  50,000,000,008       16        24        0              0   0.0%
most waste     4  50,000,000,048  45,000,000,008       16        24        0  5,000,000,000  10.0%

Map at line 2 (peak), 195,312,504 bytes to a character:
               0 |################################################################|
  12,500,000,256 |################################################################|
  25,000,000,512 |################################################################|
  37,500,000,768 |################################################################|

Map at line 4 (most waste), 195,312,504 bytes to a character:
               0 |################################################################|
  12,500,000,256 |################################################################|
  25,000,000,512 |################################################################|
  37,500,000,768 |######################################:........................:|

== best fit ==
moment      line          region         payload  headers  rounding  slivers          holes  waste
peak           2  50,000,000,048  50,000,000,008       16        24        0              0   0.0%
most waste     4  50,000,000,048  45,000,000,008       16        24        0  5,000,000,000  10.0%

Map at line 2 (peak), 195,312,504 bytes to a character:
               0 |################################################################|
  12,500,000,256 |################################################################|
  25,000,000,512 |################################################################|
  37,500,000,768 |################################################################|

Map at line 4 (most waste), 195,312,504 bytes to a character:
               0 |################################################################|
  12,500,000,256 |################################################################|
  25,000,000,512 |################################################################|
  37,500,000,768 |######################################:........................:|

== worst fit ==
moment      line          region         payload  headers  rounding  slivers          holes  waste
peak           2  50,000,000,048  50,000,000,008       16        24        0              0   0.0%
most waste     4  50,000,000,048  45,000,000,008       16        24        0  5,000,000,000  10.0%

Map at line 2 (peak), 195,312,504 bytes to a character:
               0 |################################################################|
  12,500,000,256 |################################################################|
  25,000,000,512 |################################################################|
  37,500,000,768 |################################################################|

Map at line 4 (most waste), 195,312,504 bytes to a character:
               0 |################################################################|
  12,500,000,256 |################################################################|
  25,000,000,512 |################################################################|
  37,500,000,768 |######################################:........................:|

== Where the bytes were at each peak ==
policy     line          region         payload  headers  rounding  slivers  holes  waste
first fit     2  50,000,000,048  50,000,000,008       16        24        0      0   0.0%
next fit      2  50,000,000,048  50,000,000,008       16        24        0      0   0.0%
best fit      2  50,000,000,048  50,000,000,008       16        24        0      0   0.0%
worst fit     2  50,000,000,048  50,000,000,008       16        24        0      0   0.0%

== Ranking ==
policy        failed     peak region  extra space  holes examined  per request
1. first fit       0  50,000,000,048         0.0%               1          0.3
1. next fit        0  50,000,000,048         0.0%               1          0.3
1. best fit        0  50,000,000,048         0.0%               1          0.3
1. worst fit       0  50,000,000,048         0.0%               1          0.3

Of the policies that served every request:
  least space:       first fit, next fit, best fit, worst fit
  least search work: first fit, next fit, best fit, worst fit
