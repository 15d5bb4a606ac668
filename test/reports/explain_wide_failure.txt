Events: 4. Requests among them: 3. All sizes are in bytes.
Header: 8. Alignment: 16. Smallest block: 32. Limit on a region: 42,949,672,960.
A hole under 32 bytes fits no request in this trace, and counts as slivers.
Most waste is the most bytes wasted just after a request. A free may leave more.

In the maps:
  #        at least 3/4 payload
  h r s o  up to half waste, mainly headers, rounding, slivers or holes
  H R S :  over half waste, mainly headers, rounding, slivers or holes
  .        all hole

== first fit ==
moment         line          region         payload  headers  rounding  slivers           holes   waste
peak              2  36,000,000,048  36,000,000,008       16        24        0               0    0.0%
most waste        4  36,000,000,048               8        8        16        0  36,000,000,016  100.0%
first failure     4  36,000,000,048               8        8        16        0  36,000,000,016  100.0%

Map at line 2 (peak), 140,625,004 bytes to a character:
               0 |################################################################|
   9,000,000,256 |################################################################|
  18,000,000,512 |################################################################|
  27,000,000,768 |################################################################|

Map at line 4 (most waste, first failure), 140,625,004 bytes to a character:
               0 |................................................................|
   9,000,000,256 |................................................................|
  18,000,000,512 |................................................................|
  27,000,000,768 |...............................................................:|

== next fit ==
moment         line          region         payload  headers  rounding  slivers           holes   waste
peak              2  36,000,000,048  36,000,000,008       16        24        0               0    0.0%
most waste        4  36,000,000,048               8        8        16        0  36,000,000,016  100.0%
first failure     4  36,000,000,048               8        8        16        0  36,000,000,016  100.0%

Map at line 2 (peak), 140,625,004 bytes to a character:
               0 |################################################################|
   9,000,000,256 |################################################################|
  18,000,000,512 |################################################################|
  27,000,000,768 |################################################################|

Map at line 4 (most waste, first failure), 140,625,004 bytes to a character:
               0 |................................................................|
   9,000,000,256 |................................................................|
  18,000,000,512 |................................................................|
  27,000,000,768 |...............................................................:|

== best fit ==
moment         line          region         payload  headers  rounding  slivers           holes   waste
peak              2  36,000,000,048  36,000,000,008       16        24        0               0    0.0%
most waste        4  36,000,000,048               8        8        16        0  36,000,000,016  100.0%
first failure     4  36,000,000,048               8        8        16        0  36,000,000,016  100.0%

Map at line 2 (peak), 140,625,004 bytes to a character:
               0 |################################################################|
   9,000,000,256 |################################################################|
  18,000,000,512 |################################################################|
  27,000,000,768 |################################################################|

Map at line 4 (most waste, first failure), 140,625,004 bytes to a character:
               0 |................................................................|
   9,000,000,256 |................................................................|
  18,000,000,512 |................................................................|
  27,000,000,768 |...............................................................:|

== worst fit ==
moment         line          region         payload  headers  rounding  slivers           holes   waste
peak              2  36,000,000,048  36,000,000,008       16        24        0               0    0.0%
most waste        4  36,000,000,048               8        8        16        0  36,000,000,016  100.0%
first failure     4  36,000,000,048               8        8        16        0  36,000,000,016  100.0%

Map at line 2 (peak), 140,625,004 bytes to a character:
               0 |################################################################|
   9,000,000,256 |################################################################|
  18,000,000,512 |################################################################|
  27,000,000,768 |################################################################|

Map at line 4 (most waste, first failure), 140,625,004 bytes to a character:
               0 |................................................................|
   9,000,000,256 |................................................................|
  18,000,000,512 |................................................................|
  27,000,000,768 |...............................................................:|

== Where the bytes were at each peak ==
policy     line          region         payload  headers  rounding  slivers  holes  waste
first fit     2  36,000,000,048  36,000,000,008       16        24        0      0   0.0%
next fit      2  36,000,000,048  36,000,000,008       16        24        0      0   0.0%
best fit      2  36,000,000,048  36,000,000,008       16        24        0      0   0.0%
worst fit     2  36,000,000,048  36,000,000,008       16        24        0      0   0.0%

== Ranking ==
policy        failed     peak region  extra space  holes examined  per request
1. first fit       1  36,000,000,048            -               1          0.3
1. next fit        1  36,000,000,048            -               1          0.3
1. best fit        1  36,000,000,048            -               1          0.3
1. worst fit       1  36,000,000,048            -               1          0.3

No policy served every request.

== first fit, explained ==
Requested: 37,000,000,000. Block needed: 37,000,000,016. Result: failed.
moment     line          region  payload  headers  rounding  slivers           holes   waste
explained     4  36,000,000,048        8        8        16        0  36,000,000,016  100.0%

Map at line 4 (explained), 140,625,004 bytes to a character:
               0 |................................................................|
   9,000,000,256 |................................................................|
  18,000,000,512 |................................................................|
  27,000,000,768 |...............................................................:|

blocks                     count           bytes         largest
live                           1              32              32
holes from 34,359,738,368      1  36,000,000,016  36,000,000,016

pin  oldest line         address  blocks  bytes     hole before  hole after        if freed
1.             2  36,000,000,016       1     32  36,000,000,016         end  36,000,000,048

== next fit, explained ==
Requested: 37,000,000,000. Block needed: 37,000,000,016. Result: failed.
moment     line          region  payload  headers  rounding  slivers           holes   waste
explained     4  36,000,000,048        8        8        16        0  36,000,000,016  100.0%

Map at line 4 (explained), 140,625,004 bytes to a character:
               0 |................................................................|
   9,000,000,256 |................................................................|
  18,000,000,512 |................................................................|
  27,000,000,768 |...............................................................:|

blocks                     count           bytes         largest
live                           1              32              32
holes from 34,359,738,368      1  36,000,000,016  36,000,000,016

pin  oldest line         address  blocks  bytes     hole before  hole after        if freed
1.             2  36,000,000,016       1     32  36,000,000,016         end  36,000,000,048

== best fit, explained ==
Requested: 37,000,000,000. Block needed: 37,000,000,016. Result: failed.
moment     line          region  payload  headers  rounding  slivers           holes   waste
explained     4  36,000,000,048        8        8        16        0  36,000,000,016  100.0%

Map at line 4 (explained), 140,625,004 bytes to a character:
               0 |................................................................|
   9,000,000,256 |................................................................|
  18,000,000,512 |................................................................|
  27,000,000,768 |...............................................................:|

blocks                     count           bytes         largest
live                           1              32              32
holes from 34,359,738,368      1  36,000,000,016  36,000,000,016

pin  oldest line         address  blocks  bytes     hole before  hole after        if freed
1.             2  36,000,000,016       1     32  36,000,000,016         end  36,000,000,048

== worst fit, explained ==
Requested: 37,000,000,000. Block needed: 37,000,000,016. Result: failed.
moment     line          region  payload  headers  rounding  slivers           holes   waste
explained     4  36,000,000,048        8        8        16        0  36,000,000,016  100.0%

Map at line 4 (explained), 140,625,004 bytes to a character:
               0 |................................................................|
   9,000,000,256 |................................................................|
  18,000,000,512 |................................................................|
  27,000,000,768 |...............................................................:|

blocks                     count           bytes         largest
live                           1              32              32
holes from 34,359,738,368      1  36,000,000,016  36,000,000,016

pin  oldest line         address  blocks  bytes     hole before  hole after        if freed
1.             2  36,000,000,016       1     32  36,000,000,016         end  36,000,000,048
