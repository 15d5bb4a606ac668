Events: 5. Requests among them: 5. All sizes are in bytes.
Header: 16. Alignment: 64. Smallest block: 64. Limit on a region: none.
A hole under 1,024 bytes fits no request in this trace, and counts as slivers.
Most waste is the most bytes wasted just after a request. A free may leave more.

In the maps:
  #        at least 3/4 payload
  h r s o  up to half waste, mainly headers, rounding, slivers or holes
  H R S :  over half waste, mainly headers, rounding, slivers or holes
  .        all hole

== first fit ==
moment      line  region  payload  headers  rounding  slivers  holes  waste
peak           3   7,104    6,960       48        96        0      0   2.0%
sample         5   7,104    5,030       48        42      960  1,024  29.2%
most waste     5   7,104    5,030       48        42      960  1,024  29.2%

Map at line 3 (peak), 28 bytes to a character:
      0 |H###############################################################|
  1,792 |###########################################rRRh#################|
  3,584 |####################################################H###########|
  5,376 |############################################################rR|

Map at line 5 (most waste), 28 bytes to a character:
      0 |H###############################################################|
  1,792 |#########:...................................:h#################|
  3,584 |##################SSSSSSSSSSSSSSSSSSSSSSSSSSSSSSSSSSS###########|
  5,376 |############################################################rR|

== next fit ==
moment      line  region  payload  headers  rounding  slivers  holes  waste
peak           3   7,104    6,960       48        96        0      0   2.0%
sample         5   7,104    5,030       48        42      960  1,024  29.2%
most waste     5   7,104    5,030       48        42      960  1,024  29.2%

Map at line 3 (peak), 28 bytes to a character:
      0 |H###############################################################|
  1,792 |###########################################rRRh#################|
  3,584 |####################################################H###########|
  5,376 |############################################################rR|

Map at line 5 (most waste), 28 bytes to a character:
      0 |H###############################################################|
  1,792 |#########:...................................:h#################|
  3,584 |##################SSSSSSSSSSSSSSSSSSSSSSSSSSSSSSSSSSS###########|
  5,376 |############################################################rR|

== best fit ==
moment      line  region  payload  headers  rounding  slivers  holes  waste
peak           3   7,104    6,960       48        96        0      0   2.0%
sample         5   7,104    5,030       48        42      960  1,024  29.2%
most waste     5   7,104    5,030       48        42      960  1,024  29.2%

Map at line 3 (peak), 28 bytes to a character:
      0 |H###############################################################|
  1,792 |###########################################rRRh#################|
  3,584 |####################################################H###########|
  5,376 |############################################################rR|

Map at line 5 (most waste), 28 bytes to a character:
      0 |H###############################################################|
  1,792 |#########:...................................:h#################|
  3,584 |##################SSSSSSSSSSSSSSSSSSSSSSSSSSSSSSSSSSS###########|
  5,376 |############################################################rR|

== worst fit ==
moment      line  region  payload  headers  rounding  slivers  holes  waste
peak           3   7,104    6,960       48        96        0      0   2.0%
sample         5   7,104    5,030       48        42      960  1,024  29.2%
most waste     5   7,104    5,030       48        42      960  1,024  29.2%

Map at line 3 (peak), 28 bytes to a character:
      0 |H###############################################################|
  1,792 |###########################################rRRh#################|
  3,584 |####################################################H###########|
  5,376 |############################################################rR|

Map at line 5 (most waste), 28 bytes to a character:
      0 |H###############################################################|
  1,792 |#########:...................................:h#################|
  3,584 |##################SSSSSSSSSSSSSSSSSSSSSSSSSSSSSSSSSSS###########|
  5,376 |############################################################rR|

== Where the bytes were at each peak ==
policy     line  region  payload  headers  rounding  slivers  holes  waste
first fit     3   7,104    6,960       48        96        0      0   2.0%
next fit      3   7,104    6,960       48        96        0      0   2.0%
best fit      3   7,104    6,960       48        96        0      0   2.0%
worst fit     3   7,104    6,960       48        96        0      0   2.0%

== Ranking ==
policy        failed  peak region  extra space  holes examined  per request
1. first fit       0        7,104         0.0%               0          0.0
1. next fit        0        7,104         0.0%               0          0.0
1. best fit        0        7,104         0.0%               0          0.0
1. worst fit       0        7,104         0.0%               0          0.0

Of the policies that served every request:
  least space:       first fit, next fit, best fit, worst fit
  least search work: first fit, next fit, best fit, worst fit

== first fit, explained ==
Requested: 1,000. Block needed: 1,024. Result: stayed in place.
moment     line  region  payload  headers  rounding  slivers  holes  waste
explained     5   7,104    5,030       48        42      960  1,024  29.2%

Map at line 5 (explained), 28 bytes to a character:
      0 |H###############################################################|
  1,792 |#########:...................................:h#################|
  3,584 |##################SSSSSSSSSSSSSSSSSSSSSSSSSSSSSSSSSSS###########|
  5,376 |############################################################rR|

blocks            count  bytes  largest
live                  3  5,120    2,048
holes from 512        1    960      960
holes from 1,024      1  1,024    1,024

pin  oldest line  address  blocks  bytes  hole before  hole after  if freed
1.             2    3,072       1  1,024        1,024         960     3,008
2.             3    5,056       1  2,048          960         end     3,008

== next fit, explained ==
Requested: 1,000. Block needed: 1,024. Result: stayed in place.
moment     line  region  payload  headers  rounding  slivers  holes  waste
explained     5   7,104    5,030       48        42      960  1,024  29.2%

Map at line 5 (explained), 28 bytes to a character:
      0 |H###############################################################|
  1,792 |#########:...................................:h#################|
  3,584 |##################SSSSSSSSSSSSSSSSSSSSSSSSSSSSSSSSSSS###########|
  5,376 |############################################################rR|

blocks            count  bytes  largest
live                  3  5,120    2,048
holes from 512        1    960      960
holes from 1,024      1  1,024    1,024

pin  oldest line  address  blocks  bytes  hole before  hole after  if freed
1.             2    3,072       1  1,024        1,024         960     3,008
2.             3    5,056       1  2,048          960         end     3,008

== best fit, explained ==
Requested: 1,000. Block needed: 1,024. Result: stayed in place.
moment     line  region  payload  headers  rounding  slivers  holes  waste
explained     5   7,104    5,030       48        42      960  1,024  29.2%

Map at line 5 (explained), 28 bytes to a character:
      0 |H###############################################################|
  1,792 |#########:...................................:h#################|
  3,584 |##################SSSSSSSSSSSSSSSSSSSSSSSSSSSSSSSSSSS###########|
  5,376 |############################################################rR|

blocks            count  bytes  largest
live                  3  5,120    2,048
holes from 512        1    960      960
holes from 1,024      1  1,024    1,024

pin  oldest line  address  blocks  bytes  hole before  hole after  if freed
1.             2    3,072       1  1,024        1,024         960     3,008
2.             3    5,056       1  2,048          960         end     3,008

== worst fit, explained ==
Requested: 1,000. Block needed: 1,024. Result: stayed in place.
moment     line  region  payload  headers  rounding  slivers  holes  waste
explained     5   7,104    5,030       48        42      960  1,024  29.2%

Map at line 5 (explained), 28 bytes to a character:
      0 |H###############################################################|
  1,792 |#########:...................................:h#################|
  3,584 |##################SSSSSSSSSSSSSSSSSSSSSSSSSSSSSSSSSSS###########|
  5,376 |############################################################rR|

blocks            count  bytes  largest
live                  3  5,120    2,048
holes from 512        1    960      960
holes from 1,024      1  1,024    1,024

pin  oldest line  address  blocks  bytes  hole before  hole after  if freed
1.             2    3,072       1  1,024        1,024         960     3,008
2.             3    5,056       1  2,048          960         end     3,008
