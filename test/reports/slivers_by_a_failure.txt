Events: 4. Requests among them: 4. All sizes are in bytes.
Header: 8. Alignment: 16. Smallest block: 32. Limit on a region: 900.
A hole under 208 bytes fits no request in this trace, and counts as slivers.
Most waste is the most bytes wasted just after a request. A free may leave more.

In the maps:
  #        at least 3/4 payload
  h r s o  up to half waste, mainly headers, rounding, slivers or holes
  H R S :  over half waste, mainly headers, rounding, slivers or holes
  .        all hole

== first fit ==
moment         line  region  payload  headers  rounding  slivers  holes  waste
peak              2     832      800       16        16        0      0   3.8%
most waste        3     832      700       16        20       96      0  15.9%
sample            4     832      700       16        20       96      0  15.9%
first failure     4     832      700       16        20       96      0  15.9%

Map at line 2 (peak), 4 bytes to a character:
    0 |HH##############################################################|
  256 |######################################RRHH######################|
  512 |################################################################|
  768 |##############RR|

Map at line 3 (most waste), 4 bytes to a character:
    0 |HH##############################################################|
  256 |#############RRRSSSSSSSSSSSSSSSSSSSSSSSSHH######################|
  512 |################################################################|
  768 |##############RR|

Map at line 4 (first failure), 4 bytes to a character:
    0 |HH##############################################################|
  256 |#############RRRSSSSSSSSSSSSSSSSSSSSSSSSHH######################|
  512 |################################################################|
  768 |##############RR|

== next fit ==
moment         line  region  payload  headers  rounding  slivers  holes  waste
peak              2     832      800       16        16        0      0   3.8%
most waste        3     832      700       16        20       96      0  15.9%
sample            4     832      700       16        20       96      0  15.9%
first failure     4     832      700       16        20       96      0  15.9%

Map at line 2 (peak), 4 bytes to a character:
    0 |HH##############################################################|
  256 |######################################RRHH######################|
  512 |################################################################|
  768 |##############RR|

Map at line 3 (most waste), 4 bytes to a character:
    0 |HH##############################################################|
  256 |#############RRRSSSSSSSSSSSSSSSSSSSSSSSSHH######################|
  512 |################################################################|
  768 |##############RR|

Map at line 4 (first failure), 4 bytes to a character:
    0 |HH##############################################################|
  256 |#############RRRSSSSSSSSSSSSSSSSSSSSSSSSHH######################|
  512 |################################################################|
  768 |##############RR|

== best fit ==
moment         line  region  payload  headers  rounding  slivers  holes  waste
peak              2     832      800       16        16        0      0   3.8%
most waste        3     832      700       16        20       96      0  15.9%
sample            4     832      700       16        20       96      0  15.9%
first failure     4     832      700       16        20       96      0  15.9%

Map at line 2 (peak), 4 bytes to a character:
    0 |HH##############################################################|
  256 |######################################RRHH######################|
  512 |################################################################|
  768 |##############RR|

Map at line 3 (most waste), 4 bytes to a character:
    0 |HH##############################################################|
  256 |#############RRRSSSSSSSSSSSSSSSSSSSSSSSSHH######################|
  512 |################################################################|
  768 |##############RR|

Map at line 4 (first failure), 4 bytes to a character:
    0 |HH##############################################################|
  256 |#############RRRSSSSSSSSSSSSSSSSSSSSSSSSHH######################|
  512 |################################################################|
  768 |##############RR|

== worst fit ==
moment         line  region  payload  headers  rounding  slivers  holes  waste
peak              2     832      800       16        16        0      0   3.8%
most waste        3     832      700       16        20       96      0  15.9%
sample            4     832      700       16        20       96      0  15.9%
first failure     4     832      700       16        20       96      0  15.9%

Map at line 2 (peak), 4 bytes to a character:
    0 |HH##############################################################|
  256 |######################################RRHH######################|
  512 |################################################################|
  768 |##############RR|

Map at line 3 (most waste), 4 bytes to a character:
    0 |HH##############################################################|
  256 |#############RRRSSSSSSSSSSSSSSSSSSSSSSSSHH######################|
  512 |################################################################|
  768 |##############RR|

Map at line 4 (first failure), 4 bytes to a character:
    0 |HH##############################################################|
  256 |#############RRRSSSSSSSSSSSSSSSSSSSSSSSSHH######################|
  512 |################################################################|
  768 |##############RR|

== Where the bytes were at each peak ==
policy     line  region  payload  headers  rounding  slivers  holes  waste
first fit     2     832      800       16        16        0      0   3.8%
next fit      2     832      800       16        16        0      0   3.8%
best fit      2     832      800       16        16        0      0   3.8%
worst fit     2     832      800       16        16        0      0   3.8%

== Ranking ==
policy        failed  peak region  extra space  holes examined  per request
1. first fit       1          832            -               1          0.3
1. next fit        1          832            -               1          0.3
1. best fit        1          832            -               1          0.3
1. worst fit       1          832            -               1          0.3

No policy served every request.
