Events: 3. Requests among them: 2. All sizes are in bytes.
Header: 8. Alignment: 16. Smallest block: 32. Limit on a region: 0.
A hole under 32 bytes fits no request in this trace, and counts as slivers.
Most waste is the most bytes wasted just after a request. A free may leave more.

In the maps:
  #        at least 3/4 payload
  h r s o  up to half waste, mainly headers, rounding, slivers or holes
  H R S :  over half waste, mainly headers, rounding, slivers or holes
  .        all hole

== first fit ==
moment         line  region  payload  headers  rounding  slivers  holes  waste
peak              -       0        0        0         0        0      0      -
most waste        -       0        0        0         0        0      0      -
first failure     1       0        0        0         0        0      0      -
sample            3       0        0        0         0        0      0      -

== next fit ==
moment         line  region  payload  headers  rounding  slivers  holes  waste
peak              -       0        0        0         0        0      0      -
most waste        -       0        0        0         0        0      0      -
first failure     1       0        0        0         0        0      0      -
sample            3       0        0        0         0        0      0      -

== best fit ==
moment         line  region  payload  headers  rounding  slivers  holes  waste
peak              -       0        0        0         0        0      0      -
most waste        -       0        0        0         0        0      0      -
first failure     1       0        0        0         0        0      0      -
sample            3       0        0        0         0        0      0      -

== worst fit ==
moment         line  region  payload  headers  rounding  slivers  holes  waste
peak              -       0        0        0         0        0      0      -
most waste        -       0        0        0         0        0      0      -
first failure     1       0        0        0         0        0      0      -
sample            3       0        0        0         0        0      0      -

== Where the bytes were at each peak ==
policy     line  region  payload  headers  rounding  slivers  holes  waste
first fit     -       0        0        0         0        0      0      -
next fit      -       0        0        0         0        0      0      -
best fit      -       0        0        0         0        0      0      -
worst fit     -       0        0        0         0        0      0      -

== Ranking ==
policy        failed  peak region  extra space  holes examined  per request
1. first fit       2            0            -               0          0.0
1. next fit        2            0            -               0          0.0
1. best fit        2            0            -               0          0.0
1. worst fit       2            0            -               0          0.0

No policy served every request.

== first fit, explained ==
No such moment.

== next fit, explained ==
No such moment.

== best fit, explained ==
No such moment.

== worst fit, explained ==
No such moment.
