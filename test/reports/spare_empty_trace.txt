Events: 0. Requests among them: 0. All sizes are in bytes.
Header: 8. Alignment: 16. Smallest block: 32. Limit on a region: none.
A hole under 32 bytes fits no request in this trace, and counts as slivers.
Most waste is the most bytes wasted just after a request. A free may leave more.

In the maps:
  #        at least 3/4 payload
  h r s o  up to half waste, mainly headers, rounding, slivers or holes
  H R S :  over half waste, mainly headers, rounding, slivers or holes
  .        all hole

== first fit ==
moment      line  region  payload  headers  rounding  slivers  holes  waste
peak           -       0        0        0         0        0      0      -
most waste     -       0        0        0         0        0      0      -

== next fit ==
moment      line  region  payload  headers  rounding  slivers  holes  waste
peak           -       0        0        0         0        0      0      -
most waste     -       0        0        0         0        0      0      -

== best fit ==
moment      line  region  payload  headers  rounding  slivers  holes  waste
peak           -       0        0        0         0        0      0      -
most waste     -       0        0        0         0        0      0      -

== worst fit ==
moment      line  region  payload  headers  rounding  slivers  holes  waste
peak           -       0        0        0         0        0      0      -
most waste     -       0        0        0         0        0      0      -

== Where the bytes were at each peak ==
policy     line  region  payload  headers  rounding  slivers  holes  waste
first fit     -       0        0        0         0        0      0      -
next fit      -       0        0        0         0        0      0      -
best fit      -       0        0        0         0        0      0      -
worst fit     -       0        0        0         0        0      0      -

== Ranking ==
Peaks within 0.0% of the smallest are ranked by search work.
policy        failed  peak region  extra space  holes examined  per request
1. first fit       0            0            -               0            -
1. next fit        0            0            -               0            -
1. best fit        0            0            -               0            -
1. worst fit       0            0            -               0            -

Of the policies that served every request:
  least space:       first fit, next fit, best fit, worst fit
  least search work: first fit, next fit, best fit, worst fit
