  Depth   Peak   Bed age       Age   Length  Reset in          Remembers
  300 m   80 C   68.0 Ma  189.1 Ma  13.0 um  -                 craton, 268 Ma
 1100 m   98 C   89.3 Ma  178.0 Ma  11.3 um  -                 craton, 289 Ma
 1900 m  113 C   granite   71.5 Ma   9.8 um  -                 old land, 160 Ma
 2700 m  128 C   granite   23.2 Ma  12.6 um  uplift, 28 Ma     uplift, 28 Ma
 3500 m  142 C   granite   18.6 Ma  11.4 um  uplift, 25 Ma     uplift, 25 Ma
 4300 m  157 C   granite   13.0 Ma   9.4 um  uplift, 22 Ma     uplift, 22 Ma
 5100 m  171 C   granite    2.2 Ma   8.7 um  quiet, 4 Ma       quiet, 4 Ma
 5900 m  185 C   granite    0.3 Ma   8.1 um  quiet, 0 Ma       quiet, 0 Ma

Grains at 300 m, from the craton and from the hills:
  231.4 Ma, with 24000 inherited tracks
   76.3 Ma, with   753 inherited tracks

Track lengths at 1100 m, marked by the period that formed them:
 7 um |
 8 um |
 9 um |smccccccc
10 um |ssssssssmmmmmmmcccccccccccccccccccccccccccccccccccccccccr
11 um |ssmmmmcccccccccccccc
12 um |
13 um |uq
14 um |uqqq
15 um |qqq
16 um |
17 um |
