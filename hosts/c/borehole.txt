  Depth   Peak       Age   Length  Reset in          Remembers
  300 m   80 C   62.7 Ma  13.9 um  -                 sand basin, 68 Ma
 1100 m   98 C   71.4 Ma  12.2 um  -                 sand basin, 89 Ma
 1900 m  113 C   71.5 Ma   9.8 um  -                 old land, 160 Ma
 2700 m  128 C   23.2 Ma  12.6 um  uplift, 28 Ma     uplift, 28 Ma
 3500 m  142 C   18.6 Ma  11.4 um  uplift, 25 Ma     uplift, 25 Ma
 4300 m  157 C   13.0 Ma   9.4 um  uplift, 22 Ma     uplift, 22 Ma
 5100 m  171 C    2.2 Ma   8.7 um  quiet, 4 Ma       quiet, 4 Ma
 5900 m  185 C    0.3 Ma   8.1 um  quiet, 0 Ma       quiet, 0 Ma

Track lengths at 1100 m, marked by the period that formed them:
 7 um |
 8 um |
 9 um |sssmmmm
10 um |sssssssssssssssssssssmmmmmmmmmmmmmmmmmmmmu
11 um |sssssssmmmmmmmmmmu
12 um |uu
13 um |uuuqq
14 um |uuqqqqqqqqqq
15 um |uqqqqqqqq
16 um |q
