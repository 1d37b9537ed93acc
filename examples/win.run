runedit 1
branch main
30 RB
21 RAB
9 RB
21 RAB
24 RB
21 RAB
51 RB
18 RAB
9 RB
21 RAB
33 RB
21 RAB
21 RB
6 RAB
21 RB
21 RAB
18 RB
6 RAB
3 RB
3 RAB
24 RB
21 RAB
6 RB
6 -
3 RB
69 RUB
15 RAB
63 RB
3 RAB
45 RB
3 RAB
24 RB
21 RAB
21 RB
27 RAB
60 RB
6 RAB
33 RB
6 RAB
9 RB
3 RAB
15 RB
3 RAB
27 RB
18 RAB
30 RB
36 RAB
60 RB
39 RAB
33 RB
24 RUB
6 RAB
15 RB
3 RAB
18 RB
6 RAB
21 RB
54 RAB
60 RB
12 RAB
6 RB
6 RAB
12 RB
3 RAB
6 A
12 RAB
15 RB
21 RAB
18 RB
21 RAB
18 RB
15 RAB
3 RB
30 RAB
12 RB
21 RAB
6 RB
3 RUB
30 -
current main
