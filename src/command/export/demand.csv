units,product,date
5,tea,2026-01-23
13,crème,2026-01-25
8,tea,2026-01-27
1,tea,2026-01-29
20,"nails, 2""",2026-01-21
11,crème,2026-01-29
2,tea,2026-01-21
7,"nails, 2""",2026-01-30
4,"nails, 2""",2026-01-18
15,crème,2026-01-31
1,tea,2026-01-10
6,"nails, 2""",2026-01-13
20,"nails, 2""",2026-01-16
6,"nails, 2""",2026-01-19
15,crème,2026-01-28
8,crème,2026-01-18
13,"nails, 2""",2026-02-03
12,crème,2026-01-20
4,tea,2026-02-03
8,tea,2026-01-20
5,tea,2026-01-13
8,tea,2026-01-09
7,tea,2026-02-01
14,crème,2026-01-07
2,tea,2026-01-19
4,"nails, 2""",2026-01-15
8,"nails, 2""",2026-01-12
12,"nails, 2""",2026-01-08
16,"nails, 2""",2026-01-10
12,"nails, 2""",2026-01-28
4,tea,2026-01-18
5,tea,2026-01-26
4,tea,2026-01-06
11,"nails, 2""",2026-01-27
16,"nails, 2""",2026-01-11
19,"nails, 2""",2026-02-02
11,crème,2026-01-22
0,tea,2026-01-15
7,crème,2026-01-10
12,crème,2026-02-01
8,tea,2026-01-24
1,tea,2026-01-14
6,"nails, 2""",2026-01-24
13,crème,2026-01-14
11,crème,2026-01-26
12,crème,2026-01-05
9,crème,2026-01-06
7,"nails, 2""",2026-02-01
18,"nails, 2""",2026-01-14
10,crème,2026-01-21
2,tea,2026-01-05
2,tea,2026-01-11
12,"nails, 2""",2026-01-31
11,"nails, 2""",2026-01-17
4,"nails, 2""",2026-01-06
5,tea,2026-01-28
4,"nails, 2""",2026-01-26
9,crème,2026-01-30
15,crème,2026-01-17
9,crème,2026-02-03
15,crème,2026-01-27
7,tea,2026-02-02
0,tea,2026-01-30
15,crème,2026-01-09
10,crème,2026-02-02
9,crème,2026-01-24
4,tea,2026-01-08
7,tea,2026-01-22
9,crème,2026-01-08
15,"nails, 2""",2026-01-23
13,"nails, 2""",2026-01-05
1,tea,2026-01-31
14,crème,2026-01-23
7,crème,2026-01-13
7,tea,2026-01-25
4,tea,2026-01-07
9,crème,2026-01-15
8,crème,2026-01-19
5,"nails, 2""",2026-01-09
11,crème,2026-01-16
8,tea,2026-01-17
9,"nails, 2""",2026-01-20
17,"nails, 2""",2026-01-29
10,"nails, 2""",2026-01-07
6,tea,2026-01-16
7,crème,2026-01-12
3,tea,2026-01-12
16,"nails, 2""",2026-01-25
16,"nails, 2""",2026-01-22
15,crème,2026-01-11
