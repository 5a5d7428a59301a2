date,product,units
2026-08-01,coffee,53
2026-08-01,filters,17
2026-08-01,kettle,0
2026-08-01,cocoa,1
2026-08-01,oat milk,23
2026-08-01,flour,17
2026-08-02,coffee,55
2026-08-02,filters,16
2026-08-02,kettle,0
2026-08-02,cocoa,4
2026-08-02,oat milk,17
2026-08-02,flour,19
2026-08-03,coffee,22
2026-08-03,filters,13
2026-08-03,kettle,0
2026-08-03,cocoa,9
2026-08-03,oat milk,13
2026-08-03,flour,13
2026-08-04,coffee,27
2026-08-04,filters,18
2026-08-04,kettle,0
2026-08-04,cocoa,4
2026-08-04,oat milk,16
2026-08-04,flour,22
2026-08-05,coffee,25
2026-08-05,filters,28
2026-08-05,kettle,1
2026-08-05,cocoa,5
2026-08-05,oat milk,14
2026-08-05,flour,25
2026-08-06,coffee,33
2026-08-06,filters,13
2026-08-06,kettle,1
2026-08-06,cocoa,3
2026-08-06,oat milk,13
2026-08-06,flour,14
2026-08-07,coffee,32
2026-08-07,filters,14
2026-08-07,kettle,0
2026-08-07,cocoa,6
2026-08-07,oat milk,8
2026-08-07,flour,12
2026-08-08,coffee,39
2026-08-08,filters,19
2026-08-08,kettle,0
2026-08-08,cocoa,6
2026-08-08,oat milk,22
2026-08-08,flour,12
2026-08-09,coffee,36
2026-08-09,filters,21
2026-08-09,kettle,0
2026-08-09,cocoa,7
2026-08-09,oat milk,22
2026-08-09,flour,10
2026-08-10,coffee,16
2026-08-10,filters,21
2026-08-10,kettle,1
2026-08-10,cocoa,4
2026-08-10,oat milk,12
2026-08-10,flour,22
2026-08-11,coffee,21
2026-08-11,filters,19
2026-08-11,kettle,0
2026-08-11,cocoa,6
2026-08-11,oat milk,15
2026-08-11,flour,19
2026-08-12,coffee,19
2026-08-12,filters,29
2026-08-12,kettle,0
2026-08-12,cocoa,5
2026-08-12,oat milk,8
2026-08-12,flour,11
2026-08-13,coffee,25
2026-08-13,filters,20
2026-08-13,kettle,0
2026-08-13,cocoa,6
2026-08-13,oat milk,16
2026-08-13,flour,17
2026-08-14,coffee,23
2026-08-14,filters,15
2026-08-14,kettle,1
2026-08-14,cocoa,6
2026-08-14,oat milk,10
2026-08-14,flour,26
2026-08-15,coffee,46
2026-08-15,filters,20
2026-08-15,kettle,1
2026-08-15,cocoa,5
2026-08-15,oat milk,22
2026-08-15,flour,21
2026-08-16,coffee,36
2026-08-16,filters,20
2026-08-16,kettle,0
2026-08-16,cocoa,6
2026-08-16,oat milk,24
2026-08-16,flour,18
2026-08-17,coffee,28
2026-08-17,filters,19
2026-08-17,kettle,0
2026-08-17,cocoa,5
2026-08-17,oat milk,18
2026-08-17,flour,15
2026-08-18,coffee,24
2026-08-18,filters,14
2026-08-18,kettle,0
2026-08-18,cocoa,6
2026-08-18,oat milk,12
2026-08-18,flour,13
2026-08-19,coffee,25
2026-08-19,filters,21
2026-08-19,kettle,1
2026-08-19,cocoa,4
2026-08-19,oat milk,18
2026-08-19,flour,18
2026-08-20,coffee,23
2026-08-20,filters,18
2026-08-20,kettle,1
2026-08-20,cocoa,4
2026-08-20,oat milk,12
2026-08-20,flour,16
2026-08-21,coffee,23
2026-08-21,filters,19
2026-08-21,kettle,0
2026-08-21,cocoa,2
2026-08-21,oat milk,14
2026-08-21,flour,10
2026-08-22,coffee,47
2026-08-22,filters,17
2026-08-22,kettle,0
2026-08-22,cocoa,7
2026-08-22,oat milk,15
2026-08-22,flour,18
2026-08-23,coffee,37
2026-08-23,filters,20
2026-08-23,kettle,0
2026-08-23,cocoa,3
2026-08-23,oat milk,18
2026-08-23,flour,18
2026-08-24,coffee,22
2026-08-24,filters,13
2026-08-24,kettle,0
2026-08-24,cocoa,1
2026-08-24,oat milk,18
2026-08-24,flour,16
2026-08-25,coffee,25
2026-08-25,filters,20
2026-08-25,kettle,0
2026-08-25,cocoa,3
2026-08-25,oat milk,13
2026-08-25,flour,15
2026-08-26,coffee,31
2026-08-26,filters,21
2026-08-26,kettle,0
2026-08-26,cocoa,4
2026-08-26,oat milk,19
2026-08-26,flour,19
2026-08-27,coffee,24
2026-08-27,filters,15
2026-08-27,kettle,2
2026-08-27,cocoa,2
2026-08-27,oat milk,9
2026-08-27,flour,19
2026-08-28,coffee,33
2026-08-28,filters,23
2026-08-28,kettle,2
2026-08-28,cocoa,6
2026-08-28,oat milk,8
2026-08-28,flour,21
2026-08-29,coffee,43
2026-08-29,filters,12
2026-08-29,kettle,1
2026-08-29,cocoa,4
2026-08-29,oat milk,13
2026-08-29,flour,12
2026-08-30,coffee,40
2026-08-30,filters,21
2026-08-30,kettle,0
2026-08-30,cocoa,4
2026-08-30,oat milk,16
2026-08-30,flour,20
2026-08-31,coffee,34
2026-08-31,filters,21
2026-08-31,kettle,0
2026-08-31,cocoa,8
2026-08-31,oat milk,13
2026-08-31,flour,22
2026-09-01,coffee,36
2026-09-01,filters,19
2026-09-01,kettle,0
2026-09-01,cocoa,2
2026-09-01,oat milk,12
2026-09-01,flour,26
2026-09-02,coffee,30
2026-09-02,filters,23
2026-09-02,kettle,0
2026-09-02,cocoa,7
2026-09-02,oat milk,12
2026-09-02,flour,17
2026-09-03,coffee,23
2026-09-03,filters,22
2026-09-03,kettle,0
2026-09-03,cocoa,4
2026-09-03,oat milk,9
2026-09-03,flour,15
2026-09-04,coffee,28
2026-09-04,filters,23
2026-09-04,kettle,0
2026-09-04,cocoa,4
2026-09-04,oat milk,15
2026-09-04,flour,17
2026-09-05,coffee,41
2026-09-05,filters,21
2026-09-05,kettle,2
2026-09-05,cocoa,9
2026-09-05,oat milk,17
2026-09-05,flour,25
2026-09-06,coffee,43
2026-09-06,filters,21
2026-09-06,kettle,0
2026-09-06,cocoa,6
2026-09-06,oat milk,22
2026-09-06,flour,18
2026-09-07,coffee,28
2026-09-07,filters,21
2026-09-07,kettle,2
2026-09-07,cocoa,2
2026-09-07,oat milk,13
2026-09-07,flour,12
2026-09-08,coffee,21
2026-09-08,filters,17
2026-09-08,kettle,3
2026-09-08,cocoa,6
2026-09-08,oat milk,8
2026-09-08,flour,19
2026-09-09,coffee,27
2026-09-09,filters,21
2026-09-09,kettle,1
2026-09-09,cocoa,2
2026-09-09,oat milk,13
2026-09-09,flour,10
2026-09-10,coffee,22
2026-09-10,filters,20
2026-09-10,kettle,0
2026-09-10,cocoa,4
2026-09-10,oat milk,12
2026-09-10,flour,19
2026-09-11,coffee,36
2026-09-11,filters,16
2026-09-11,kettle,1
2026-09-11,cocoa,5
2026-09-11,oat milk,13
2026-09-11,flour,19
2026-09-12,coffee,44
2026-09-12,filters,18
2026-09-12,kettle,1
2026-09-12,cocoa,6
2026-09-12,oat milk,18
2026-09-12,flour,26
2026-09-13,coffee,40
2026-09-13,filters,16
2026-09-13,kettle,0
2026-09-13,cocoa,9
2026-09-13,oat milk,25
2026-09-13,flour,16
2026-09-14,coffee,34
2026-09-14,filters,14
2026-09-14,kettle,0
2026-09-14,cocoa,11
2026-09-14,oat milk,5
2026-09-14,flour,23
2026-09-15,coffee,19
2026-09-15,filters,11
2026-09-15,kettle,1
2026-09-15,cocoa,6
2026-09-15,oat milk,9
2026-09-15,flour,23
2026-09-16,coffee,31
2026-09-16,filters,13
2026-09-16,kettle,2
2026-09-16,cocoa,6
2026-09-16,oat milk,8
2026-09-16,flour,19
2026-09-17,coffee,22
2026-09-17,filters,16
2026-09-17,kettle,1
2026-09-17,cocoa,5
2026-09-17,oat milk,13
2026-09-17,flour,23
2026-09-18,coffee,27
2026-09-18,filters,21
2026-09-18,kettle,0
2026-09-18,cocoa,3
2026-09-18,oat milk,12
2026-09-18,flour,24
2026-09-19,coffee,40
2026-09-19,filters,26
2026-09-19,kettle,0
2026-09-19,cocoa,6
2026-09-19,oat milk,11
2026-09-19,flour,15
2026-09-20,coffee,44
2026-09-20,filters,14
2026-09-20,kettle,0
2026-09-20,cocoa,4
2026-09-20,oat milk,27
2026-09-20,flour,17
2026-09-21,coffee,27
2026-09-21,filters,16
2026-09-21,kettle,0
2026-09-21,cocoa,6
2026-09-21,oat milk,11
2026-09-21,flour,19
2026-09-22,coffee,26
2026-09-22,filters,16
2026-09-22,kettle,1
2026-09-22,cocoa,4
2026-09-22,oat milk,11
2026-09-22,flour,18
2026-09-23,coffee,19
2026-09-23,filters,13
2026-09-23,kettle,1
2026-09-23,cocoa,3
2026-09-23,oat milk,13
2026-09-23,flour,11
2026-09-24,coffee,30
2026-09-24,filters,21
2026-09-24,kettle,0
2026-09-24,cocoa,7
2026-09-24,oat milk,15
2026-09-24,flour,12
2026-09-25,coffee,30
2026-09-25,filters,24
2026-09-25,kettle,0
2026-09-25,cocoa,3
2026-09-25,oat milk,14
2026-09-25,flour,11
2026-09-26,coffee,33
2026-09-26,filters,18
2026-09-26,kettle,1
2026-09-26,cocoa,7
2026-09-26,oat milk,16
2026-09-26,flour,24
2026-09-27,coffee,46
2026-09-27,filters,16
2026-09-27,kettle,1
2026-09-27,cocoa,3
2026-09-27,oat milk,23
2026-09-27,flour,18
2026-09-28,coffee,33
2026-09-28,filters,25
2026-09-28,kettle,0
2026-09-28,cocoa,2
2026-09-28,oat milk,16
2026-09-28,flour,26
2026-09-29,coffee,26
2026-09-29,filters,26
2026-09-29,kettle,2
2026-09-29,cocoa,2
2026-09-29,oat milk,10
2026-09-29,flour,25
2026-09-30,coffee,22
2026-09-30,filters,16
2026-09-30,kettle,0
2026-09-30,cocoa,5
2026-09-30,oat milk,9
2026-09-30,flour,20
2026-10-01,coffee,29
2026-10-01,filters,17
2026-10-01,kettle,0
2026-10-01,cocoa,5
2026-10-01,oat milk,11
2026-10-01,flour,14
2026-10-02,coffee,16
2026-10-02,filters,12
2026-10-02,kettle,0
2026-10-02,cocoa,4
2026-10-02,oat milk,17
2026-10-02,flour,16
2026-10-03,coffee,44
2026-10-03,filters,17
2026-10-03,kettle,0
2026-10-03,cocoa,5
2026-10-03,oat milk,20
2026-10-03,flour,12
2026-10-04,coffee,42
2026-10-04,filters,16
2026-10-04,kettle,1
2026-10-04,cocoa,2
2026-10-04,oat milk,20
2026-10-04,flour,23
2026-10-05,coffee,23
2026-10-05,filters,13
2026-10-05,kettle,1
2026-10-05,cocoa,4
2026-10-05,oat milk,13
2026-10-05,flour,16
2026-10-06,coffee,17
2026-10-06,filters,18
2026-10-06,kettle,1
2026-10-06,cocoa,4
2026-10-06,oat milk,14
2026-10-06,flour,24
2026-10-07,coffee,17
2026-10-07,filters,16
2026-10-07,kettle,1
2026-10-07,cocoa,3
2026-10-07,oat milk,12
2026-10-07,flour,18
2026-10-08,coffee,19
2026-10-08,filters,18
2026-10-08,kettle,0
2026-10-08,cocoa,3
2026-10-08,oat milk,9
2026-10-08,flour,15
2026-10-09,coffee,25
2026-10-09,filters,24
2026-10-09,kettle,2
2026-10-09,cocoa,7
2026-10-09,oat milk,15
2026-10-09,flour,21
2026-10-10,coffee,43
2026-10-10,filters,18
2026-10-10,kettle,3
2026-10-10,cocoa,0
2026-10-10,oat milk,15
2026-10-10,flour,23
2026-10-11,coffee,46
2026-10-11,filters,15
2026-10-11,kettle,2
2026-10-11,cocoa,3
2026-10-11,oat milk,26
2026-10-11,flour,20
2026-10-12,coffee,28
2026-10-12,filters,14
2026-10-12,kettle,1
2026-10-12,cocoa,10
2026-10-12,oat milk,13
2026-10-12,flour,16
2026-10-13,coffee,28
2026-10-13,filters,26
2026-10-13,kettle,0
2026-10-13,cocoa,3
2026-10-13,oat milk,8
2026-10-13,flour,20
2026-10-14,coffee,25
2026-10-14,filters,15
2026-10-14,kettle,0
2026-10-14,cocoa,3
2026-10-14,oat milk,12
2026-10-14,flour,13
2026-10-15,coffee,30
2026-10-15,filters,17
2026-10-15,kettle,1
2026-10-15,cocoa,7
2026-10-15,oat milk,14
2026-10-15,flour,11
2026-10-16,coffee,32
2026-10-16,filters,17
2026-10-16,kettle,0
2026-10-16,cocoa,6
2026-10-16,oat milk,11
2026-10-16,flour,17
2026-10-17,coffee,50
2026-10-17,filters,27
2026-10-17,kettle,0
2026-10-17,cocoa,6
2026-10-17,oat milk,27
2026-10-17,flour,18
2026-10-18,coffee,33
2026-10-18,filters,10
2026-10-18,kettle,0
2026-10-18,cocoa,3
2026-10-18,oat milk,22
2026-10-18,flour,17
2026-10-19,coffee,27
2026-10-19,filters,17
2026-10-19,kettle,0
2026-10-19,cocoa,5
2026-10-19,oat milk,11
2026-10-19,flour,13
2026-10-20,coffee,20
2026-10-20,filters,19
2026-10-20,kettle,0
2026-10-20,cocoa,9
2026-10-20,oat milk,9
2026-10-20,flour,20
2026-10-21,coffee,19
2026-10-21,filters,17
2026-10-21,kettle,0
2026-10-21,cocoa,8
2026-10-21,oat milk,10
2026-10-21,flour,15
2026-10-22,coffee,27
2026-10-22,filters,11
2026-10-22,kettle,0
2026-10-22,cocoa,6
2026-10-22,oat milk,12
2026-10-22,flour,19
2026-10-23,coffee,35
2026-10-23,filters,15
2026-10-23,kettle,1
2026-10-23,cocoa,4
2026-10-23,oat milk,8
2026-10-23,flour,24
2026-10-24,coffee,34
2026-10-24,filters,20
2026-10-24,kettle,0
2026-10-24,cocoa,7
2026-10-24,oat milk,26
2026-10-24,flour,10
2026-10-25,coffee,43
2026-10-25,filters,25
2026-10-25,kettle,1
2026-10-25,cocoa,4
2026-10-25,oat milk,26
2026-10-25,flour,11
2026-10-26,coffee,29
2026-10-26,filters,13
2026-10-26,kettle,1
2026-10-26,cocoa,4
2026-10-26,oat milk,11
2026-10-26,flour,21
2026-10-27,coffee,20
2026-10-27,filters,17
2026-10-27,kettle,0
2026-10-27,cocoa,5
2026-10-27,oat milk,14
2026-10-27,flour,12
2026-10-28,coffee,24
2026-10-28,filters,15
2026-10-28,kettle,0
2026-10-28,cocoa,12
2026-10-28,oat milk,11
2026-10-28,flour,19
2026-10-29,coffee,25
2026-10-29,filters,19
2026-10-29,kettle,1
2026-10-29,cocoa,12
2026-10-29,oat milk,16
2026-10-29,flour,20
2026-10-30,coffee,26
2026-10-30,filters,25
2026-10-30,kettle,0
2026-10-30,cocoa,8
2026-10-30,oat milk,10
2026-10-30,flour,10
2026-10-31,coffee,53
2026-10-31,filters,19
2026-10-31,kettle,1
2026-10-31,cocoa,9
2026-10-31,oat milk,19
2026-10-31,flour,20
2026-11-01,coffee,39
2026-11-01,filters,18
2026-11-01,kettle,0
2026-11-01,cocoa,6
2026-11-01,oat milk,21
2026-11-01,flour,19
2026-11-02,coffee,26
2026-11-02,filters,13
2026-11-02,kettle,0
2026-11-02,cocoa,8
2026-11-02,oat milk,9
2026-11-02,flour,20
2026-11-03,coffee,19
2026-11-03,filters,20
2026-11-03,kettle,2
2026-11-03,cocoa,11
2026-11-03,oat milk,14
2026-11-03,flour,14
2026-11-04,coffee,25
2026-11-04,filters,11
2026-11-04,kettle,2
2026-11-04,cocoa,13
2026-11-04,oat milk,13
2026-11-04,flour,23
2026-11-05,coffee,20
2026-11-05,filters,18
2026-11-05,kettle,0
2026-11-05,cocoa,10
2026-11-05,oat milk,8
2026-11-05,flour,12
2026-11-06,coffee,25
2026-11-06,filters,20
2026-11-06,kettle,0
2026-11-06,cocoa,13
2026-11-06,oat milk,20
2026-11-06,flour,19
2026-11-07,coffee,48
2026-11-07,filters,20
2026-11-07,kettle,0
2026-11-07,cocoa,7
2026-11-07,oat milk,11
2026-11-07,flour,16
2026-11-08,coffee,50
2026-11-08,filters,17
2026-11-08,kettle,0
2026-11-08,cocoa,14
2026-11-08,oat milk,21
2026-11-08,flour,24
2026-11-09,coffee,19
2026-11-09,filters,18
2026-11-09,kettle,1
2026-11-09,cocoa,13
2026-11-09,oat milk,6
2026-11-09,flour,19
2026-11-10,coffee,31
2026-11-10,filters,18
2026-11-10,kettle,0
2026-11-10,cocoa,13
2026-11-10,oat milk,17
2026-11-10,flour,14
2026-11-11,coffee,26
2026-11-11,filters,17
2026-11-11,kettle,2
2026-11-11,cocoa,13
2026-11-11,oat milk,8
2026-11-11,flour,18
2026-11-12,coffee,28
2026-11-12,filters,17
2026-11-12,kettle,1
2026-11-12,cocoa,14
2026-11-12,oat milk,13
2026-11-12,flour,22
2026-11-13,coffee,21
2026-11-13,filters,17
2026-11-13,kettle,0
2026-11-13,cocoa,8
2026-11-13,oat milk,9
2026-11-13,flour,15
2026-11-14,coffee,51
2026-11-14,filters,26
2026-11-14,kettle,0
2026-11-14,cocoa,17
2026-11-14,oat milk,13
2026-11-14,flour,20
2026-11-15,coffee,55
2026-11-15,filters,19
2026-11-15,kettle,1
2026-11-15,cocoa,8
2026-11-15,oat milk,20
2026-11-15,flour,10
2026-11-16,coffee,24
2026-11-16,filters,20
2026-11-16,kettle,2
2026-11-16,cocoa,20
2026-11-16,oat milk,14
2026-11-16,flour,21
2026-11-17,coffee,27
2026-11-17,filters,18
2026-11-17,kettle,1
2026-11-17,cocoa,23
2026-11-17,oat milk,12
2026-11-17,flour,11
2026-11-18,coffee,16
2026-11-18,filters,17
2026-11-18,kettle,1
2026-11-18,cocoa,16
2026-11-18,oat milk,11
2026-11-18,flour,24
2026-11-19,coffee,25
2026-11-19,filters,14
2026-11-19,kettle,0
2026-11-19,cocoa,18
2026-11-19,oat milk,9
2026-11-19,flour,15
2026-11-20,coffee,29
2026-11-20,filters,20
2026-11-20,kettle,0
2026-11-20,cocoa,14
2026-11-20,oat milk,8
2026-11-20,flour,21
2026-11-21,coffee,43
2026-11-21,filters,20
2026-11-21,kettle,2
2026-11-21,cocoa,21
2026-11-21,oat milk,21
2026-11-21,flour,21
2026-11-22,coffee,40
2026-11-22,filters,18
2026-11-22,kettle,2
2026-11-22,cocoa,16
2026-11-22,oat milk,16
2026-11-22,flour,19
2026-11-23,coffee,22
2026-11-23,filters,19
2026-11-23,kettle,1
2026-11-23,cocoa,15
2026-11-23,oat milk,8
2026-11-23,flour,13
2026-11-24,coffee,27
2026-11-24,filters,17
2026-11-24,kettle,0
2026-11-24,cocoa,17
2026-11-24,oat milk,12
2026-11-24,flour,24
2026-11-25,coffee,22
2026-11-25,filters,11
2026-11-25,kettle,0
2026-11-25,cocoa,21
2026-11-25,oat milk,9
2026-11-25,flour,16
2026-11-26,coffee,31
2026-11-26,filters,13
2026-11-26,kettle,0
2026-11-26,cocoa,18
2026-11-26,oat milk,16
2026-11-26,flour,23
2026-11-27,coffee,28
2026-11-27,filters,17
2026-11-27,kettle,0
2026-11-27,cocoa,18
2026-11-27,oat milk,7
2026-11-27,flour,16
2026-11-28,coffee,32
2026-11-28,filters,15
2026-11-28,kettle,0
2026-11-28,cocoa,16
2026-11-28,oat milk,14
2026-11-28,flour,13
