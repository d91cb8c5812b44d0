date;field;tonnes
2019-06-02;12;7543.80
2019-06-03;14;2628.19
2019-06-13;2;2799.66
2019-07-16;3;2370.98
2019-08-12;9;4788.45
2019-09-08;7;3098.74
2019-10-17;1;3461.22
2019-10-20;8;1852.59
2019-11-15;6;2499.59
2020-05-27;3;2203.24
2020-08-05;9;4257.53
2020-08-15;7;2646.82
2020-09-08;6;2417.31
2020-09-18;12;6993.01
2020-10-02;14;2316.15
2020-11-11;1;3192.95
2020-11-27;2;2501.43
2021-05-07;7;2085.62
2021-06-11;12A;2926.59
2021-07-28;9;3213.26
2021-08-16;3;3044.80
2021-09-01;6;1748.62
2021-09-14;2;1733.07
2021-09-19;12B;2038.56
2021-09-27;1;2397.07
2021-10-09;8;2243.18
2021-10-10;14;1825.98
2022-07-16;12B;2003.63
2022-08-02;7;3921.20
2022-09-01;6;1751.56
2022-09-06;2;1895.23
2022-09-08;14;3058.22
2022-10-09;12A;2994.77
2022-11-20;9;3276.87
2022-11-28;3;2815.83
2023-05-09;12;3350.19
2023-06-15;9;2721.50
2023-07-06;12A;3367.35
2023-07-15;3;2948.86
2023-08-12;2;1833.00
2023-10-08;12B;2125.05
2023-10-24;1;4213.94
2023-11-16;7;8540.96
2024-05-08;12A;4089.00
2024-05-11;7;6155.63
2024-06-20;3;3860.50
2024-07-18;6;2218.09
2024-09-16;12;2419.45
2024-10-27;9;3754.85
2024-11-01;2;2404.26
2024-11-11;1;2677.75
2025-07-09;1;2515.92
2025-07-11;6;2314.99
2025-07-17;4;3862.99
2025-07-20;3;3665.13
2025-08-24;2;2895.30
2025-09-21;7;6217.78
2025-10-01;5;2248.13
2025-10-26;9;3507.21
2026-06-18;1;2390.83
2026-07-25;7;5595.40
2026-08-05;2;2707.07
2026-08-16;3;5997.30
2026-08-19;9;1360.91
2026-08-26;4;3497.46
2026-09-12;5;2081.53
2026-09-19;6;2170.97
2026-10-24;12;1809.90
