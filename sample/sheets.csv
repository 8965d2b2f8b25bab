sheet,lot,analyst,sown_on,healthy_percent,abnormal_percent,dead_percent,ungerminated_percent,retest_of
G-101,Wheat 7,Ann,2026-03-02,88,5,7,0,
G-102,Clover 3,Bo,2026-03-02,71,6,17,6,
G-103,Bean 12,Cy,2026-03-09,90,4,6,0,
G-104,Clover 3,Ann,2026-03-23,78,,,,G-102
G-105,Rye 2,Bo,2026-03-23,,,,,
G-106,Oat 5,Cy,2026-03-30,95,,,,
