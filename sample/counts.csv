sheet,tray,date,healthy,abnormal,dead
G-101,1,2026-03-06,61,,2
G-101,1,2026-03-10,89,4,7
G-101,2,2026-03-06,55,1,3
G-101,2,2026-03-10,87,6,7
G-102,1,day 4,48,2,5
G-102,1,day 10,23,4,12
G-103,1a,day 5,64,,
G-103,1a,day 9,92,2,6
G-103,1b,day 5,58,,2
G-103,1b,day 9,88,6,6
G-104,1,day 4,25,1,2
G-104,1,day 10,39,3,6
G-105,1,day 4,30,,
G-105,1,day 7,70,,
G-106,1,day 5,70,1,
G-106,1,day 10,85,3,12
