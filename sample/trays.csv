sheet,tray,seeds,ungerminated,divided_from
G-101,1,100,,
G-101,2,100,,
G-102,1,100,6,
G-103,1,100,,
G-103,1a,50,,1
G-103,1b,50,,1
G-104,1,50,2,
G-105,1,100,,
G-106,1,100,,
