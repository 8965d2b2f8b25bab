certificate,sheet,issued_on,healthy_percent,abnormal_percent,dead_percent,ungerminated_percent
C-501,G-101,2026-03-11,88,5,7,0
C-502,G-102,2026-03-13,72,6,16,6
