camera,start,end
Acacia,2026-07-01 09:30,2026-08-10 03:15
Acacia,2026-08-17 10:00,2026-10-31 15:00
Pan,2026-07-01 11:00,2026-09-18 22:30
Pan,2026-10-02 08:45,2026-10-31 16:30
Spring,2026-07-21 17:00,2026-07-22 08:00
Spring,2026-07-22 17:00,2026-07-23 08:00
Spring,2026-07-23 17:00,2026-07-24 08:00
Spring,2026-07-24 17:00,2026-07-25 08:00
Spring,2026-07-25 17:00,2026-07-26 08:00
Spring,2026-07-26 17:00,2026-07-27 08:00
Spring,2026-07-27 17:00,2026-07-28 08:00
Spring,2026-07-28 17:00,2026-07-29 08:00
Spring,2026-07-29 17:00,2026-07-30 08:00
Spring,2026-07-30 17:00,2026-07-31 08:00
Spring,2026-07-31 17:00,2026-08-01 08:00
Spring,2026-08-01 17:00,2026-08-02 08:00
Spring,2026-08-02 17:00,2026-08-03 08:00
Spring,2026-08-03 17:00,2026-08-04 08:00
Spring,2026-08-04 17:00,2026-08-05 08:00
Spring,2026-08-05 17:00,2026-08-06 08:00
Spring,2026-08-06 17:00,2026-08-07 08:00
Spring,2026-08-07 17:00,2026-08-08 08:00
Spring,2026-08-08 17:00,2026-08-09 08:00
Spring,2026-08-09 17:00,2026-08-10 08:00
Spring,2026-08-10 17:00,2026-08-11 08:00
Spring,2026-08-11 17:00,2026-08-12 08:00
Spring,2026-08-12 17:00,2026-08-13 08:00
Spring,2026-08-13 17:00,2026-08-14 08:00
Spring,2026-08-14 17:00,2026-08-15 08:00
Spring,2026-08-15 17:00,2026-08-16 08:00
Spring,2026-08-16 17:00,2026-08-17 08:00
Spring,2026-08-17 17:00,2026-08-18 08:00
Spring,2026-08-18 17:00,2026-08-19 08:00
Spring,2026-08-19 17:00,2026-08-20 08:00
Spring,2026-08-20 17:00,2026-08-21 08:00
Spring,2026-08-21 17:00,2026-08-22 08:00
Spring,2026-08-22 17:00,2026-08-23 08:00
Spring,2026-08-23 17:00,2026-08-24 08:00
Spring,2026-08-24 17:00,2026-08-25 08:00
Spring,2026-08-25 17:00,2026-08-26 08:00
Spring,2026-08-26 17:00,2026-08-27 08:00
Spring,2026-08-27 17:00,2026-08-28 08:00
Spring,2026-08-28 17:00,2026-08-29 08:00
Spring,2026-08-29 17:00,2026-08-30 08:00
Spring,2026-08-30 17:00,2026-08-31 08:00
Spring,2026-08-31 17:00,2026-09-01 08:00
Spring,2026-09-01 17:00,2026-09-02 08:00
Spring,2026-09-02 17:00,2026-09-03 08:00
Spring,2026-09-03 17:00,2026-09-04 08:00
