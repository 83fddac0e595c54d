time,equipment,event
2026-07-14 00:00:00,P-1,running
2026-07-14 06:31:30,P-2,start
2026-07-14 08:11:30,P-3,start
2026-07-14 08:47:00,P-3,stop
2026-07-14 10:41:30,P-3,start
2026-07-14 13:14:00,P-2,stop
2026-07-14 13:21:30,P-4,start
2026-07-14 19:42:00,P-3,stop
2026-07-14 23:47:00,P-4,stop
