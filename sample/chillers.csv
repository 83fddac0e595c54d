time,equipment,event
2026-07-14 00:00:00,COMP-1,running
2026-07-14 06:30:00,CH-2,start
2026-07-14 06:34:00,COMP-2,start
2026-07-14 08:10:00,CH-3,start
2026-07-14 08:14:00,COMP-3,start
2026-07-14 08:44:30,CH-3,stop
2026-07-14 08:45:00,COMP-3,stop
2026-07-14 10:20:00,CH-3,start
2026-07-14 10:28:00,CH-3,stop
2026-07-14 10:40:00,CH-4,start
2026-07-14 10:44:00,COMP-4,start
2026-07-14 13:12:00,COMP-2,trip
2026-07-14 13:20:00,CH-3,start
2026-07-14 13:24:00,COMP-3,start
2026-07-14 17:00:00,CH-2,start
2026-07-14 17:04:00,COMP-2,start
2026-07-14 17:09:30,CH-1,stop
2026-07-14 17:10:00,COMP-1,stop
2026-07-14 19:39:30,CH-4,stop
2026-07-14 19:40:00,COMP-4,stop
2026-07-14 23:44:30,CH-3,stop
2026-07-14 23:45:00,COMP-3,stop
