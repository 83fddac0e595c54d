time,equipment,event
2026-07-14 06:30:40,EV-2,open
2026-07-14 06:30:55,CV-2,open
2026-07-14 08:10:40,EV-3,open
2026-07-14 08:10:55,CV-3,open
2026-07-14 08:47:50,EV-3,close
2026-07-14 08:48:00,CV-3,close
2026-07-14 10:20:40,EV-3,open
2026-07-14 10:28:40,EV-3,close
2026-07-14 10:40:40,EV-4,open
2026-07-14 10:40:55,CV-4,open
2026-07-14 13:14:50,EV-2,close
2026-07-14 13:15:00,CV-2,close
2026-07-14 13:20:40,EV-3,open
2026-07-14 13:20:55,CV-3,open
2026-07-14 17:00:40,EV-2,open
2026-07-14 17:00:55,CV-2,open
2026-07-14 17:12:50,EV-1,close
2026-07-14 17:13:00,CV-1,close
2026-07-14 19:42:50,EV-4,close
2026-07-14 19:43:00,CV-4,close
2026-07-14 23:47:50,EV-3,close
2026-07-14 23:48:00,CV-3,close
