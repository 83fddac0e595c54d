time,demand_tr
2026-07-14 00:00,2300
2026-07-14 00:30,2260
2026-07-14 01:00,2220
2026-07-14 01:30,2190
2026-07-14 02:00,2150
2026-07-14 02:30,2110
2026-07-14 03:00,2080
2026-07-14 03:30,2040
2026-07-14 04:00,2000
2026-07-14 04:30,2060
2026-07-14 05:00,2120
2026-07-14 05:30,2190
2026-07-14 06:00,2250
2026-07-14 06:30,2580
2026-07-14 07:00,2900
2026-07-14 07:30,3200
2026-07-14 08:00,3500
2026-07-14 08:30,3800
2026-07-14 09:00,4100
2026-07-14 09:30,4350
2026-07-14 10:00,4600
2026-07-14 10:30,4850
2026-07-14 11:00,5300
2026-07-14 11:30,5570
2026-07-14 12:00,5830
2026-07-14 12:30,6100
2026-07-14 13:00,6370
2026-07-14 13:30,6630
2026-07-14 14:00,6900
2026-07-14 14:30,6780
2026-07-14 15:00,6670
2026-07-14 15:30,6550
2026-07-14 16:00,6430
2026-07-14 16:30,6320
2026-07-14 17:00,6200
2026-07-14 17:30,5880
2026-07-14 18:00,5550
2026-07-14 18:30,5220
2026-07-14 19:00,4900
2026-07-14 19:30,4630
2026-07-14 20:00,4370
2026-07-14 20:30,4100
2026-07-14 21:00,3830
2026-07-14 21:30,3570
2026-07-14 22:00,3300
2026-07-14 22:30,3020
2026-07-14 23:00,2730
2026-07-14 23:30,2450
