time,chiller,capacity_tr
2026-07-14 00:00,CH-2,2250
2026-07-14 08:00,CH-1,1500
2026-07-14 09:00,CH-1,2500
2026-07-14 12:00,CH-1,2380.5
2026-07-14 12:00,CH-4,2400
2026-07-14 18:00,CH-1,2500
2026-07-14 18:00,CH-4,2500
