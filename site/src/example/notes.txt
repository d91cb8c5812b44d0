# Fazenda Santa Luzia, an invented estate

2019-01-15 survey 1 at 42 ha
2019-01-15 survey 2 at 29.5 ha
2019-01-15 survey 3 at 36 ha
2019-01-15 survey 6 at 24.6 ha
2019-01-15 survey 7 at 31.2 ha
2019-01-15 survey 8 at 28.8 ha
2019-01-15 survey 9 at 52 ha
2019-01-15 survey 12 at 64 ha
2019-01-15 survey 14 at 38.5 ha

2021-02-20 split 12 into 12A 38 ha, 12B 25.8 ha # new haul road
2022-03-05 merge 7, 8 into 7 # longer rows for the harvester
2023-02-10 renumber 14 as 12 # to match the mill's map
2023-02-10 move 10 ha from 9 to 7
2024-03-01 merge 3, 12B into 3
2024-03-01 retire 7.5 ha from 1 # riverside forest
2025-02-14 renumber 12A as 4, 12 as 5
2025-02-14 add 6 ha to 2 # former pasture
2026-03-02 split 9 into 9 19 ha, 12 23 ha # variety trial
