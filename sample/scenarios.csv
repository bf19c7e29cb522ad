name,water_cm,smoke_percent,heat_celsius
burst pipe,18,,
river flood,140,,
storeroom fire,12,85,320
