
1714357687 2368 13 2 1570
