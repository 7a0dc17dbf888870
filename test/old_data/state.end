
2306056892 1851 8 2 1570
