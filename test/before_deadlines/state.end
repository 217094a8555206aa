
4269333210 8367 20 2 4325
