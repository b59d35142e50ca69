
2694380303 7371 38 2 2221
