
2026073168 21341 35 2 5258
