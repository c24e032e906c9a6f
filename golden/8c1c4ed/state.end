
2425805185 8755 14 2 4297
