
2762721096 5810 12 2 4162
