
201876214 6735 17 2 4387
