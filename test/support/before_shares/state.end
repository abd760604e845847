
1751697270 5999 13 2 4162
