
1287948316 17292 12 2 5301
