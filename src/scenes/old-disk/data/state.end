
1199082463 1638 7 2 1398
