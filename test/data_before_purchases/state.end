
2312736123 5510 15 2 3149
