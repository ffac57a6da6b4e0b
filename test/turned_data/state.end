
2857281184 14981 28 2 5542
