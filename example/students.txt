2700141
2700142
2703958
0026107
