page
72.100000 96.000000 n
77.100000 96.000000 o
84.700000 96.000000 o
89.800000 96.000000 n
94.800000 96.000000 e
101.700000 96.000000 o
106.800000 96.000000 n
72.100000 108.300000 n
77.100000 108.300000 o
82.200000 108.300000 n
87.200000 108.300000 e
94.100000 108.300000 o
99.200000 108.300000 n
106.700000 108.300000 o
111.800000 108.300000 n
116.800000 108.300000 e
72.100000 120.600000 n
77.100000 120.600000 e
81.500000 120.600000 o
86.600000 120.600000 n
94.100000 120.600000 o
99.200000 120.600000 n
106.700000 120.600000 n
111.700000 120.600000 e
116.100000 120.600000 o
121.200000 120.600000 n
