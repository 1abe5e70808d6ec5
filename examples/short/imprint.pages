page
72.000 12.000 T
78.130 12.000 h
83.950 12.000 i
86.860 12.000 s
93.600 12.000 e
98.390 12.000 d
104.500 12.000 i
107.410 12.000 t
110.670 12.000 i
113.580 12.000 o
119.040 12.000 n
127.360 12.000 w
135.700 12.000 a
140.700 12.000 s
147.440 12.000 s
151.680 12.000 e
156.470 12.000 t
162.230 12.000 i
165.140 12.000 n
173.460 12.000 1
178.460 12.000 9
183.460 12.000 8
188.460 12.000 7
195.960 12.000 a
200.960 12.000 n
206.780 12.000 d
72.000 24.000 p
78.010 24.000 r
81.960 24.000 i
84.870 24.000 n
90.690 24.000 t
93.950 24.000 e
98.740 24.000 d
107.350 24.000 i
110.260 24.000 n
118.580 24.000 1
123.580 24.000 9
128.580 24.000 8
133.580 24.000 8
141.080 24.000 o
146.540 24.000 n
154.860 24.000 a
162.360 24.000 h
168.180 24.000 a
173.180 24.000 n
179.000 24.000 d
187.610 24.000 p
193.620 24.000 r
197.390 24.000 e
202.180 24.000 s
206.420 24.000 s
72.000 36.000 a
77.000 36.000 s
83.740 36.000 t
87.000 36.000 h
92.820 36.000 e
100.110 36.000 l
103.020 36.000 a
108.020 36.000 s
112.260 36.000 t
118.020 36.000 o
123.480 36.000 f
129.310 36.000 1
134.310 36.000 0
141.810 36.000 s
146.050 36.000 m
154.880 36.000 a
159.880 36.000 l
162.790 36.000 l
168.200 36.000 b
173.730 36.000 o
179.190 36.000 o
184.650 36.000 k
190.210 36.000 s
