page
72.000 12.000 I
74.780 12.000 n
83.120 12.000 a
91.460 12.000 f
94.240 12.000 i
96.460 12.000 e
102.020 12.000 l
104.240 12.000 d
112.580 12.000 b
117.940 12.000 y
125.720 12.000 t
128.500 12.000 h
134.060 12.000 e
142.400 12.000 r
145.880 12.000 i
148.100 12.000 v
152.850 12.000 e
158.410 12.000 r
164.520 12.000 m
172.700 12.000 y
180.480 12.000 l
182.700 12.000 o
188.110 12.000 v
192.860 12.000 e
201.200 12.000 d
206.760 12.000 i
208.980 12.000 d
217.320 12.000 s
222.320 12.000 t
225.100 12.000 a
230.660 12.000 n
236.220 12.000 d
241.780 12.000 ,
72.000 24.000 A
78.670 24.000 n
84.230 24.000 d
92.570 24.000 o
98.130 24.000 n
106.470 24.000 m
114.650 24.000 y
122.430 24.000 l
124.650 24.000 e
130.210 24.000 a
135.770 24.000 n
141.330 24.000 i
143.550 24.000 n
149.110 24.000 g
157.450 24.000 s
162.450 24.000 h
168.010 24.000 o
173.570 24.000 u
179.130 24.000 l
181.350 24.000 d
186.910 24.000 e
192.470 24.000 r
198.580 24.000 s
203.580 24.000 h
209.140 24.000 e
217.480 24.000 l
219.700 24.000 a
225.260 24.000 i
227.480 24.000 d
235.820 24.000 h
241.380 24.000 e
246.940 24.000 r
253.050 24.000 h
258.610 24.000 a
264.170 24.000 n
269.730 24.000 d
275.290 24.000 .
