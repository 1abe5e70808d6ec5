page
72.000 72.000 I
77.830 72.000 w
85.050 72.000 a
89.490 72.000 n
94.490 72.000 d
99.490 72.000 e
103.930 72.000 r
107.260 72.000 e
111.700 72.000 d
119.200 72.000 l
121.980 72.000 o
126.980 72.000 n
131.980 72.000 e
136.420 72.000 l
139.200 72.000 y
146.700 72.000 a
151.140 72.000 s
157.530 72.000 a
164.470 72.000 c
168.910 72.000 l
171.690 72.000 o
176.690 72.000 u
181.690 72.000 d
72.000 84.000 a
76.440 84.000 n
81.440 84.000 d
88.940 84.000 o
93.940 84.000 n
101.440 84.000 t
104.220 84.000 h
109.220 84.000 e
116.160 84.000 w
123.380 84.000 a
127.820 84.000 l
130.600 84.000 l
135.880 84.000 w
143.100 84.000 e
150.040 84.000 w
157.260 84.000 a
161.700 84.000 i
164.480 84.000 t
167.260 84.000 .
169.760 84.000 .
172.260 84.000 .
174.760 84.000 .
177.260 84.000 a
181.700 84.000 n
186.700 84.000 d
194.200 84.000 l
196.980 84.000 o
201.980 84.000 o
206.980 84.000 k
72.000 96.000 a
76.440 96.000 s
82.830 96.000 a
87.270 96.000 l
90.050 96.000 l
95.330 96.000 t
98.110 96.000 h
103.110 96.000 e
110.050 96.000 b
115.050 96.000 o
120.050 96.000 a
124.490 96.000 t
127.270 96.000 s
133.660 96.000 l
136.440 96.000 e
140.880 96.000 a
145.320 96.000 n
152.820 96.000 o
157.820 96.000 n
165.320 96.000 t
168.100 96.000 h
173.100 96.000 e
180.040 96.000 s
183.930 96.000 a
188.370 96.000 n
193.370 96.000 d
72.000 108.000 a
76.440 108.000 n
81.440 108.000 d
88.940 108.000 I
94.770 108.000 s
98.660 108.000 a
103.100 108.000 w
112.820 108.000 t
115.600 108.000 h
120.600 108.000 e
127.540 108.000 t
130.320 108.000 i
133.100 108.000 d
138.100 108.000 e
145.040 108.000 w
152.260 108.000 a
156.700 108.000 s
163.090 108.000 s
166.980 108.000 l
169.760 108.000 o
174.760 108.000 w
184.480 108.000 t
187.260 108.000 o
194.760 108.000 t
197.540 108.000 u
202.540 108.000 r
205.870 108.000 n
page
72.000 72.000 I
84.000 72.000 s
96.000 72.000 o
108.000 72.000 l
120.000 72.000 a
132.000 72.000 t
144.000 72.000 e
156.000 72.000 d
72.000 84.000 I
84.000 84.000 s
96.000 84.000 o
108.000 84.000 l
120.000 84.000 a
132.000 84.000 t
144.000 84.000 e
156.000 84.000 d
72.000 96.000 I
84.000 96.000 s
96.000 96.000 o
108.000 96.000 l
120.000 96.000 a
132.000 96.000 t
144.000 96.000 e
156.000 96.000 d
