page
72.000 12.000 I
77.830 12.000 w
84.950 12.000 a
89.390 12.000 n
94.390 12.000 d
99.390 12.000 e
103.830 12.000 r
107.160 12.000 e
111.600 12.000 d
119.100 12.000 l
121.880 12.000 o
126.880 12.000 n
131.880 12.000 e
136.320 12.000 l
139.100 12.000 y
146.600 12.000 a
151.040 12.000 s
157.430 12.000 a
164.370 12.000 c
168.810 12.000 l
171.590 12.000 o
176.590 12.000 u
181.590 12.000 d
72.000 24.000 T
78.110 24.000 h
83.110 24.000 a
87.550 24.000 t
92.830 24.000 f
96.160 24.000 l
98.940 24.000 o
103.940 24.000 a
108.380 24.000 t
111.160 24.000 s
117.550 24.000 o
122.550 24.000 n
130.050 24.000 h
135.050 24.000 i
137.830 24.000 g
142.830 24.000 h
150.330 24.000 o
155.330 24.000 '
158.660 24.000 e
163.100 24.000 r
168.930 24.000 v
173.680 24.000 a
178.120 24.000 l
180.900 24.000 e
185.340 24.000 s
191.730 24.000 a
196.170 24.000 n
201.170 24.000 d
208.670 24.000 h
213.670 24.000 i
216.450 24.000 l
219.230 24.000 l
222.010 24.000 s
225.900 24.000 ,
72.000 36.000 W
81.440 36.000 h
86.440 36.000 e
90.880 36.000 n
98.380 36.000 a
102.820 36.000 l
105.600 36.000 l
110.880 36.000 a
115.320 36.000 t
120.600 36.000 o
125.600 36.000 n
130.600 36.000 c
135.040 36.000 e
141.980 36.000 I
147.810 36.000 s
151.700 36.000 a
155.990 36.000 w
165.710 36.000 a
172.650 36.000 c
177.090 36.000 r
180.420 36.000 o
185.170 36.000 w
192.390 36.000 d
197.390 36.000 ,
72.000 48.000 A
81.720 48.000 h
86.720 48.000 o
91.720 48.000 s
95.610 48.000 t
98.390 48.000 ,
103.390 48.000 o
108.390 48.000 f
114.220 48.000 g
119.220 48.000 o
124.220 48.000 l
127.000 48.000 d
132.000 48.000 e
136.440 48.000 n
143.940 48.000 d
148.940 48.000 a
153.380 48.000 f
156.460 48.000 f
159.790 48.000 o
164.790 48.000 d
169.790 48.000 i
172.570 48.000 l
175.350 48.000 s
179.240 48.000 ;
