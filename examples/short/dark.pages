page
72.000 12.000 T
78.670 12.000 h
84.780 12.000 e
92.560 12.000 w
100.340 12.000 o
105.340 12.000 o
110.340 12.000 d
116.080 12.000 s
123.490 12.000 a
129.050 12.000 r
133.490 12.000 e
141.270 12.000 l
144.420 12.000 o
149.420 12.000 v
154.790 12.000 e
159.790 12.000 l
162.940 12.000 y
167.060 12.000 ,
172.620 12.000 d
178.360 12.000 a
183.920 12.000 r
188.360 12.000 k
197.070 12.000 a
202.630 12.000 n
208.740 12.000 d
217.260 12.000 d
223.000 12.000 e
228.000 12.000 e
233.000 12.000 p
238.560 12.000 ,
72.000 24.000 B
79.220 24.000 u
85.330 24.000 t
92.000 24.000 I
98.850 24.000 h
104.960 24.000 a
110.420 24.000 v
115.790 24.000 e
123.570 24.000 p
129.310 24.000 r
133.750 24.000 o
138.750 24.000 m
147.640 24.000 i
150.790 24.000 s
155.420 24.000 e
160.420 24.000 s
167.830 24.000 t
171.720 24.000 o
179.500 24.000 k
185.430 24.000 e
190.430 24.000 e
195.430 24.000 p
200.990 24.000 ,
72.000 36.000 A
79.220 36.000 n
85.330 36.000 d
93.850 36.000 m
102.740 36.000 i
105.890 36.000 l
109.040 36.000 e
114.040 36.000 s
121.450 36.000 t
125.340 36.000 o
133.120 36.000 g
138.490 36.000 o
146.270 36.000 b
151.830 36.000 e
156.830 36.000 f
160.160 36.000 o
165.160 36.000 r
169.600 36.000 e
177.380 36.000 I
184.230 36.000 s
188.860 36.000 l
192.010 36.000 e
197.010 36.000 e
202.010 36.000 p
207.570 36.000 ,
