page
72.000 12.000 T
78.110 12.000 h
83.110 12.000 e
90.050 12.000 t
92.830 12.000 i
95.610 12.000 d
100.610 12.000 e
107.550 12.000 g
112.550 12.000 o
117.550 12.000 e
121.990 12.000 s
128.380 12.000 o
133.380 12.000 u
138.380 12.000 t
141.160 12.000 .
146.160 12.000 T
152.270 12.000 h
157.270 12.000 e
164.210 12.000 b
169.210 12.000 o
174.210 12.000 a
178.650 12.000 t
181.430 12.000 s
187.820 12.000 l
190.600 12.000 e
195.040 12.000 a
199.480 12.000 n
206.980 12.000 o
211.830 12.000 v
216.680 12.000 e
221.120 12.000 r
72.000 24.000 o
77.000 24.000 n
84.500 24.000 t
87.280 24.000 h
92.280 24.000 e
99.220 24.000 m
107.000 24.000 u
112.000 24.000 d
117.000 24.000 .
122.000 24.000 W
130.640 24.000 e
137.580 24.000 w
144.700 24.000 a
149.140 24.000 l
151.920 24.000 k
159.420 24.000 a
163.860 24.000 l
166.640 24.000 o
171.640 24.000 n
176.640 24.000 g
184.140 24.000 t
186.920 24.000 h
191.920 24.000 e
198.860 24.000 w
205.980 24.000 a
210.420 24.000 l
213.200 24.000 l
72.000 36.000 t
74.780 36.000 o
82.280 36.000 t
85.060 36.000 a
89.500 36.000 k
94.400 36.000 e
101.340 36.000 t
104.120 36.000 h
109.120 36.000 e
116.060 36.000 a
120.500 36.000 i
123.280 36.000 r
126.060 36.000 .
131.060 36.000 T
137.170 36.000 h
142.170 36.000 e
149.110 36.000 w
156.330 36.000 e
160.770 36.000 e
165.210 36.000 d
172.710 36.000 l
175.490 36.000 i
178.270 36.000 e
182.710 36.000 s
189.100 36.000 w
196.220 36.000 a
200.660 36.000 i
203.440 36.000 t
206.220 36.000 i
209.000 36.000 n
214.000 36.000 g
72.000 48.000 a
76.440 48.000 n
81.440 48.000 d
88.940 48.000 t
91.720 48.000 h
96.720 48.000 e
103.660 48.000 w
110.780 48.000 a
115.220 48.000 t
118.000 48.000 e
122.440 48.000 r
128.270 48.000 t
131.050 48.000 u
136.050 48.000 r
139.380 48.000 n
144.380 48.000 s
148.270 48.000 .
153.270 48.000 T
159.380 48.000 h
164.380 48.000 e
171.320 48.000 b
176.320 48.000 o
181.320 48.000 a
185.760 48.000 t
188.540 48.000 s
194.930 48.000 w
202.050 48.000 a
206.490 48.000 i
209.270 48.000 t
72.000 60.000 a
76.440 60.000 l
79.220 60.000 l
84.500 60.000 a
88.940 60.000 l
91.720 60.000 o
96.720 60.000 n
101.720 60.000 g
109.220 60.000 t
112.000 60.000 h
117.000 60.000 e
123.940 60.000 h
128.940 60.000 a
133.380 60.000 r
136.710 60.000 b
141.710 60.000 o
146.710 60.000 u
151.710 60.000 r
157.540 60.000 t
160.320 60.000 o
167.820 60.000 g
172.820 60.000 o
180.320 60.000 o
185.320 60.000 u
190.320 60.000 t
195.600 60.000 a
200.040 60.000 g
204.990 60.000 a
209.430 60.000 i
212.210 60.000 n
217.210 60.000 .
page
72.000 12.000 T
78.110 12.000 h
83.110 12.000 e
90.050 12.000 t
92.830 12.000 i
95.610 12.000 d
100.610 12.000 e
107.550 12.000 g
112.550 12.000 o
117.550 12.000 e
121.990 12.000 s
128.380 12.000 o
133.380 12.000 u
138.380 12.000 t
150.000 12.000 .
160.000 12.000 .
170.000 12.000 .
180.000 12.000 .
190.000 12.000 .
200.000 12.000 .
210.000 12.000 .
220.000 12.000 .
230.000 12.000 .
240.000 12.000 .
250.000 12.000 .
260.000 12.000 .
270.000 12.000 .
280.000 12.000 .
290.000 12.000 .
300.000 12.000 .
310.000 12.000 .
320.000 12.000 .
330.000 12.000 .
340.000 12.000 .
350.000 12.000 .
360.000 12.000 .
370.000 12.000 .
380.000 12.000 .
390.000 12.000 .
400.000 12.000 .
72.000 24.000 W
80.640 24.000 e
87.580 24.000 w
94.700 24.000 a
99.140 24.000 l
101.920 24.000 k
109.420 24.000 a
113.860 24.000 l
116.640 24.000 o
121.640 24.000 n
126.640 24.000 g
134.140 24.000 t
136.920 24.000 h
141.920 24.000 e
148.860 24.000 w
155.980 24.000 a
160.420 24.000 l
163.200 24.000 l
180.000 24.000 .
190.000 24.000 .
200.000 24.000 .
210.000 24.000 .
220.000 24.000 .
230.000 24.000 .
240.000 24.000 .
250.000 24.000 .
260.000 24.000 .
270.000 24.000 .
280.000 24.000 .
290.000 24.000 .
300.000 24.000 .
310.000 24.000 .
320.000 24.000 .
330.000 24.000 .
340.000 24.000 .
350.000 24.000 .
360.000 24.000 .
370.000 24.000 .
380.000 24.000 .
390.000 24.000 .
400.000 24.000 .
72.000 36.000 T
78.110 36.000 h
83.110 36.000 e
90.050 36.000 w
97.170 36.000 a
101.610 36.000 t
104.390 36.000 e
108.830 36.000 r
114.660 36.000 t
117.440 36.000 u
122.440 36.000 r
125.770 36.000 n
130.770 36.000 s
150.000 36.000 .
160.000 36.000 .
170.000 36.000 .
180.000 36.000 .
190.000 36.000 .
200.000 36.000 .
210.000 36.000 .
220.000 36.000 .
230.000 36.000 .
240.000 36.000 .
250.000 36.000 .
260.000 36.000 .
270.000 36.000 .
280.000 36.000 .
290.000 36.000 .
300.000 36.000 .
310.000 36.000 .
320.000 36.000 .
330.000 36.000 .
340.000 36.000 .
350.000 36.000 .
360.000 36.000 .
370.000 36.000 .
380.000 36.000 .
390.000 36.000 .
400.000 36.000 .
