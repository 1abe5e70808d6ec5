page
72.000 12.000 T
78.110 12.000 h
83.110 12.000 e
90.050 12.000 t
92.830 12.000 i
95.610 12.000 d
100.610 12.000 e
107.550 12.000 g
112.550 12.000 o
117.550 12.000 e
121.990 12.000 s
128.380 12.000 o
133.380 12.000 u
138.380 12.000 t
141.160 12.000 .
146.160 12.000 T
152.270 12.000 h
157.270 12.000 e
164.210 12.000 b
169.210 12.000 o
174.210 12.000 a
178.650 12.000 t
181.430 12.000 s
187.820 12.000 l
190.600 12.000 e
195.040 12.000 a
199.480 12.000 n
206.980 12.000 o
211.830 12.000 v
216.680 12.000 e
221.120 12.000 r
72.000 24.000 o
77.000 24.000 n
84.500 24.000 t
87.280 24.000 h
92.280 24.000 e
99.220 24.000 m
107.000 24.000 u
112.000 24.000 d
117.000 24.000 .
122.000 24.000 W
130.640 24.000 e
137.580 24.000 w
144.700 24.000 a
149.140 24.000 l
151.920 24.000 k
159.420 24.000 a
163.860 24.000 l
166.640 24.000 o
171.640 24.000 n
176.640 24.000 g
184.140 24.000 t
186.920 24.000 h
191.920 24.000 e
198.860 24.000 w
205.980 24.000 a
210.420 24.000 l
213.200 24.000 l
72.000 36.000 t
74.780 36.000 o
82.280 36.000 t
85.060 36.000 a
89.500 36.000 k
94.400 36.000 e
101.340 36.000 t
104.120 36.000 h
109.120 36.000 e
116.060 36.000 a
120.500 36.000 i
123.280 36.000 r
126.060 36.000 .
131.060 36.000 T
137.170 36.000 h
142.170 36.000 e
149.110 36.000 w
156.330 36.000 e
160.770 36.000 e
165.210 36.000 d
172.710 36.000 l
175.490 36.000 i
178.270 36.000 e
182.710 36.000 s
189.100 36.000 w
196.220 36.000 a
200.660 36.000 i
203.440 36.000 t
206.220 36.000 i
209.000 36.000 n
214.000 36.000 g
72.000 48.000 a
76.440 48.000 n
81.440 48.000 d
88.940 48.000 t
91.720 48.000 h
96.720 48.000 e
103.660 48.000 w
110.780 48.000 a
115.220 48.000 t
118.000 48.000 e
122.440 48.000 r
128.270 48.000 t
131.050 48.000 u
136.050 48.000 r
139.380 48.000 n
144.380 48.000 s
148.270 48.000 .
153.270 48.000 T
159.380 48.000 h
164.380 48.000 e
171.320 48.000 b
176.320 48.000 o
181.320 48.000 a
185.760 48.000 t
188.540 48.000 s
194.930 48.000 w
202.050 48.000 a
206.490 48.000 i
209.270 48.000 t
72.000 60.000 a
76.440 60.000 l
79.220 60.000 l
84.500 60.000 a
88.940 60.000 l
91.720 60.000 o
96.720 60.000 n
101.720 60.000 g
109.220 60.000 t
112.000 60.000 h
117.000 60.000 e
123.940 60.000 h
128.940 60.000 a
133.380 60.000 r
136.710 60.000 b
141.710 60.000 o
146.710 60.000 u
151.710 60.000 r
157.540 60.000 t
160.320 60.000 o
167.820 60.000 g
172.820 60.000 o
180.320 60.000 o
185.320 60.000 u
190.320 60.000 t
195.600 60.000 a
200.040 60.000 g
204.990 60.000 a
209.430 60.000 i
212.210 60.000 n
217.210 60.000 .
page
72.000 72.000 s
84.000 72.000 i
96.000 72.000 l
108.000 72.000 e
120.000 72.000 n
132.000 72.000 c
144.000 72.000 e
156.000 72.000 s
168.000 72.000 i
180.000 72.000 l
192.000 72.000 e
204.000 72.000 n
216.000 72.000 c
228.000 72.000 e
72.000 84.000 s
84.000 84.000 i
96.000 84.000 l
108.000 84.000 e
120.000 84.000 n
132.000 84.000 c
144.000 84.000 e
156.000 84.000 s
168.000 84.000 i
180.000 84.000 l
192.000 84.000 e
204.000 84.000 n
216.000 84.000 c
228.000 84.000 e
72.000 96.000 s
84.000 96.000 i
96.000 96.000 l
108.000 96.000 e
120.000 96.000 n
132.000 96.000 c
144.000 96.000 e
156.000 96.000 s
168.000 96.000 i
180.000 96.000 l
192.000 96.000 e
204.000 96.000 n
216.000 96.000 c
228.000 96.000 e
72.000 108.000 s
84.000 108.000 i
96.000 108.000 l
108.000 108.000 e
120.000 108.000 n
132.000 108.000 c
144.000 108.000 e
156.000 108.000 s
168.000 108.000 i
180.000 108.000 l
192.000 108.000 e
204.000 108.000 n
216.000 108.000 c
228.000 108.000 e
72.000 120.000 s
84.000 120.000 i
96.000 120.000 l
108.000 120.000 e
120.000 120.000 n
132.000 120.000 c
144.000 120.000 e
156.000 120.000 s
168.000 120.000 i
180.000 120.000 l
192.000 120.000 e
204.000 120.000 n
216.000 120.000 c
228.000 120.000 e
72.000 132.000 s
84.000 132.000 i
96.000 132.000 l
108.000 132.000 e
120.000 132.000 n
132.000 132.000 c
144.000 132.000 e
156.000 132.000 s
168.000 132.000 i
180.000 132.000 l
192.000 132.000 e
204.000 132.000 n
216.000 132.000 c
228.000 132.000 e
72.000 144.000 s
84.000 144.000 i
96.000 144.000 l
108.000 144.000 e
120.000 144.000 n
132.000 144.000 c
144.000 144.000 e
156.000 144.000 s
168.000 144.000 i
180.000 144.000 l
192.000 144.000 e
204.000 144.000 n
216.000 144.000 c
228.000 144.000 e
72.000 156.000 s
84.000 156.000 i
96.000 156.000 l
108.000 156.000 e
120.000 156.000 n
132.000 156.000 c
144.000 156.000 e
156.000 156.000 s
168.000 156.000 i
180.000 156.000 l
192.000 156.000 e
204.000 156.000 n
216.000 156.000 c
228.000 156.000 e
72.000 168.000 s
84.000 168.000 i
96.000 168.000 l
108.000 168.000 e
120.000 168.000 n
132.000 168.000 c
144.000 168.000 e
156.000 168.000 s
168.000 168.000 i
180.000 168.000 l
192.000 168.000 e
204.000 168.000 n
216.000 168.000 c
228.000 168.000 e
72.000 180.000 s
84.000 180.000 i
96.000 180.000 l
108.000 180.000 e
120.000 180.000 n
132.000 180.000 c
144.000 180.000 e
156.000 180.000 s
168.000 180.000 i
180.000 180.000 l
192.000 180.000 e
204.000 180.000 n
216.000 180.000 c
228.000 180.000 e
72.000 192.000 s
84.000 192.000 i
96.000 192.000 l
108.000 192.000 e
120.000 192.000 n
132.000 192.000 c
144.000 192.000 e
156.000 192.000 s
168.000 192.000 i
180.000 192.000 l
192.000 192.000 e
204.000 192.000 n
216.000 192.000 c
228.000 192.000 e
72.000 204.000 s
84.000 204.000 i
96.000 204.000 l
108.000 204.000 e
120.000 204.000 n
132.000 204.000 c
144.000 204.000 e
156.000 204.000 s
168.000 204.000 i
180.000 204.000 l
192.000 204.000 e
204.000 204.000 n
216.000 204.000 c
228.000 204.000 e
72.000 216.000 s
84.000 216.000 i
96.000 216.000 l
108.000 216.000 e
120.000 216.000 n
132.000 216.000 c
144.000 216.000 e
156.000 216.000 s
168.000 216.000 i
180.000 216.000 l
192.000 216.000 e
204.000 216.000 n
216.000 216.000 c
228.000 216.000 e
72.000 228.000 s
84.000 228.000 i
96.000 228.000 l
108.000 228.000 e
120.000 228.000 n
132.000 228.000 c
144.000 228.000 e
156.000 228.000 s
168.000 228.000 i
180.000 228.000 l
192.000 228.000 e
204.000 228.000 n
216.000 228.000 c
228.000 228.000 e
