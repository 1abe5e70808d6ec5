page
72.000000 12.000000 T
78.110000 12.000000 h
83.110000 12.000000 e
90.050000 12.000000 t
92.830000 12.000000 i
95.610000 12.000000 d
100.610000 12.000000 e
107.550000 12.000000 g
112.550000 12.000000 o
117.550000 12.000000 e
121.990000 12.000000 s
128.380000 12.000000 o
133.380000 12.000000 u
138.380000 12.000000 t
141.160000 12.000000 .
146.160000 12.000000 T
152.270000 12.000000 h
157.270000 12.000000 e
164.210000 12.000000 b
169.210000 12.000000 o
174.210000 12.000000 a
178.650000 12.000000 t
181.430000 12.000000 s
187.820000 12.000000 l
190.600000 12.000000 e
195.040000 12.000000 a
199.480000 12.000000 n
206.980000 12.000000 o
211.830000 12.000000 v
216.680000 12.000000 e
221.120000 12.000000 r
72.000000 24.000000 o
77.000000 24.000000 n
84.500000 24.000000 t
87.280000 24.000000 h
92.280000 24.000000 e
99.220000 24.000000 m
107.000000 24.000000 u
112.000000 24.000000 d
117.000000 24.000000 .
122.000000 24.000000 W
130.640000 24.000000 e
137.580000 24.000000 w
144.700000 24.000000 a
149.140000 24.000000 l
151.920000 24.000000 k
159.420000 24.000000 a
163.860000 24.000000 l
166.640000 24.000000 o
171.640000 24.000000 n
176.640000 24.000000 g
184.140000 24.000000 t
186.920000 24.000000 h
191.920000 24.000000 e
198.860000 24.000000 w
205.980000 24.000000 a
210.420000 24.000000 l
213.200000 24.000000 l
72.000000 36.000000 t
74.780000 36.000000 o
82.280000 36.000000 t
85.060000 36.000000 a
89.500000 36.000000 k
94.400000 36.000000 e
101.340000 36.000000 t
104.120000 36.000000 h
109.120000 36.000000 e
116.060000 36.000000 a
120.500000 36.000000 i
123.280000 36.000000 r
126.060000 36.000000 .
131.060000 36.000000 T
137.170000 36.000000 h
142.170000 36.000000 e
149.110000 36.000000 w
156.330000 36.000000 e
160.770000 36.000000 e
165.210000 36.000000 d
172.710000 36.000000 l
175.490000 36.000000 i
178.270000 36.000000 e
182.710000 36.000000 s
189.100000 36.000000 w
196.220000 36.000000 a
200.660000 36.000000 i
203.440000 36.000000 t
206.220000 36.000000 i
209.000000 36.000000 n
214.000000 36.000000 g
72.000000 48.000000 a
76.440000 48.000000 n
81.440000 48.000000 d
88.940000 48.000000 t
91.720000 48.000000 h
96.720000 48.000000 e
103.660000 48.000000 w
110.780000 48.000000 a
115.220000 48.000000 t
118.000000 48.000000 e
122.440000 48.000000 r
128.270000 48.000000 t
131.050000 48.000000 u
136.050000 48.000000 r
139.380000 48.000000 n
144.380000 48.000000 s
148.270000 48.000000 .
153.270000 48.000000 T
159.380000 48.000000 h
164.380000 48.000000 e
171.320000 48.000000 b
176.320000 48.000000 o
181.320000 48.000000 a
185.760000 48.000000 t
188.540000 48.000000 s
194.930000 48.000000 w
202.050000 48.000000 a
206.490000 48.000000 i
209.270000 48.000000 t
72.000000 60.000000 a
76.440000 60.000000 l
79.220000 60.000000 l
84.500000 60.000000 a
88.940000 60.000000 l
91.720000 60.000000 o
96.720000 60.000000 n
101.720000 60.000000 g
109.220000 60.000000 t
112.000000 60.000000 h
117.000000 60.000000 e
123.940000 60.000000 h
128.940000 60.000000 a
133.380000 60.000000 r
136.710000 60.000000 b
141.710000 60.000000 o
146.710000 60.000000 u
151.710000 60.000000 r
157.540000 60.000000 t
160.320000 60.000000 o
167.820000 60.000000 g
172.820000 60.000000 o
180.320000 60.000000 o
185.320000 60.000000 u
190.320000 60.000000 t
195.600000 60.000000 a
200.040000 60.000000 g
204.990000 60.000000 a
209.430000 60.000000 i
212.210000 60.000000 n
217.210000 60.000000 .
type star
240.000000 84.000000 *
265.000000 84.000000 *
290.000000 84.000000 *
