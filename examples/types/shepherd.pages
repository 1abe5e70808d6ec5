page
type title
72.000 85.000 T
85.340 85.000 h
96.460 85.000 e
110.340 85.000 S
121.460 85.000 h
132.580 85.000 e
141.460 85.000 p
152.580 85.000 h
163.700 85.000 e
172.580 85.000 r
181.460 85.000 d
197.580 85.000 a
207.580 85.000 n
218.700 85.000 d
234.820 85.000 t
241.480 85.000 h
252.600 85.000 e
266.480 85.000 S
277.600 85.000 h
288.720 85.000 e
297.600 85.000 e
306.480 85.000 p
type epigraph
72.000 111.000 f
73.946 111.000 o
77.446 111.000 r
81.919 111.000 h
85.419 111.000 e
90.277 111.000 h
93.777 111.000 e
96.885 111.000 a
100.385 111.000 r
103.038 111.000 s
107.511 111.000 t
109.457 111.000 h
112.957 111.000 e
117.815 111.000 l
119.761 111.000 a
123.261 111.000 m
128.315 111.000 b
131.815 111.000 s
134.538 111.000 ,
138.038 111.000 a
141.538 111.000 n
145.038 111.000 d
150.288 111.000 h
153.788 111.000 e
158.646 111.000 h
162.146 111.000 e
165.254 111.000 a
168.754 111.000 r
171.407 111.000 s
175.880 111.000 t
177.826 111.000 h
181.326 111.000 e
186.184 111.000 e
189.187 111.000 w
193.856 111.000 e
196.964 111.000 s
201.437 111.000 r
203.901 111.000 e
207.009 111.000 p
210.509 111.000 l
212.455 111.000 y
type plain
72.000 137.000 H
79.220 137.000 o
83.970 137.000 w
93.690 137.000 s
97.580 137.000 w
104.800 137.000 e
109.240 137.000 e
113.680 137.000 t
118.960 137.000 i
121.740 137.000 s
128.130 137.000 t
130.910 137.000 h
135.910 137.000 e
142.850 137.000 s
146.740 137.000 h
151.740 137.000 e
156.180 137.000 p
161.180 137.000 h
166.180 137.000 e
170.620 137.000 r
173.950 137.000 d
178.950 137.000 '
181.730 137.000 s
188.120 137.000 s
192.010 137.000 w
199.230 137.000 e
203.670 137.000 e
208.110 137.000 t
213.390 137.000 l
216.170 137.000 o
221.170 137.000 t
223.950 137.000 !
72.000 150.000 F
77.560 150.000 r
80.890 150.000 o
85.890 150.000 m
96.170 150.000 t
98.950 150.000 h
103.950 150.000 e
110.890 150.000 m
118.670 150.000 o
123.670 150.000 r
127.000 150.000 n
134.500 150.000 t
137.280 150.000 o
144.780 150.000 t
147.560 150.000 h
152.560 150.000 e
159.500 150.000 e
163.690 150.000 v
168.540 150.000 e
172.980 150.000 n
177.980 150.000 i
180.760 150.000 n
185.760 150.000 g
193.260 150.000 h
198.260 150.000 e
205.200 150.000 s
209.090 150.000 t
211.870 150.000 r
215.200 150.000 a
219.640 150.000 y
224.640 150.000 s
228.530 150.000 ;
72.000 163.000 H
79.220 163.000 e
86.160 163.000 s
90.050 163.000 h
95.050 163.000 a
99.490 163.000 l
102.270 163.000 l
107.550 163.000 f
110.880 163.000 o
115.880 163.000 l
118.660 163.000 l
121.440 163.000 o
126.190 163.000 w
135.910 163.000 h
140.910 163.000 i
143.690 163.000 s
150.080 163.000 s
153.970 163.000 h
158.970 163.000 e
163.410 163.000 e
167.850 163.000 p
type italic
175.350 163.000 a
180.350 163.000 l
183.130 163.000 l
188.410 163.000 t
191.190 163.000 h
196.190 163.000 e
203.130 163.000 d
208.130 163.000 a
213.130 163.000 y
type plain
217.570 163.000 ,
72.000 176.000 A
79.220 176.000 n
84.220 176.000 d
91.720 176.000 h
96.720 176.000 i
99.500 176.000 s
105.890 176.000 t
108.670 176.000 o
113.670 176.000 n
118.670 176.000 g
123.670 176.000 u
128.670 176.000 e
135.610 176.000 s
139.500 176.000 h
144.500 176.000 a
148.940 176.000 l
151.720 176.000 l
157.000 176.000 b
162.000 176.000 e
168.940 176.000 f
172.070 176.000 i
174.850 176.000 l
177.630 176.000 l
180.410 176.000 e
184.850 176.000 d
192.350 176.000 w
199.570 176.000 i
202.350 176.000 t
205.130 176.000 h
212.630 176.000 p
217.630 176.000 r
220.960 176.000 a
225.400 176.000 i
228.180 176.000 s
232.070 176.000 e
236.510 176.000 .
type italic
72.000 202.000 F
77.060 202.000 o
82.060 202.000 r
88.450 202.000 h
93.450 202.000 e
100.390 202.000 h
105.390 202.000 e
109.830 202.000 a
114.830 202.000 r
118.620 202.000 s
125.010 202.000 t
127.790 202.000 h
132.790 202.000 e
139.730 202.000 l
142.510 202.000 a
147.510 202.000 m
154.730 202.000 b
159.730 202.000 s
166.120 202.000 a
171.120 202.000 n
176.120 202.000 d
183.620 202.000 t
186.400 202.000 h
191.400 202.000 e
195.840 202.000 i
198.620 202.000 r
205.010 202.000 i
207.790 202.000 n
212.790 202.000 n
217.790 202.000 o
222.790 202.000 c
227.230 202.000 e
231.670 202.000 n
236.670 202.000 t
241.950 202.000 c
246.390 202.000 a
251.390 202.000 l
254.170 202.000 l
256.950 202.000 ,
72.000 215.000 A
78.110 215.000 n
83.110 215.000 d
90.610 215.000 h
95.610 215.000 e
102.550 215.000 h
107.550 215.000 e
111.990 215.000 a
116.990 215.000 r
120.780 215.000 s
127.170 215.000 t
129.950 215.000 h
134.950 215.000 e
141.890 215.000 e
146.180 215.000 w
152.850 215.000 e
157.290 215.000 s
163.680 215.000 a
168.680 215.000 n
173.680 215.000 d
181.180 215.000 t
183.960 215.000 h
188.960 215.000 e
193.400 215.000 i
196.180 215.000 r
202.570 215.000 t
205.350 215.000 e
209.790 215.000 n
214.790 215.000 d
219.790 215.000 e
224.230 215.000 r
230.620 215.000 r
234.140 215.000 e
238.580 215.000 p
243.580 215.000 l
246.360 215.000 y
250.800 215.000 ;
type plain
72.000 228.000 H
79.220 228.000 e
86.160 228.000 i
88.940 228.000 s
95.330 228.000 w
102.450 228.000 a
106.890 228.000 t
109.670 228.000 c
114.110 228.000 h
119.110 228.000 f
122.440 228.000 u
127.440 228.000 l
132.720 228.000 w
139.940 228.000 h
144.940 228.000 i
147.720 228.000 l
150.500 228.000 e
157.440 228.000 t
160.220 228.000 h
165.220 228.000 e
169.510 228.000 y
177.010 228.000 a
181.450 228.000 r
184.780 228.000 e
191.720 228.000 i
194.500 228.000 n
202.000 228.000 p
207.000 228.000 e
211.440 228.000 a
215.880 228.000 c
220.320 228.000 e
224.760 228.000 ,
72.000 241.000 F
77.410 241.000 o
82.410 241.000 r
88.240 241.000 t
91.020 241.000 h
96.020 241.000 e
100.310 241.000 y
107.810 241.000 k
112.810 241.000 n
117.810 241.000 o
122.560 241.000 w
132.280 241.000 w
139.500 241.000 h
144.500 241.000 e
148.940 241.000 n
156.440 241.000 t
159.220 241.000 h
164.220 241.000 e
168.660 241.000 i
171.440 241.000 r
177.270 241.000 s
181.160 241.000 h
186.160 241.000 e
190.600 241.000 p
195.600 241.000 h
200.600 241.000 e
205.040 241.000 r
208.370 241.000 d
215.870 241.000 i
218.650 241.000 s
225.040 241.000 n
230.040 241.000 i
232.820 241.000 g
237.820 241.000 h
242.820 241.000 .
page
type title
72.000 85.000 N
86.440 85.000 o
96.440 85.000 t
103.100 85.000 e
111.980 85.000 s
124.760 85.000 o
134.760 85.000 n
150.880 85.000 t
157.540 85.000 h
168.660 85.000 e
182.540 85.000 S
193.660 85.000 h
204.780 85.000 e
213.660 85.000 p
224.780 85.000 h
235.900 85.000 e
244.780 85.000 r
253.660 85.000 d
type plain
72.000 111.000 T
78.110 111.000 h
83.110 111.000 e
90.202 111.000 s
94.092 111.000 h
99.092 111.000 e
103.532 111.000 p
108.532 111.000 h
113.532 111.000 e
117.972 111.000 r
121.302 111.000 d
128.954 111.000 i
131.734 111.000 s
138.276 111.000 n
143.276 111.000 e
147.466 111.000 v
152.316 111.000 e
156.756 111.000 r
type italic
162.737 111.000 u
167.737 111.000 n
type plain
172.737 111.000 w
179.857 111.000 a
184.297 111.000 t
187.077 111.000 c
191.517 111.000 h
196.517 111.000 f
199.847 111.000 u
204.847 111.000 l
210.278 111.000 i
213.058 111.000 n
220.709 111.000 t
223.489 111.000 h
228.489 111.000 i
231.269 111.000 s
237.810 111.000 s
241.700 111.000 o
246.700 111.000 n
251.700 111.000 g
256.700 111.000 ,
72.000 124.000 a
76.440 124.000 n
81.440 124.000 d
89.911 124.000 h
94.911 124.000 e
102.822 124.000 f
106.152 124.000 o
111.152 124.000 l
113.932 124.000 l
116.712 124.000 o
121.462 124.000 w
128.682 124.000 s
136.043 124.000 w
143.263 124.000 h
148.263 124.000 e
152.703 124.000 r
156.033 124.000 e
163.944 124.000 t
166.724 124.000 h
171.724 124.000 e
179.635 124.000 s
183.525 124.000 h
188.525 124.000 e
192.965 124.000 e
197.405 124.000 p
205.876 124.000 l
208.656 124.000 e
213.096 124.000 a
217.536 124.000 d
226.008 124.000 h
231.008 124.000 i
233.788 124.000 m
241.568 124.000 .
247.540 124.000 H
254.760 124.000 e
72.000 137.000 i
74.780 137.000 s
type italic
81.975 137.000 t
84.755 137.000 h
89.755 137.000 e
97.500 137.000 s
101.390 137.000 h
106.390 137.000 e
110.830 137.000 p
115.830 137.000 h
120.830 137.000 e
125.270 137.000 r
128.790 137.000 d
137.095 137.000 a
142.095 137.000 t
148.180 137.000 r
151.700 137.000 e
156.140 137.000 s
160.030 137.000 t
type plain
166.114 137.000 i
168.894 137.000 n
177.198 137.000 t
179.978 137.000 h
184.978 137.000 e
192.722 137.000 e
196.912 137.000 v
201.762 137.000 e
206.202 137.000 n
211.202 137.000 i
213.982 137.000 n
218.982 137.000 g
223.982 137.000 ,
229.786 137.000 a
234.226 137.000 n
239.226 137.000 d
247.530 137.000 h
252.530 137.000 i
255.310 137.000 s
72.000 150.000 p
77.000 150.000 r
80.330 150.000 a
84.770 150.000 i
87.550 150.000 s
91.440 150.000 e
98.380 150.000 i
101.160 150.000 s
107.550 150.000 f
110.880 150.000 o
115.880 150.000 r
121.710 150.000 t
124.490 150.000 h
129.490 150.000 e
136.430 150.000 f
139.760 150.000 l
142.540 150.000 o
147.540 150.000 c
151.980 150.000 k
159.480 150.000 t
162.260 150.000 h
167.260 150.000 a
171.700 150.000 t
176.980 150.000 h
181.980 150.000 e
188.920 150.000 h
193.920 150.000 e
198.360 150.000 a
202.800 150.000 r
206.130 150.000 s
212.520 150.000 a
216.960 150.000 l
219.740 150.000 l
225.020 150.000 t
227.800 150.000 h
232.800 150.000 e
239.740 150.000 d
244.740 150.000 a
249.180 150.000 y
253.530 150.000 .
