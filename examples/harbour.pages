page
154.480 72.000 L
161.590 72.000 o
167.590 72.000 w
179.310 72.000 w
187.530 72.000 a
192.970 72.000 t
196.750 72.000 e
202.190 72.000 r
72.000 96.000 T
78.110 96.000 h
83.110 96.000 e
90.050 96.000 t
92.830 96.000 i
95.610 96.000 d
100.610 96.000 e
107.550 96.000 g
112.550 96.000 o
117.550 96.000 e
121.990 96.000 s
128.380 96.000 o
133.380 96.000 u
138.380 96.000 t
143.660 96.000 a
148.100 96.000 n
153.100 96.000 d
160.600 96.000 l
163.380 96.000 e
167.820 96.000 a
172.060 96.000 v
176.910 96.000 e
181.350 96.000 s
187.740 96.000 t
190.520 96.000 h
195.520 96.000 e
202.460 96.000 h
207.460 96.000 a
211.900 96.000 r
215.230 96.000 b
220.230 96.000 o
225.230 96.000 u
230.230 96.000 r
236.060 96.000 b
241.060 96.000 a
245.500 96.000 r
248.830 96.000 e
253.270 96.000 ,
72.000 108.000 a
78.940 108.000 t
81.720 108.000 r
85.050 108.000 a
89.490 108.000 y
96.990 108.000 o
101.990 108.000 f
107.820 108.000 t
110.600 108.000 y
115.600 108.000 p
120.600 108.000 e
127.540 108.000 t
130.320 108.000 i
133.100 108.000 p
138.100 108.000 p
143.100 108.000 e
147.540 108.000 d
155.040 109.500 o
159.890 109.500 v
164.740 109.500 e
169.180 109.500 r
175.010 108.000 i
177.790 108.000 n
185.290 108.000 t
188.070 108.000 h
193.070 108.000 e
200.010 108.000 m
207.790 108.000 u
212.790 108.000 d
217.790 108.000 .
72.000 120.000 W
80.640 120.000 e
87.580 120.000 w
94.700 120.000 a
99.140 120.000 l
101.920 120.000 k
109.420 120.000 a
113.860 120.000 l
116.640 120.000 o
121.640 120.000 n
126.640 120.000 g
134.140 120.000 t
136.920 120.000 h
141.920 120.000 e
148.860 120.000 w
155.980 120.000 a
160.420 120.000 l
163.200 120.000 l
168.480 120.000 t
171.260 120.000 o
178.760 120.000 t
181.540 120.000 a
185.980 120.000 k
190.880 120.000 e
197.820 120.000 t
200.600 120.000 h
205.600 120.000 e
212.540 120.000 a
216.980 120.000 i
219.760 120.000 r
222.690 120.000 ,
72.000 132.000 a
76.440 132.000 n
81.440 132.000 d
88.940 132.000 w
96.060 132.000 a
100.500 132.000 t
103.280 132.000 c
107.720 132.000 h
115.220 132.000 t
118.000 132.000 h
123.000 132.000 e
129.940 132.000 w
137.160 132.000 e
141.600 132.000 e
146.040 132.000 d
153.540 132.000 l
156.320 132.000 i
159.100 132.000 e
166.040 132.000 w
173.160 132.000 a
177.600 132.000 i
180.380 132.000 t
183.160 132.000 i
185.940 132.000 n
190.940 132.000 g
198.440 132.000 f
201.770 132.000 o
206.770 132.000 r
212.600 132.000 t
215.380 132.000 h
220.380 132.000 e
227.320 132.000 ﬂ
232.880 132.000 o
237.880 132.000 o
242.880 132.000 d
247.880 132.000 .
72.000 156.000 Y
78.120 156.000 o
83.120 156.000 u
88.120 156.000 r
93.950 156.000 f
97.180 156.000 a
101.620 156.000 t
104.400 156.000 h
109.400 156.000 e
113.840 156.000 r
119.670 156.000 s
123.560 156.000 e
128.000 156.000 t
133.280 156.000 t
136.060 156.000 h
141.060 156.000 e
145.500 156.000 s
149.390 156.000 e
156.330 156.000 v
161.180 156.000 e
165.620 156.000 r
168.950 156.000 y
176.450 156.000 w
183.570 156.000 o
188.570 156.000 r
191.900 156.000 d
196.900 156.000 s
203.290 156.000 b
208.290 156.000 y
215.790 156.000 h
220.790 156.000 a
225.230 156.000 n
230.230 156.000 d
235.230 156.000 ,
72.000 168.000 e
76.440 168.000 a
80.880 168.000 c
85.320 168.000 h
92.820 168.000 l
95.600 168.000 e
100.040 168.000 t
102.820 168.000 t
105.600 168.000 e
110.040 168.000 r
115.870 168.000 l
118.650 168.000 i
121.430 168.000 f
124.760 168.000 t
127.540 168.000 e
131.980 168.000 d
139.480 168.000 b
144.480 168.000 a
148.920 168.000 c
153.360 168.000 k
158.360 168.000 w
165.480 168.000 a
169.920 168.000 r
173.250 168.000 d
178.250 168.000 s
184.640 168.000 f
187.970 168.000 r
191.300 168.000 o
196.300 168.000 m
206.580 168.000 i
209.360 168.000 t
212.140 168.000 s
218.530 168.000 c
222.970 168.000 a
227.410 168.000 s
231.300 168.000 e
235.740 168.000 .
72.000 180.000 H
79.220 180.000 e
86.160 180.000 k
91.160 180.000 n
96.160 180.000 e
100.350 180.000 w
110.070 180.000 h
115.070 180.000 o
119.820 180.000 w
129.540 180.000 f
132.770 180.000 a
137.210 180.000 r
143.040 180.000 a
149.980 180.000 c
154.420 180.000 o
159.420 180.000 m
167.200 180.000 m
174.980 180.000 a
181.920 180.000 o
186.920 180.000 u
191.920 180.000 g
196.920 180.000 h
201.920 180.000 t
207.200 180.000 t
209.980 180.000 o
217.480 180.000 s
221.370 180.000 t
224.150 180.000 a
228.590 180.000 n
233.590 180.000 d
238.590 180.000 ,
72.000 192.000 a
76.440 192.000 n
81.440 192.000 d
88.940 192.000 g
93.890 192.000 a
98.130 192.000 v
102.980 192.000 e
109.920 192.000 t
112.700 192.000 o
120.200 192.000 e
124.390 192.000 v
129.240 192.000 e
133.680 192.000 r
137.010 192.000 y
144.510 192.000 s
148.400 192.000 i
151.180 192.000 l
153.960 192.000 e
158.400 192.000 n
163.400 192.000 c
167.840 192.000 e
183.780 192.000 i
186.560 192.000 t
189.340 192.000 s
195.730 192.000 o
200.480 192.000 w
207.700 192.000 n
215.200 192.000 s
219.090 192.000 p
224.090 192.000 a
228.530 192.000 c
232.970 192.000 e
237.410 192.000 .
72.000 216.000 T
77.310 216.000 o
82.310 216.000 d
87.310 216.000 a
91.750 216.000 y
99.250 216.000 I
105.080 216.000 f
108.410 216.000 o
113.410 216.000 u
118.410 216.000 n
123.410 216.000 d
130.910 216.000 h
135.910 216.000 i
138.690 216.000 s
145.080 216.000 a
149.520 216.000 p
154.520 216.000 r
157.850 216.000 o
162.850 216.000 n
170.350 216.000 o
175.350 216.000 n
182.850 216.000 t
185.630 216.000 h
190.630 216.000 e
197.570 216.000 n
202.570 216.000 a
207.010 216.000 i
209.790 216.000 l
212.570 216.000 ,
72.000 228.000 s
75.890 228.000 t
78.670 228.000 i
81.450 228.000 l
84.230 228.000 l
89.510 228.000 h
94.510 228.000 e
98.950 228.000 a
103.190 228.000 v
108.190 228.000 y
115.690 228.000 w
122.910 228.000 i
125.690 228.000 t
128.470 228.000 h
135.970 228.000 a
142.910 228.000 p
147.910 228.000 o
152.910 228.000 c
157.350 228.000 k
162.250 228.000 e
166.690 228.000 t
169.470 228.000 f
172.800 228.000 u
177.800 228.000 l
183.080 228.000 o
188.080 228.000 f
193.910 228.000 l
196.690 228.000 e
201.130 228.000 a
205.570 228.000 d
210.570 228.000 .
72.000 240.000 T
78.110 240.000 h
83.110 240.000 e
90.050 240.000 b
95.050 240.000 o
100.050 240.000 a
104.490 240.000 t
107.270 240.000 s
113.660 240.000 l
116.440 240.000 e
120.880 240.000 a
125.320 240.000 n
132.820 240.000 o
137.670 240.000 v
142.520 240.000 e
146.960 240.000 r
149.890 240.000 ,
154.890 240.000 e
159.330 240.000 a
163.770 240.000 c
168.210 240.000 h
175.710 240.000 w
182.930 240.000 i
185.710 240.000 t
188.490 240.000 h
193.490 240.000 o
198.490 240.000 u
203.490 240.000 t
208.770 240.000 a
215.710 240.000 s
219.600 240.000 a
224.040 240.000 i
226.820 240.000 l
229.600 240.000 ,
72.000 252.000 l
74.780 252.000 i
77.560 252.000 k
82.460 252.000 e
89.400 252.000 l
92.180 252.000 i
94.960 252.000 n
99.960 252.000 e
104.400 252.000 s
110.790 252.000 h
115.790 252.000 e
122.730 252.000 h
127.730 252.000 a
132.170 252.000 d
139.670 252.000 c
144.110 252.000 o
149.110 252.000 m
156.890 252.000 p
161.890 252.000 o
166.890 252.000 s
170.780 252.000 e
175.220 252.000 d
182.720 252.000 b
187.520 252.000 u
192.520 252.000 t
197.800 252.000 n
202.800 252.000 e
206.990 252.000 v
211.840 252.000 e
216.280 252.000 r
222.110 252.000 r
225.440 252.000 e
229.880 252.000 a
234.320 252.000 d
239.320 252.000 .
72.000 276.000 A
78.300 276.000 w
85.420 276.000 a
89.860 276.000 y
97.360 276.000 b
102.360 276.000 e
106.650 276.000 y
111.650 276.000 o
116.650 276.000 n
121.650 276.000 d
129.150 276.000 t
131.930 276.000 h
136.930 276.000 e
143.870 276.000 b
148.870 276.000 a
153.310 276.000 r
159.140 276.000 t
161.920 276.000 h
166.920 276.000 e
173.860 276.000 w
180.980 276.000 a
185.420 276.000 t
188.200 276.000 e
192.640 276.000 r
198.470 276.000 t
201.250 276.000 u
206.250 276.000 r
209.580 276.000 n
214.580 276.000 s
218.470 276.000 .
72.000 288.000 I
75.330 288.000 t
80.610 288.000 l
83.390 288.000 a
87.830 288.000 y
92.830 288.000 s
99.220 288.000 t
102.000 288.000 h
107.000 288.000 e
113.940 288.000 w
121.160 288.000 h
126.160 288.000 o
131.160 288.000 l
133.940 288.000 e
140.880 288.000 p
145.880 288.000 a
150.320 288.000 g
155.320 288.000 e
162.260 288.000 d
167.260 288.000 o
172.010 288.000 w
179.230 288.000 n
186.730 288.000 a
191.170 288.000 g
196.120 288.000 a
200.560 288.000 i
203.340 288.000 n
208.340 288.000 ,
213.340 288.000 a
217.780 288.000 n
222.780 288.000 d
230.280 288.000 l
233.060 288.000 e
237.500 288.000 a
241.940 288.000 r
245.270 288.000 n
250.270 288.000 s
254.160 288.000 .
72.000 324.000 T
78.110 324.000 h
83.110 324.000 i
85.890 324.000 s
93.643 324.000 p
98.643 324.000 o
103.643 324.000 e
108.083 324.000 m
119.726 324.000 w
126.846 324.000 a
131.286 324.000 s
139.039 324.000 s
142.929 324.000 e
147.369 324.000 t
154.012 324.000 b
159.012 324.000 y
167.875 324.000 h
172.875 324.000 a
177.315 324.000 n
182.315 324.000 d
191.178 324.000 a
195.618 324.000 t
202.261 324.000 t
205.041 324.000 h
210.041 324.000 e
218.344 324.000 h
223.344 324.000 a
227.784 324.000 r
231.114 324.000 b
236.114 324.000 o
241.114 324.000 u
246.114 324.000 r
253.307 324.000 p
258.307 324.000 r
261.637 324.000 e
266.077 324.000 s
269.967 324.000 s
273.857 324.000 ,
280.220 324.000 i
283.000 324.000 n
72.000 336.000 t
74.780 336.000 h
79.780 336.000 e
86.764 336.000 t
89.544 336.000 y
94.544 336.000 p
99.544 336.000 e
106.528 336.000 t
109.308 336.000 h
114.308 336.000 a
118.748 336.000 t
124.072 336.000 w
131.292 336.000 e
138.276 336.000 f
141.606 336.000 o
146.606 336.000 u
151.606 336.000 n
156.606 336.000 d
164.150 336.000 t
166.930 336.000 h
171.930 336.000 e
176.370 336.000 r
179.700 336.000 e
184.140 336.000 ,
189.185 336.000 a
193.625 336.000 n
198.625 336.000 d
206.170 336.000 p
211.170 336.000 r
214.500 336.000 i
217.280 336.000 n
222.280 336.000 t
225.060 336.000 e
229.500 336.000 d
237.045 336.000 o
242.045 336.000 n
249.590 336.000 a
256.575 336.000 w
263.795 336.000 e
268.235 336.000 t
273.560 336.000 d
278.560 336.000 a
283.000 336.000 y
72.000 348.000 w
79.220 348.000 h
84.220 348.000 i
87.000 348.000 l
89.780 348.000 e
99.450 348.000 t
102.230 348.000 h
107.230 348.000 e
116.900 348.000 b
121.900 348.000 o
126.900 348.000 a
131.340 348.000 t
134.120 348.000 s
143.240 348.000 w
150.460 348.000 e
154.900 348.000 r
158.230 348.000 e
167.900 348.000 o
172.900 348.000 u
177.900 348.000 t
180.680 348.000 .
188.410 348.000 T
194.520 348.000 h
199.520 348.000 e
209.190 348.000 l
211.970 348.000 a
216.410 348.000 s
220.300 348.000 t
228.310 348.000 w
235.430 348.000 o
240.430 348.000 r
243.760 348.000 d
253.990 348.000 w
261.110 348.000 a
265.550 348.000 s
274.670 348.000 l
277.450 348.000 e
281.890 348.000 f
285.220 348.000 t
72.000 360.000 w
79.220 360.000 h
84.220 360.000 e
88.660 360.000 r
91.990 360.000 e
98.930 360.000 t
101.710 360.000 h
106.710 360.000 e
113.650 360.000 w
120.770 360.000 a
125.210 360.000 t
127.990 360.000 e
132.430 360.000 r
138.260 360.000 p
143.260 360.000 u
148.260 360.000 t
153.540 360.000 i
156.320 360.000 t
159.100 360.000 .
134.380 457.678 a
214.666 397.094 d
168.981 459.157 r
196.270 462.014 i
224.266 388.588 f
230.754 381.725 t
