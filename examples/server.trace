# A small server's day, for the default zone of 64 pages. Each line is a tick and its pages.

# The program's code (pages 0 to 11) runs throughout, but for a pause from tick 190 to 260.
0 0 1 2 3 4 5 6 7 8 9 10 11
6 0 1 2 3 4 5 6 8 10 11
12 0 2 3 9
18 0 1 2 4 7 9 10
24 0 1 2 3 4 5 8
30 0 1 3 4 6 8
36 1 2 3 4 5 10
42 0 3 4 6 8 9 10
48 0 1 2 4 5
54 0 3 4 5 6 9 10
60 0 1 4 7
66 0 1 2 3 4 5 6 7 9 10
72 0 1 2 5 6 7 9
78 0 1 2 3 4 5 7 8
84 0 1 2 6 7 8
90 0 1 8 11
96 0 1 2 5
102 0 1 2 5 8
108 0 1 2 4
114 0 1 4 10 11
120 1 2 4 7 8
126 0 1 2 4 5
132 0 1 2 3 4 6
138 0 1 2 3 4 5
144 0 1 2 4
150 0 3 4 5 6 7 8
156 0 1 2 3 6
162 0 1 2 3 4 5 7 10
168 0 1 2 6 7 8 11
174 0 3 4 8 9
180 0 2 4 6
186 0 1 2 3 4 5 6 7 8
260 0 1 2 3 4 5 8 11
266 0 1 2 4 5
272 0 1 2 3 4 6 7 8
278 0 1 2 3 4 5 6
284 0 1 2 3 4 5 6 8 9 10
290 0 1 2 3 4
296 1 3 4 10
302 0 4 8 9 10
308 0 2 3 7
314 0 1 3 4 5 7
320 0 1 3 5 6 7 11
326 0 1 2 5 9
332 2 3 6 7 8
338 0 1 3 5 8 11
344 0 1 2 3 4 5 6 8 11
350 1 3 4 5 11
356 0 2 4 5 7
362 0 3 5 11
368 1 2 3 4 7
374 0 1 2 4 5 9 10 11
380 0 1 2 3 4
386 0 1 3 4 7 8 9
392 3 4 9
398 0 3 4 5

# It builds a heap (12 to 39).
4 12 13
6 14 15
8 16 17
10 18 19
12 20 21
14 22 23
16 24 25
18 26 27
20 28 29
22 30 31
24 32 33
26 34 35
28 36 37
30 38 39

# It reads a file (40 to 119), a page a tick: kswapd keeps up, in bursts.
60 40 41
62 42 43
64 44 45
66 46 47
68 48 49
70 50 51
72 52 53
74 54 55
76 56 57
78 58 59
80 60 61
82 62 63
84 64 65
86 66 67
88 68 69
90 70 71
92 72 73
94 74 75
96 76 77
98 78 79
100 80 81
102 82 83
104 84 85
106 86 87
108 88 89
110 90 91
112 92 93
114 94 95
116 96 97
118 98 99
120 100 101
122 102 103
124 104 105
126 106 107
128 108 109
130 110 111
132 112 113
134 114 115
136 116 117
138 118 119

# It goes back to parts of the heap.
144 26 14
149 29 36
154 13 12
159 37 16
164 19 30
169 13 32
174 34 21
179 16 32
184 20 28
189 32 25

# It reads the file again, four pages a tick: kswapd falls behind, and faults stall.
266 40 41 42 43
267 44 45 46 47
268 48 49 50 51
269 52 53 54 55
270 56 57 58 59
271 60 61 62 63
272 64 65 66 67
273 68 69 70 71
274 72 73 74 75
275 76 77 78 79
276 80 81 82 83
277 84 85 86 87
278 88 89 90 91
279 92 93 94 95
280 96 97 98 99
281 100 101 102 103
282 104 105 106 107
283 108 109 110 111
284 112 113 114 115
285 116 117 118 119

# It sweeps the heap, and then looks up a few records in the file.
310 12 13
312 14 15
314 16 17
316 18 19
318 20 21
320 22 23
322 24 25
324 26 27
326 28 29
328 30 31
330 32 33
332 34 35
334 36 37
336 38 39
344 54 52
349 49 78
354 107 114
359 64 89
364 73 68
369 116 40
374 41 108
379 78 98
384 75 80
389 71 100
394 107 70
399 110 71
