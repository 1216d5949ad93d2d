time,valve,temperature
0,35,180.0
5,35,180.1
10,35,179.9
15,35,180.0
20,35,180.1
25,35,180.0
30,35,180.2
35,35,179.9
40,35,180.0
45,35,179.9
50,35,179.9
55,35,180.0
60,35,180.0
65,35,180.1
70,35,180.1
75,35,180.3
80,35,180.1
85,35,179.8
90,35,180.0
95,35,179.9
100,45,179.9
105,45,180.2
110,45,180.0
115,45,179.8
120,45,180.0
125,45,180.1
130,45,180.4
135,45,180.9
140,45,181.5
145,45,182.2
150,45,182.8
155,45,183.4
160,45,184.3
165,45,184.5
170,45,185.1
175,45,185.8
180,45,186.4
185,45,186.7
190,45,187.5
195,45,187.6
200,45,188.1
205,45,188.7
210,45,189.0
215,45,189.4
220,45,189.9
225,45,190.3
230,45,190.6
235,45,190.9
240,45,191.4
245,45,191.6
250,45,191.8
255,45,192.2
260,45,192.2
265,45,192.6
270,45,192.9
275,45,193.1
280,45,193.2
285,45,193.5
290,45,193.6
295,45,193.8
300,45,194.0
305,45,194.4
310,45,194.3
315,45,194.7
320,45,194.8
325,45,194.8
330,45,195.1
335,45,195.2
340,45,195.3
345,45,195.2
350,45,195.5
355,45,195.7
360,45,195.8
365,45,195.9
370,45,196.1
375,45,196.1
380,45,196.3
385,45,196.0
390,45,196.2
395,45,196.0
400,45,196.5
405,45,196.5
410,45,196.8
415,45,196.6
420,45,196.4
425,45,196.9
430,45,196.6
435,45,196.7
440,45,196.9
445,45,197.0
450,45,196.9
455,45,197.1
460,45,196.9
465,45,197.3
470,45,197.2
475,45,197.2
480,45,197.3
485,45,197.3
490,45,197.3
495,45,197.2
500,45,197.3
505,45,197.4
510,45,197.5
515,45,197.4
520,45,197.5
525,45,197.5
530,45,197.6
535,45,197.6
540,45,197.5
545,45,197.5
550,45,197.7
555,45,197.6
560,45,197.6
565,45,198.1
570,45,197.8
575,45,197.8
580,45,197.7
585,45,197.6
590,45,197.9
595,45,197.7
600,45,197.7
605,45,197.9
610,45,197.9
615,45,197.8
620,45,197.8
625,45,198.0
630,45,197.9
635,45,197.7
640,45,197.9
645,45,197.8
650,45,197.8
655,45,197.9
660,45,197.9
665,45,198.1
670,45,197.9
675,45,197.9
680,45,198.0
685,45,197.8
690,45,198.0
695,45,197.9
700,45,198.0
705,45,197.8
710,45,198.0
715,45,197.7
720,45,197.9
725,45,197.9
730,45,198.0
735,45,198.2
740,45,198.1
745,45,197.8
750,45,197.8
755,45,198.1
760,45,198.0
765,45,197.8
770,45,198.0
775,45,197.8
780,45,197.8
785,45,197.8
790,45,197.9
795,45,198.2
