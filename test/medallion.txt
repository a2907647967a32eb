# Its seams end against many loose corners, which makes it hard to search.
block 5185 5184
p0: 0,1728 0,0 1728,0
p1: 3456,0 5184,0 5184,1728
p2: 5184,3456 5184,5184 3456,5184
p3: 1728,5184 0,5184 0,3456
p4: 0,2304 0,1728 576,1152
p5: 1152,576 1728,0 2304,0
p6: 2880,0 3456,0 4032,576
p7: 4608,1152 5184,1728 5184,2304
p8: 5184,2880 5184,3456 4608,4032
p9: 4032,4608 3456,5184 2880,5184
p10: 2304,5184 1728,5184 1152,4608
p11: 576,4032 0,3456 0,2880
p12: 0,2496 0,2304 192,1920
p13: 384,1536 576,1152 768,960
p14: 960,768 1152,576 1536,384
p15: 1920,192 2304,0 2496,0
p16: 2688,0 2880,0 3264,192
p17: 3648,384 4032,576 4224,768
p18: 4416,960 4608,1152 4800,1536
p19: 4992,1920 5184,2304 5184,2496
p20: 5184,2688 5184,2880 4992,3264
p21: 4800,3648 4608,4032 4416,4224
p22: 4224,4416 4032,4608 3648,4800
p23: 3264,4992 2880,5184 2688,5184
p24: 2496,5184 2304,5184 1920,4992
p25: 1536,4800 1152,4608 960,4416
p26: 768,4224 576,4032 384,3648
p27: 192,3264 0,2880 0,2688
p28: 2208,96 2496,0 2688,0 2976,96
p29: 2616,96 2976,96 3264,192 3648,384 3936,576 2616,576
p30: 2592,96 2616,96 2616,576 2592,576
p31: 1248,576 1536,384 1920,192 2208,96 2592,96 2592,576
p32: 2616,576 3936,576 4224,768 4416,960 4608,1248 2616,1248
p33: 2592,576 2616,576 2616,1248 2592,1248
p34: 2544,576 2592,576 2592,1248 2544,1248
p35: 2520,576 2544,576 2544,1248 2520,1248
p36: 576,1248 768,960 960,768 1248,576 2520,576 2520,1248
p37: 2616,1248 4608,1248 4800,1536 4992,1920 5088,2208 2616,2208
p38: 2592,1248 2616,1248 2616,2208 2592,2208
p39: 2520,1248 2592,1248 2592,2208 2520,2208
p40: 96,2208 192,1920 384,1536 576,1248 2520,1248 2520,2208
p41: 0,2496 96,2208 5088,2208 5184,2496 5184,2688 5088,2976 96,2976 0,2688
p42: 5088,2976 4992,3264 4800,3648 4608,3936 2616,3936 2616,2976
p43: 2616,3936 2544,3936 2544,2976 2616,2976
p44: 2544,3936 2520,3936 2520,2976 2544,2976
p45: 2520,3936 576,3936 384,3648 192,3264 96,2976 2520,2976
p46: 4608,3936 4416,4224 4224,4416 3936,4608 2664,4608 2664,3936
p47: 2664,4608 2592,4608 2592,3936 2664,3936
p48: 2592,4608 2544,4608 2544,3936 2592,3936
p49: 2544,4608 1248,4608 960,4416 768,4224 576,3936 2544,3936
p50: 3936,4608 3648,4800 3264,4992 2976,5088 2664,5088 2664,4608
p51: 2664,5088 2640,5088 2640,4608 2664,4608
p52: 2640,5088 2616,5088 2616,4608 2640,4608
p53: 2616,5088 2568,5088 2568,4608 2616,4608
p54: 2568,5088 2208,5088 1920,4992 1536,4800 1248,4608 2568,4608
p55: 2976,5088 2688,5184 2640,5184 2640,5088
p56: 2640,5184 2592,5184 2592,5088 2640,5088
p57: 2592,5184 2520,5184 2520,5088 2592,5088
p58: 2520,5184 2496,5184 2208,5088 2520,5088
p59: 5184,0 5185,0 5185,5184 5184,5184
