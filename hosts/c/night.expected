00:05:00 bedroom 80%
00:17:00 bedroom 0%
00:17:05 bedroom 40%
03:00:05 hall 10%
03:02:35 hall 3%
03:03:05 hall 0%
07:20:00 bedroom 80%
07:29:30 bedroom 20%
07:30:00 bedroom 0%
