18:00:02 hall 80%
18:01:35 hall 20%
18:02:05 hall 0%
18:20:00 study 80%
18:20:10 study 80%
19:00:08 hall 80%
19:00:15 lounge 80%
19:01:38 study 20%
19:01:45 hall 20%
19:02:08 study 0%
19:02:15 hall 0%
19:09:45 lounge 20%
19:09:47 lounge 80%
19:45:00 lounge 0%
