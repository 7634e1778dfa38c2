18:00:02 hall 80%
18:00:20 study 80%
18:03:02 hall 0%
18:10:20 study 0%
