# Someone goes to bed just after midnight, with the door ajar. The switches echo each command.
0:00:00 close front
0:00:00 open study
0:00:00 open bedroom
0:00:00 switch hall 0
0:00:00 switch study 0
0:00:00 switch lounge 0
0:00:00 switch bedroom 0
0:05:00 motion bedroom
0:05:01 switch bedroom 80

# Night begins, which leaves the bedroom's light as it is.
0:06:00 night hall
0:06:00 night study
0:06:00 night lounge
0:06:00 night bedroom

# They turn it down to read, wave it back when it goes out, and then switch off.
0:07:00 switch bedroom 40
0:17:01 switch bedroom 0
0:17:05 motion bedroom
0:17:06 switch bedroom 40
0:25:00 switch bedroom 0

# Turning over lights nothing, and a trip through the hall gets its night level.
1:10:00 motion bedroom
1:45:00 motion bedroom
3:00:00 motion bedroom
3:00:05 motion hall
3:00:06 switch hall 10
3:02:00 motion bedroom
3:02:36 switch hall 3
3:03:06 switch hall 0

# Night ends, and the bedroom stays dark until they move.
6:55:00 motion bedroom
7:00:00 day hall
7:00:00 day study
7:00:00 day lounge
7:00:00 day bedroom
7:20:00 motion bedroom
7:20:01 switch bedroom 80
7:29:31 switch bedroom 20
7:30:01 switch bedroom 0
