# Someone comes home, shuts the study door, and reads for an hour without moving.
# The study needs no light until dusk. The switches echo each command that reaches them.
# The lounge's dimmer rounds down, and answers 80 with 79.
17:55:00 close front
17:55:00 open study
17:55:00 open bedroom
17:55:00 switch hall 0
17:55:00 switch study 0
17:55:00 switch lounge 0
17:55:00 switch bedroom 0
17:55:00 daylight study 400
18:00:00 open front
18:00:02 motion hall
18:00:03 switch hall 80
18:00:05 close front
18:00:20 motion study
18:00:25 close study
18:00:30 motion study
18:01:36 switch hall 20
18:02:06 switch hall 0

# The radio loses the command at dusk, so only its resend echoes.
18:20:00 daylight study 90
18:20:11 switch study 80
19:00:00 motion study
19:00:05 open study
19:00:08 motion hall
19:00:09 switch hall 80

# They sit down in the lounge, and wave when it dims. The dimming echoes only after the wave.
19:00:15 motion lounge
19:00:16 switch lounge 79
19:01:39 switch study 20
19:01:46 switch hall 20
19:02:09 switch study 0
19:02:16 switch hall 0
19:09:47 motion lounge
19:09:49 switch lounge 19
19:09:50 switch lounge 79

# They turn it down by hand for a film, and it stays that way until the lounge empties.
19:20:00 switch lounge 5
19:30:00 motion lounge
19:45:01 switch lounge 0
