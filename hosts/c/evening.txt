# Someone comes home, shuts the study door, and reads for an hour without moving.
# The study needs no light until dusk.
17:55:00 close front
17:55:00 open study
17:55:00 switch hall 0
17:55:00 switch study 0
17:55:00 switch lounge 0
17:55:00 daylight study 400
18:00:00 open front
18:00:02 motion hall
18:00:05 close front
18:00:20 motion study
18:00:25 close study
18:00:30 motion study
18:20:00 daylight study 90
19:00:00 motion study
19:00:05 open study
19:00:08 motion hall

# They sit down in the lounge, and wave when it dims. The dimming echoes only after the wave.
19:00:15 motion lounge
19:09:47 motion lounge
19:09:49 switch lounge 20

# They turn it down by hand for a film, and it stays that way until the lounge empties.
19:20:00 switch lounge 5
19:30:00 motion lounge
