# Someone comes home, and goes to the study.
18:00:02 motion hall
18:00:20 motion study
