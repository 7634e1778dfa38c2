import ./home { Daemon, hall, study }

test "night begins and ends in one room, and a repeat means nothing" {
  var daemon = Daemon()
  expect not daemon.status(study).is_night
  for _ in 0..2 {
    daemon.report(1m, :night_began(study))
    expect daemon.status(study).is_night and not daemon.status(hall).is_night
  }

  daemon.report(2m, :night_ended(hall))
  expect daemon.status(study).is_night
  for _ in 0..2 {
    daemon.report(3m, :night_ended(study))
    expect not daemon.status(study).is_night
  }
}

test "neither is a sign of anyone" {
  var daemon = Daemon()
  daemon.report(0s, :motion(study))
  for room in [hall, study] { daemon.report(5m, :night_began(room)) }
  for room in [hall, study] { daemon.report(6m, :night_ended(room)) }
  expect daemon.status(hall).presence == :empty
  expect daemon.commands(study) == [(0s, 80), (9m + 30s, 20), (10m, 0)]
  expect daemon.commands(hall) == []
}
