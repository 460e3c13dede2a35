expect stop_toward(0.0, -0.4, 11) == 5
expect stop_toward(-0.3, 0.3, 11) == 0
expect stop_toward(0.3, 0.3, 11) == 10
expect stop_toward(0.4, 0.0, 5) == 3
expect stop_toward(0.0, 0.4, 11) is none
expect stop_toward(0.01, 0.01, 11) is none
