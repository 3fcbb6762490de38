expect Sheet(1.5).size == vec2(45, 30)
expect Sheet(0.1).size == vec2(30, 60)
expect Sheet(1.5).fitted_to(1).size == vec2(45, 45)
expect (Sheet(1.5).reach(door_bearing, 2) - 13).abs() < 0.001
expect (turn_between(3, -3) - 0.283).abs() < 0.001
