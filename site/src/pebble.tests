import ./helpers { at }

expect Pebble { stance: :middle, target: at(0, 10) }.forward() == Step { x: 0, y: -3 }
expect Pebble { stance: :left, target: at(0, 10) }.forward() == Step { x: 3, y: -2 }
expect Pebble { stance: :right, target: at(0, 10) }.forward() == Step { x: -3, y: -2 }
expect Pebble { stance: :left, target: at(0, 26) }.forward() == Step { x: 3, y: 0 }
