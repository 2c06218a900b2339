# A sailing boat, drawn by a visitor who loses the cross three times.

# Rest on the target while the controller learns the sensor's delay.
wait 200

# The hull, the mast and its flag.
move 70 165 600
down
move 220 165 900
curve 212 186 190 192 500
move 104 192 600
curve 80 186 70 165 500
up
move 145 165 500
down
move 145 28 900
move 168 35 300
move 145 42 300
up

# The sails.
move 151 50 200
down
curve 200 90 212 156 900
curve 180 149 151 156 500
curve 160 105 151 50 800
up
move 139 56 200
down
curve 96 100 80 155 900
curve 110 147 139 155 500
curve 132 105 139 56 800
up

# A flick to the sun is too quick for the cross, so flashes have to find the pen.
move 268 30 40
wait 100
down
arc 268 50 360 1000
up
move 268 24 250
down
move 268 14 200
up
move 286 32 250
down
move 293 25 200
up
move 294 50 250
down
move 304 50 200
up
move 286 68 250
down
move 293 75 200
up
move 268 76 250
down
move 268 86 200
up
move 250 68 250
down
move 243 75 200
up
move 242 50 250
down
move 232 50 200
up
move 250 32 250
down
move 243 25 200
up

# The pen is taken away, and comes back far across the dark screen to draw two gulls.
cover
move 26 52 700
uncover
down
curve 36 40 46 54 400
curve 56 38 68 48 400
up
move 66 28 300
down
curve 73 19 80 29 300
curve 87 18 95 25 300
up

# The sea. The pen is covered for one wave, still pressed, and no line crosses the gap.
move 10 203 900
down
curve 25 219 40 203 400
curve 55 219 70 203 400
curve 85 219 100 203 400
curve 115 219 130 203 400
curve 145 219 160 203 400
curve 175 219 190 203 400
curve 205 219 220 203 400
cover
curve 235 219 250 203 400
uncover
curve 265 219 280 203 400
curve 295 219 310 203 400
up
