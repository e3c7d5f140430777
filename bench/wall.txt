# 256 panels, which make a wall of 448x256 dots.
limit 400A
coil 250mA
pulse 1ms
turn 70ms
panel 28x16 repeat 16x16 dots 8
