# Twelve panels on one 6A supply, which is enough for three of them at full load.
limit 6A
coil 250mA
pulse 1ms
turn 70ms
panel 28x16 repeat 4x3 dots 8
