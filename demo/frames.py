"""Prints the demo's 100 frames as PBM. Frames 10 and 75 are titles, which are worth marking."""
import math

WIDTH, HEIGHT = 112, 48
FONT = {
    "F": "##### #.... #.... ####. #.... #.... #....",
    "L": "#.... #.... #.... #.... #.... #.... #####",
    "I": "##### ..#.. ..#.. ..#.. ..#.. ..#.. #####",
    "P": "####. #...# #...# ####. #.... #.... #....",
    "D": "####. #...# #...# #...# #...# #...# ####.",
    "O": ".###. #...# #...# #...# #...# #...# .###.",
    "T": "##### ..#.. ..#.. ..#.. ..#.. ..#.. ..#..",
    "S": ".#### #.... #.... .###. ....# ....# ####.",
}


def title(word, x, y):
    letter, column = divmod((x - 10) // 4, 6)
    row = (y - 10) // 4
    inside = 0 <= letter < len(word) and column < 5 and 0 <= row < 7
    return inside and FONT[word[letter]].split()[row][column] == "#"


def is_bright(frame, x, y):
    if frame <= 15:  # A slanted wipe uncovers the title.
        return title("FLIP", x, y) and x + y < 15 * frame
    if frame <= 50:  # A ball bounces through it, and rubs it out.
        center = 4 * (frame - 18)
        height = 38 - 28 * abs(math.sin((frame - 15) * math.pi / 12))
        return (math.hypot(x - center, y - height) < 9) != (title("FLIP", x, y) and x > center)
    if frame < 75:  # These ripples ask for more than the supply can give.
        distance = math.hypot(x - 55.5, y - 23.5)
        front = 4 * (frame - 50)
        return distance < front and (front - distance) % 20 < 10
    if frame <= 88:
        return not title("DOTS", x, y)
    return not title("DOTS", x, y) and abs(x - 55.5) < 5 * (99 - frame)


for frame in range(1, 101):
    print(f"P1 {WIDTH} {HEIGHT}")
    for y in range(HEIGHT):
        print("".join("0" if is_bright(frame, x, y) else "1" for x in range(WIDTH)))
