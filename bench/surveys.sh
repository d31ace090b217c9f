#!/bin/sh
# Writes four drone surveys of 10 million points each, 0.xyz to 3.xyz, in the current folder. They
# take 1.2 GB, and are the load that README.md's times were measured on.
set -eu

# Prints eight winding strips, each 20 m wide and 4 km long, in zigzag scan lines. Each date has its
# own 300 mounds and hollows, 3 cm of noise, and a stray high point in every 2,000.
survey() {
  awk -v date="$1" 'BEGIN {
    srand(date + 1)
    for (strip = 0; strip < 8; strip++) for (line = 0; line < 16000; line++) {
      edge = 60 * sin(line / 700 + strip) + 9 * sin(line / 130) + 1.2 * sin(line / 300 + 2 * date)
      mound = 104 * int(line / 416) + 13 + 26 * date
      rise = (int(line / 416) + strip) % 2 ? 0.2 : -0.2
      for (point = 0; point < 80; point++) {
        along = (line + rand()) / 4
        across = ((line % 2 ? 79 - point : point) + rand()) / 4
        z = -0.8 + 1.5 * sin(along / 400 + strip) + 0.2 * sin((edge + across) / 15)
        z += 0.03 * sqrt(-2 * log(1 - rand() * 0.999999)) * cos(6.2831853 * rand())
        if ((along - mound) ^ 2 + (across - 10) ^ 2 < 25) z += rise
        if (rand() < 0.0005) z += 1 + 19 * rand()
        x = 270000 + 5000 * strip + (strip % 2 ? along : edge + across)
        y = 3930000 + 5000 * (strip * 3 % 8) + (strip % 2 ? edge + across : along)
        printf "%.3f %.3f %.3f\n", x, y, z
      }
    }
  }'
}

for date in 0 1 2 3; do survey $date > $date.xyz & done
wait
