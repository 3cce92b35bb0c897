# Functions that draw training scenes. They have their own random numbers, so that every awk draws
# the same ones.

# Prints a square scene, given its side, a seed, and awk statements that fill in h[x, y].
draw() {
  awk -v side="$1" -v seed="$2" "
    function between(low, high) {
      seed = (seed * 16807) % 2147483647
      return low + int(seed / 64) % (high - low + 1)
    }
    function fill(left, top, width, depth, height,  x, y) {
      for (y = top; y < top + depth; y++) for (x = left; x < left + width; x++) h[x, y] = height
    }
    BEGIN {
      $3
      for (y = 0; y < side; y++) {
        for (x = 0; x < side; x++) printf \"%s \", (x + y == 0 ? \"S\" : h[x, y] + 0)
        print \"\"
      }
    }"
}

town() {
  draw "$1" "$2" 'for (y = 0; y < side; y += 8) for (x = 0; x < side; x += 8) {
    width = between(3, 5); depth = between(3, 5)
    left = x + between(1, 7 - width); top = y + between(1, 7 - depth)
    fill(left, top, width, depth, between(3, 10))
  }'
}

# Takes a seed, and maybe the side.
rough() {
  draw "${2:-30}" "$1" 'for (y = 1; y < side - 1; y++) for (x = 1; x < side - 1; x++) {
    h[x, y] = between(0, 6)
  }'
}

# May take the side, and the pillars' height.
hall() {
  draw "${1:-32}" 1 "for (y = 2; y < side; y += 4) for (x = 2; x < side; x += 4) h[x, y] = ${2:-6}"
}

castle() {
  draw 64 1 'fill(4, 4, 56, 56, 6); fill(6, 6, 52, 52, 0); fill(30, 4, 4, 2, 0)
    fill(4, 4, 5, 5, 10); fill(55, 4, 5, 5, 10); fill(4, 55, 5, 5, 10); fill(55, 55, 5, 5, 10)
    fill(26, 26, 13, 13, 16)'
}

cramped() {
  draw 4 1 "h[2, 2] = $1"
}

pillars() {
  draw "$1" 1 "for (y = 1; y < side; y += 2) for (x = 1; x < side; x += 2) h[x, y] = $2"
}

# A slope with pillars on it. Takes the side, a seed, and how far a pillar may stand above the slope.
hillside() {
  draw "$1" "$2" "for (y = 0; y < side; y++) for (x = 0; x < side; x++) {
    h[x, y] = x + y + (x % 2 && y % 2 ? between(2, $3) : 0)
  }"
}

# A tower on every fifth column or so. Takes the side, a seed, and the greatest height.
thicket() {
  draw "$1" "$2" "for (y = 0; y < side; y++) for (x = 0; x < side; x++) {
    if (x + y > 2 && between(1, 5) == 1) h[x, y] = between(2, $3)
  }"
}

# Puts the scene on standard input on rolling hills, which are up to 8 high.
on_hills() {
  awk 'function wave(at, step) { at = int(at / step) % 8; return at < 4 ? at : 8 - at }
    { for (x = 1; x <= NF; x++) if ($x != "S") $x += wave(x - 1, 5) + wave(NR - 1, 3); print }'
}
