# The scene that the large_*.sh scripts share: a loop of a minute, with a key every half second.

# Prints a chain of 24 joints that's named $1, with a stiffness of $2, and a comma after it.
chain() {
  printf '{"name": "%s", "parent": "body", "length": 200, "stiffness": %s,' "$1" "$2"
  printf ' "fill": "orange", "bends": [180%s]},' "$(printf ', 2%.0s' $(seq 23))"
}

# write_scene CHAINS LEAP TURN [SOLIDS]
# Writes scene.json, whose body leaps by under LEAP pixels, and turns by under TURN degrees.
write_scene() {
  keys=$(for beat in $(seq 0 119); do
    printf '{"frame": %s, "bones": {"body": {"y": %s, "angle": %s}}},' \
      $((beat * 12)) $((beat * 37 % $2)) $((beat * 11 % $3))
  done)
  cat > scene.json <<END
{"width": 800, "height": 600, "frames": 1440, "chains": [${1%,}], "keys": [${keys%,}],
 "bones": [{"name": "body", "at": [400, 300], "solids": [${4:-}]}]}
END
}
