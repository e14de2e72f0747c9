# What large.sh and trim.sh share.

# Prints a lattice of $1 by $2 joints, with $3 diagonals in each panel and no supports. Each joint
# is up to $4 off its place, which makes the exact numbers very long.
lattice() {
  awk -v width="$1" -v height="$2" -v diagonals="$3" -v play="$4" '
    function offset() { seed = (seed * 75 + 74) % 65537; return seed % (play + 1) }
    function bar(a, b, c, d) { print "bar n" a "_" b " n" c "_" d }
    BEGIN {
      for (i = 0; i < width; i++) for (j = 0; j < height; j++) {
        print "joint n" i "_" j, i * 4000 + offset(), j * 3000 + offset()
        if (i > 0) bar(i - 1, j, i, j)
        if (j > 0) bar(i, j - 1, i, j)
        if (i > 0 && j > 0 && diagonals > 0) bar(i - 1, j - 1, i, j)
        if (i > 0 && j > 0 && diagonals > 1) bar(i, j - 1, i - 1, j)
      }
    }'
}

# Runs the program with the arguments from $4 on, and saves its report in the file out. It has to
# exit with code $3, within $2 seconds of processor time. $1 names the frame in any complaint.
run_soon() {
  name=$1 seconds=$2 expected_code=$3
  shift 3
  code=0
  (ulimit -t "$seconds" && exec "$PROGRAM" "$@") > out || code=$?
  if [ "$code" != "$expected_code" ]; then
    echo "$name: expected exit code $expected_code in time, but got $code"
    exit 1
  fi
}
