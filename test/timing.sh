# Runs the program on the file named job, saves what it prints in the file named out, and prints how
# many milliseconds of processor time it took. Unlike the clock's, those hardly depend on the load.
milliseconds() (
  "$PROGRAM" job "$@" > out || exit
  times > spent
  awk -F '[ms ]+' 'NR == 2 { printf "%d\n", 1000 * (60 * ($1 + $3) + $2 + $4) }' spent
)
