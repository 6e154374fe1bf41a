# What the scripts in this folder share. Each reads it with `. "$(dirname "$0")/helpers.sh"`.
here=$(dirname "$0")

# Prints a job from a generator in bench/. Takes its name, a seed and any other options for awk.
draw() (
  generator=$1
  seed=$2
  shift 2
  awk -v seed="$seed" "$@" -f "$here/../bench/random.awk" -f "$here/../bench/$generator.awk"
)

# Copies a job from standard input, with its piece lines dealt out to six stages.
in_six_stages() {
  awk '
    $1 == "piece" { stage = pieces++ % 6; lines[stage] = lines[stage] "\n" $0; next }
    { print }
    END { for (stage = 0; stage in lines; stage++) print "stage floor " stage lines[stage] }'
}

# Runs audit_$1.awk, where $1 is plan, stages or scrap. Each of those says what else it takes.
audit() (
  subject=$1
  shift
  awk -f "$here/audit_common.awk" -f "$here/audit_$subject.awk" "$@"
)
