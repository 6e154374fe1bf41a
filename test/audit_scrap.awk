# audit scrap -v done=N JOB OUTPUT REST
#
# Follows a printed plan as a builder would who throws out just what it calls scrap. REST is what
# `--after N` printed, and has to list just the steel that the builder has after that stage.

FILENAME == ARGV[1] && $1 == "scrap" { scrap = $2 }
FILENAME != ARGV[2] {
  if ($1 == "offcut") owe("offcuts " $2 " " $3, (FILENAME == ARGV[1] ? 1 : -1) * (NF > 3 ? $4 : 1))
  next
}

/^Stage / { stage++ }

# A row of the lengths to keep.
NF == 6 && $3 == "mm" && $5 == "mm" && $4 < scrap { owe("short ends " $2 " " $4 " in stage " stage, -$1) }

# A diagram's heading, and its end.
$3 == "steel:" {
  gsub(",", "", $4)
  diameter = $1; bars = $4
  if ($5 != "new" && stage <= done) owe("offcuts " diameter " " $(NF - 1), -bars)
}
/^  [0-9]+ mm (scrap|left over)/ {
  kept = $3 == "scrap" ? 0 : NF > 4 ? $6 + 0 : bars
  if (NF > 4 && kept + $8 != bars) complain("wrong number of ends, at line " FNR)
  if ($1 < scrap) owe("short ends " diameter " " $1 " in stage " stage, kept)
  else if (kept != bars) complain("a long end is thrown out, at line " FNR)
  if (stage <= done) owe("offcuts " diameter " " $1, kept)
}

END { finish() }
