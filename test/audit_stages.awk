# audit stages JOB OUTPUT
#
# Follows a plan that's printed in stages, as a builder would who keeps only the lengths that it says
# to keep. The job has to give its kerf, and can't have a comment at the end of a line.

NR == FNR {
  if ($1 == "kerf") kerf = $2
  if ($1 == "stage") stages++
  if ($1 == "piece") owe("pieces of " $2 " " $3 name_from(5) " in stage " stages, $4)
  next
}

/^Stage / {
  if ($2 != ++stage ":") complain("wrong heading, at line " FNR)
  split("", leftovers)
}
/^Shopping list/ { table = "new" }
/^Offcuts to use/ { table = "offcut" }
/^Lengths to keep/ { table = "kept" }

$1 == "Total" { sub(/\./, "", $2); owe("cents", stage ? -$2 : $2) }

# A row of a table.
$3 == "mm" && $5 == "mm" {
  steel = table " " $2 " " $4
  if (table == "kept") {
    if ((leftovers[$2, $4] -= $1) < 0 || $6 <= stage) complain("can't be kept, at line " FNR)
    owe(steel " in stage " $6, $1)
  } else {
    owe(steel " in the whole job", stage ? -$1 : $1)
    if (stage) owe(steel " in stage " stage, $1)
  }
}

# A diagram's heading, its pieces and its end.
$3 == "steel:" {
  gsub(",", "", $4)
  diameter = $1; bars = $4; left = $(NF - 1)
  owe(($5 ~ /^offcut/ ? "offcut" : $5) " " diameter " " left " in stage " stage, -bars)
}
$2 == "x" {
  owe("pieces of " diameter " " $3 name_from(5) " in stage " stage, -bars * $1)
  left -= $1 * ($3 + kerf)
}
/^  ([0-9]+ mm|nothing) left over$/ {
  if (left < -kerf) complain("too much on one bar, at line " FNR)
  if ($1 + 0 != (left > 0 ? left : 0)) complain("wrong leftover, at line " FNR)
  leftovers[diameter, left] += bars
}

END { finish() }
