# audit plan JOB OUTPUT
#
# Checks a printed plan against its job, as a builder would with a pencil. The job has to give its
# kerf, and can't have a comment at the end of a line. A bar that's on sale twice costs the less.

NR == FNR {
  if ($1 == "kerf") kerf = $2
  if ($1 == "bar" && (!(($2 " " $3) in price) || $4 < price[$2 " " $3])) price[$2 " " $3] = $4
  if ($1 == "bar") on_sale[$2] = on_sale[$2] " " $3
  if ($1 == "offcut") on_hand[$2 " " $3] += (NF > 3 ? $4 : 1)
  if ($1 == "piece") needed[$2 " " $3 name_from(5)] += $4
  lines[$1 " " $2 " " $3 ($1 == "piece" ? name_from(5) : "")]++
  next
}

# A row of the shopping list, and its total.
NF == 7 && $3 == "mm" && $5 == "mm" { bought[$2 " " $4] += $1; cost += $1 * price[$2 " " $4] }
$1 == "Total" { total = $2 }

# A diagram's heading, and then its pieces.
$3 == "steel:" {
  gsub(",", "", $4)
  diameter = $1; bars = $4; bar_length = $(NF - 1); used = -kerf
  if ($5 == "new") bought[diameter " " bar_length] -= bars
  else on_hand[diameter " " bar_length] -= bars
  diagram = ($5 == "new" ? "bar " : "offcut ") diameter " " bar_length
  may_repeat = lines[diagram] > 1; previous = bar_length
}
$2 == "x" {
  needed[diameter " " $3 name_from(5)] -= bars * $1
  used += $1 * ($3 + kerf)
  if (used > bar_length) complain("too much on one bar, at line " FNR)
  if ($3 > previous) complain("a longer piece comes later, at line " FNR)
  previous = $3; diagram = diagram "\n" $0
  if (lines["piece " diameter " " $3 name_from(5)] > 1) may_repeat = 1
}

# The end of a diagram. Two may look the same only if they come from lines that the job repeats.
/^  ([0-9]+ mm|nothing) left over$/ {
  if (seen[diagram]++ && !may_repeat) complain("a diagram is repeated, at line " FNR)
  left = $1 + 0
  if (left != (used + kerf < bar_length ? bar_length - used - kerf : 0))
    complain("wrong leftover, at line " FNR)
  leftovers[diameter, left] += bars
  if (diagram ~ /^offcut/) offcuts_cut[diameter, bar_length, used, left] = FNR
  else if (fits_a_cheaper_bar()) complain("a cheaper bar would do, at line " FNR)
}

function fits_a_cheaper_bar(    sizes, i) {
  for (i = split(on_sale[diameter], sizes); i > 0; i--)
    if (sizes[i] >= used && price[diameter " " sizes[i]] < price[diameter " " bar_length]) return 1
  return 0
}

# Looks for a leftover, other than the offcut's own, that's shorter than it and holds its pieces.
function is_cut_for_nothing(key,    offcut, room) {
  split(key, offcut, SUBSEP)
  for (room = offcut[3] + 0; room < offcut[2] + 0; room++)
    if ((offcut[1], room) in leftovers && leftovers[offcut[1], room] > (room == offcut[4])) return 1
  return 0
}

END {
  for (key in offcuts_cut)
    if (is_cut_for_nothing(key)) complain("an offcut is cut for nothing, at line " offcuts_cut[key])
  for (key in needed) if (needed[key] != 0) complain("wrong number of " key)
  for (key in bought) if (bought[key] != 0) complain("the list and diagrams differ on " key)
  for (key in on_hand) if (on_hand[key] < 0) complain("too many offcuts of " key)
  if (sprintf("%.2f", cost) != sprintf("%.2f", total)) complain("wrong total")
  finish()
}
