# What the three audits share. `audit` in helpers.sh reads this file before one of them.
function complain(what) { print "audit: " what; failed = 1 }

# The words of the line from this field on, each after a space.
function name_from(first,    i, name) {
  for (i = first; i <= NF; i++) name = name " " $i
  return name
}

# Adds to a count that has to come to 0 in the end.
function owe(what, count) { if ((owed[what] += count) == 0) delete owed[what] }

# Ends the audit, which fails if anything is still owed or there was a complaint.
function finish(    what) {
  for (what in owed) complain("wrong number of " what)
  exit failed
}
