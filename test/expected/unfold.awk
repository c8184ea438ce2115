# Spells out one of the reports in this folder, just as the program should print it. They're kept
# short by ranges: "v{1..3}" stands for v1, v2 and v3 in a list of other suspects. Any other line
# with ranges stands for a line for each number, and its ranges count up together.

# How many names or lines the text stands for.
function count(text,  ends) {
  if (!match(text, /[{][0-9.]+[}]/)) return 1
  split(substr(text, RSTART + 1, RLENGTH - 2), ends, /[.][.]/)
  return ends[2] - ends[1] + 1
}

# One of those, counting from 0.
function nth(text, n,  first) {
  while (match(text, /[{][0-9.]+[}]/)) {
    first = int(substr(text, RSTART + 1))
    text = substr(text, 1, RSTART - 1) (first + n) substr(text, RSTART + RLENGTH)
  }
  return text
}

# Wraps the list of other suspects, which has room for 90 characters after its indent.
function add_word(word) {
  if (length(row " " word) > 90) end_row()
  row = (row == "" ? word : row " " word)
}

function end_row() {
  print indent row
  indent = "          "
  row = ""
}

row != "" && !/^          / { end_row() }

/^      Other suspects:/ { indent = "      " }

/^      Other suspects:/ || row != "" {
  for (field = 1; field <= NF; field++) {
    names = count($field)
    for (n = 0; n < names; n++) {
      add_word(nth($field, n) (n < names - 1 && $field !~ /,$/ ? "," : ""))
    }
  }
  next
}

{ for (n = 0; n < count($0); n++) print nth($0, n) }
