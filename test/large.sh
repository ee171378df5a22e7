#!/bin/sh
# Plans far more than a night's work: a SIDE by SIDE grid with three passes along every street.
set -e

grid() {
  awk -v side="$1" '
    function course(is_row, line, link,    at, text) {
      for (at = 0; at < side; at++) {
        text = text (at ? link : "") (is_row ? line "x" at : at "x" line)
      }
      return text
    }

    BEGIN {
      print "start 21:00\ndrive 15 mph\npaint 5 mph\nflush 8 min\nrefill 20 min"
      print "tank white 250 gal\ntank yellow 250 gal"
      for (row = 0; row < side; row++) {
        for (column = 0; column < side; column++) print "corner " row "x" column, column * 400, row * 300
      }
      print "yard 0x0"
      for (is_row = 0; is_row < 2; is_row++) {
        for (line = 0; line < side; line++) {
          name = (is_row ? "Row " : "Column ") line
          is_one_way = line % 2 && line < side - 1
          print "street " name ": " course(is_row, line, is_one_way ? " > " : " - ")
          for (pass = 0; pass < 3; pass++) {
            color = pass ? "white" : "yellow"
            print "pass " name "." pass ": " color ", " course(is_row, line, " ") ", dry 45 min, 16.5 gal/mi"
          }
        }
      }
    }'
}

grid "${SIDE:-40}" > large.job
"$PROGRAM" large.job --print > sheet.txt
test "$(grep -c '  PAINT  ' sheet.txt)" -eq "$(grep -c '^pass ' large.job)"
test "$(grep -c ' is dry$' sheet.txt)" -eq "$(grep -c '^street ' large.job)"
for verb in WAIT DETOUR FLUSH REFILL Done; do grep -q "  $verb  " sheet.txt; done

# Two lanes cross in the far corner. The job opens once the message's bridge line is copied in.
grid 70 > large.job
echo "street Rising Ln: 68x68 - 69x69" >> large.job
echo "street Falling Ln: 69x68 - 68x69" >> large.job
status=0
"$PROGRAM" large.job --print 2> message.txt || status=$?
test "$status" -eq 1
sed -n 's/.*add this line: //p' message.txt >> large.job

# With hyphens in the names, every row has to keep them whole.
sed 's/\([0-9]\)x\([0-9]\)/\1-\2/g' large.job > hyphens.job
"$PROGRAM" hyphens.job --print > sheet.txt
test "$(grep -c '  PAINT  ' sheet.txt)" -eq "$(grep -c '^pass ' large.job)"
grep -q ' 0-0 to 1-0 to 2-0 ' sheet.txt
test "$(grep -c -- '-$' sheet.txt)" -eq 0
