#!/bin/sh
# Runs the built program, $PROGRAM, on real files and pipes. It starts in an empty folder.
set -eu

cat > scans.csv <<END
reel,time,moisture,thickness
7,2027-01-06T08:00:00Z,6.4,104.2
7,2027-01-06T08:00:30Z,41.9,104.5
8,2027-01-06T08:50:00Z,6.6,103.9
END

"$PROGRAM" create db
"$PROGRAM" load db scans.csv
"$PROGRAM" withdraw db 7@2027-01-06T08:00:15Z 7

# A store's own output can be corrected and piped back into it.
"$PROGRAM" read db 8 | sed s/,6.6,/,6.7,/ | "$PROGRAM" load db

"$PROGRAM" read db > out
diff - out <<END
reel,time,moisture,thickness
7,2027-01-06T08:00:00.000Z,6.4,104.2
8,2027-01-06T08:50:00.000Z,6.7,103.9
END
