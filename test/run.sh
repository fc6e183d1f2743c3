#!/bin/sh
# Tests the built program, $PROGRAM, with real processes. It runs in an empty folder.
set -eu

cat > elements.csv <<END
epoch,semi_major_axis_km,eccentricity,inclination,raan,arg_of_perigee,mean_anomaly
2000-01-01T12:00:00Z,7000,0,90,0,0,90
END

"$PROGRAM" visibility --site=pole --latitude=90 --longitude=0 --min-elevation=10 \
  --start=946728000 --end=946734000 < elements.csv > out
diff - out <<END
946728000 946728269
946733568 946734000
END
