#!/bin/sh
# Runs the built program through real files and pipes.
set -eu

cat > in.wkt <<END
POLYGON ((0 0, 900 0, 900 900, 0 900, 0 0))
POLYGON ((900 0, 1800 0, 1800 900, 900 900, 900 0))
END

"$PROGRAM" pack in.wkt -o in.parc
"$PROGRAM" unpack in.parc -o out.wkt
cmp in.wkt out.wkt

cat in.wkt | "$PROGRAM" pack | cmp - in.parc
cat in.parc | "$PROGRAM" unpack | cmp - in.wkt
"$PROGRAM" info in.parc | grep -qx 'stored edges: 7'

code=0
head -c 20 in.parc | "$PROGRAM" unpack -o out.wkt 2> err || code=$?
[ "$code" = 1 ]
grep -q checksum err
cmp in.wkt out.wkt

code=0
"$PROGRAM" pack -o out.wkt < out.wkt 2> err || code=$?
cmp in.wkt out.wkt
[ "$code" = 2 ]

"$PROGRAM" --help | grep -q usage
