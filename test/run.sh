#!/bin/sh
set -eu
# Runs the built program, $PROGRAM, on real hollow files and links. It starts in an empty folder.

# Runs the program, checks its exit code, and compares what it prints with standard input.
expect_report() {
  expected_code=$1
  shift
  code=0
  "$PROGRAM" "$@" > out 2>&1 < /dev/null || code=$?
  sed "s|$(pwd -P)|HERE|g" out > shown
  diff -u - shown
  [ "$code" = "$expected_code" ] || { echo "$*: exit code $code, not $expected_code"; exit 1; }
}

mkdir -p school/maths school/science school/art school/music usb
echo "1 + 1" > school/maths/sums.txt
truncate -s 70MB school/maths/fractions.mp4
ln -s ../maths/fractions.mp4 school/science/fractions.mp4
truncate -s 900MB school/art/gallery.mp4
echo "la la" > usb/song.txt
ln -s ../../usb/song.txt school/music/song.txt
cat > term.csv <<END
date,time,lesson,path
2027-02-01,09:00,Maths,maths
2027-02-01,11:00,Art,art
2027-02-02,09:00,Science,science
2027-02-03,09:00,Music,music
END

expect_report 1 term.csv school --also usb --allowance 100MB <<END
Lessons
  2027-02-01 09:00 Maths: NOT READY until fetched
    maths/fractions.mp4: hollow, with no stored data
  2027-02-01 11:00 Art: NOT READY, and 870.0 MB over the allowance
    art/gallery.mp4: hollow, with no stored data
  2027-02-02 09:00 Science: NOT READY until fetched
    science/fractions.mp4 (link) -> maths/fractions.mp4: hollow, with no stored data
  2027-02-03 09:00 Music: ready
    music/song.txt (link) -> HERE/usb/song.txt: here

Fetch, most urgent first
  1.   70.0 MB  maths/fractions.mp4
                for 2027-02-01 09:00 Maths, and 1 other lesson

Still lacking after that
  2.  900.0 MB  art/gallery.mp4
                for 2027-02-01 11:00 Art

Ready now: 1 of 4 lessons.
Fetching takes 70.0 MB of the 100.0 MB allowance, and completes 2 more.
Survey again afterwards, since a fetched file may be a stand-in itself.
END

mkdir school/french usb/history
echo "bonjour" > school/french/words.txt
echo "1788" > usb/history/dates.txt
ln -s words.txt school/french/inside.txt
ln -s /etc/passwd school/french/outside.txt
ln -s circle school/french/circle
ln -s gone "school/french/$(printf 'two\nlines\377')"
ln -s ../usb/history school/history
printf 'date,lesson,path\n2027-02-01,French,french/\n2027-02-02,History,history\n' > links.csv

expect_report 1 links.csv school --also usb --allowance 0 <<END
Lessons
  2027-02-01 French: NOT READY, and fetching alone won't mend it
    french/circle (link) -> french/circle: goes round in a loop
    french/outside.txt (link) -> /etc/passwd: outside the given folders (see --also)
    french/two�lines� (link) -> french/gone: missing
  2027-02-02 History: ready
    history (link) -> HERE/usb/history: a folder

Ready now: 1 of 2 lessons.
END

# A downloader reserves the whole length, and the connection drops after the first megabyte.
mkdir school/reef
yes | head -c 1000000 > school/reef/reef.mp4
fallocate -l 5MB school/reef/reef.mp4
printf 'date,lesson,path\n2027-02-01,Reef,reef\n' > reef.csv

expect_report 1 reef.csv school --allowance 5MB <<END
Lessons
  2027-02-01 Reef: NOT READY until fetched
    reef/reef.mp4: starts or ends with nothing but zeros

Fetch, most urgent first
  1.    5.0 MB  reef/reef.mp4
                for 2027-02-01 Reef

Ready now: 0 of 1 lesson.
Fetching takes 5.0 MB of the 5.0 MB allowance, and completes 1 more.
Survey again afterwards, since a fetched file may be a stand-in itself.
END

# Two lessons have hard links to one partly stored video, and the allowance only covers it once.
mkdir school/a school/b
echo "a start" > school/a/tides.mp4
truncate -s 30MB school/a/tides.mp4
ln school/a/tides.mp4 school/b/waves.mp4
printf 'date,lesson,path\n2027-02-01,A,a\n2027-02-02,B,b\n' > shared.csv

expect_report 1 shared.csv school --allowance 50MB <<END
Lessons
  2027-02-01 A: NOT READY until fetched
    a/tides.mp4: only partly stored
  2027-02-02 B: NOT READY until fetched
    b/waves.mp4 (hard link) -> a/tides.mp4: only partly stored

Fetch, most urgent first
  1.   30.0 MB  a/tides.mp4
                for 2027-02-01 A, and 1 other lesson

Ready now: 0 of 2 lessons.
Fetching takes 30.0 MB of the 50.0 MB allowance, and completes 2 more.
Survey again afterwards, since a fetched file may be a stand-in itself.
END

truncate -s 200 hollow.csv
expect_report 2 hollow.csv school --allowance 100MB <<END
really-here: hollow.csv: it may be a placeholder, so fetch it first
END

expect_report 2 school school --allowance 100MB <<END
really-here: school: it's a folder
END

# A pipe has no stored data, but isn't a placeholder.
mkfifo piped.csv
printf 'date,lesson,path\n2027-02-01,Sums,maths/sums.txt\n' | timeout 20 tee piped.csv > /dev/null &
expect_report 0 piped.csv school --allowance 0 <<END
Lessons
  2027-02-01 Sums: ready

Ready now: 1 of 1 lesson.
END
wait

code=0
"$PROGRAM" term.csv school --allowance 100MB > /dev/full 2> err || code=$?
[ "$code" = 3 ] || { echo "a lost report gave exit code $code, not 3"; exit 1; }
grep -q "the report is incomplete" err
