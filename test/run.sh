#!/bin/sh
# Tests the output and exit codes of the built program, $PROGRAM. It runs in an empty folder.
set -eu

# Runs a command, saves what it prints in the files out and err, and checks its exit code.
expect_exit() {
  expected_code=$1
  shift
  code=0
  "$@" > out 2> err || code=$?
  if [ "$code" != "$expected_code" ]; then
    echo "$*: expected exit code $expected_code, but got $code: $(cat err)"
    exit 1
  fi
}

expect_text() {
  grep -qF -- "$2" "$1" || { echo "expected '$2' in $1, but got: $(cat "$1")"; exit 1; }
}

cp "$(dirname "$0")/../example/budget.txt" budget.txt
expect_exit 0 "$PROGRAM" budget.txt
mv out sheet

mkdir round-1  # An empty folder will do.
expect_exit 0 "$PROGRAM" budget.txt --out round-1/
expect_text out 'No other division covers more.'
diff sheet round-1/private/gaps.txt
[ "$(ls round-1/applications | wc -l)" = 10 ]
expect_text round-1/applications/alder-foundation.txt 'We request 25,000.00'

umask 000
expect_exit 0 "$PROGRAM" budget.txt --out round-2
diff -r round-1 round-2
for path in round-2/* round-2/*/*; do
  ls -ld "$path" > mode
  grep -q '^....------' mode || { echo "others can use this: $(cat mode)"; exit 1; }
done

# A folder with only a hidden file in it isn't empty, and a link isn't followed.
mkdir mine
echo 'my notes' > mine/.notes
ln -s mine link
expect_exit 3 "$PROGRAM" budget.txt --out mine
expect_exit 3 "$PROGRAM" budget.txt --out link
[ "$(ls -A link/)" = .notes ]
expect_text mine/.notes 'my notes'

expect_exit 3 "$PROGRAM" budget.txt --out round-1
expect_text err 'name a new folder'
diff -r round-1 round-2

# However the path ends, the folder is saved whole, or else the message says what to do.
top=$PWD
for start in '' ./ ../here/ "$top/paths/here/"; do
  for end in . .. ../here/. ../full ../full/.. ../file ../empty new "$(printf %0300d 0)"; do
    for path in "$start$end" "$start$end/"; do
      rm -rf paths
      mkdir -p paths/here paths/empty paths/full/mine
      touch paths/file
      code=0
      (cd paths/here && "$PROGRAM" "$top/budget.txt" --out "$path") > out 2> err || code=$?
      case $path in
        *new | *new/ | *empty | *empty/ | *here/./)
          [ "$code" = 0 ]
          diff -r round-1 "paths/here/$end" ;;
        *)
          [ "$code" = 3 ]
          expect_text err 'name a new folder'
          [ -z "$(ls -A paths/here)" ] ;;
      esac
    done
  done
done

# The folder is saved before the summary is printed, so it's whole even if that fails.
expect_exit 3 sh -c '"$PROGRAM" budget.txt --out unprinted > /dev/full'
diff -r round-1 unprinted
expect_text err 'the folder was saved in full'

# However printing fails, the message says that the folder was saved exactly when it was.
for redirection in '> /dev/full' '>&-' '1< budget.txt'; do
  for option in '--out unprinted' '--out mine' ''; do
    rm -rf unprinted
    expect_exit 3 sh -c "\"\$PROGRAM\" budget.txt $option $redirection"
    case $option in
      *unprinted) diff -r round-1 unprinted; expected='saved in full' ;;
      *mine) expected="couldn't write" ;;
      '') expected='incomplete' ;;
    esac
    said=$(grep -oE "saved in full|couldn't write|incomplete" err)
    [ "$said" = "$expected" ] || { echo "expected only '$expected', but got: $(cat err)"; exit 1; }
  done
done

# A sent folder is found from the budget file, wherever the run starts, and is only read.
mkdir plans
ln -s ../round-1 plans/linked
for folder in ../round-1 ../round-1/ linked "$top/round-1"; do
  sed "s|^funder: Alder.*|&\\n  sent: $folder|; s/ceiling: 20,000/ceiling: 25,000/" budget.txt > plans/next.txt
  rm -rf later
  expect_exit 0 "$PROGRAM" plans/next.txt --out later
  expect_text out '25,000.00 is pending'
  expect_text later/sent/alder-foundation.txt 'We request 25,000.00'
  (cd plans && "$PROGRAM" next.txt) | diff - later/private/gaps.txt
  for inside in round-1 round-1/more plans/linked/applications/more; do
    expect_exit 3 "$PROGRAM" plans/next.txt --out "$inside"
    expect_text err 'name a new folder outside it'
  done
done
diff -r round-1 round-2

for folder in round-1 next.txt ../mine; do
  sed "s|^funder: Alder.*|&\\n  sent: $folder|" budget.txt > plans/next.txt
  expect_exit 1 "$PROGRAM" plans/next.txt --out refused
  expect_text err "the record in \"$folder\""
  [ ! -e refused ]
done

# The example has both lists.
sed 's/category: Salaries/category: Salarys/' budget.txt > typo.txt
expect_exit 1 "$PROGRAM" typo.txt
expect_text err '"Salarys" isn'"'t on your list of categories"
sed 's/project: Garden/project: Gardens/' budget.txt > typo.txt
expect_exit 1 "$PROGRAM" typo.txt
expect_text err '"Gardens" isn'"'t on your list of projects"

echo 'excludes: Slaries' >> budget.txt
expect_exit 1 "$PROGRAM" budget.txt --out round-3
expect_text err 'no cost, category or project is called "Slaries"'
[ ! -e round-3 ]

expect_exit 2 "$PROGRAM" missing
expect_text err 'no such file or folder'

expect_exit 0 "$PROGRAM" --help
expect_text out usage
