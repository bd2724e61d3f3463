#!/bin/sh
# Runs the built program, $PROGRAM, on a large wedding and on the longest arguments that Linux allows.
set -eu

"$PROGRAM" Ada Bo -m "With love" -o large $(seq -f "-g Guest%g" 1 400) > list
test "$(grep -c preview-shut list)" = 50
cat large/*-front.svg | grep -o 'aria-label="Guest[0-9]*"' | sort > seated
seq -f 'aria-label="Guest%g"' 1 400 | sort | diff - seated

expect_too_long() {
  code=0
  "$PROGRAM" "$@" -o refused 2> err || code=$?
  test "$code" = 1
  grep -q "too long" err
  test ! -e refused
}

book=$(seq 1 20000)
expect_too_long Ada Bo -g Jo -m "$book"
expect_too_long Ada Bo -g "$book" -m Hi
expect_too_long "$book" Bo -g Jo -m Hi

# A name that's only a little too long for any berg, and has very many ways to break.
expect_too_long Ada Bo -g "$(yes i | head -n 400)" -m Hi

# One word that changes between felt-tip and font at every character.
expect_too_long Ada Bo -g Jo -m "$(seq 1 60000 | sed 's/.*/#a/' | tr -d '\n')"

# One letter with a tower of accents, which is tried on every berg.
expect_too_long Ada Bo -g "a$(seq 1 60000 | sed "s/.*/$(printf '\314\201')/" | tr -d '\n')" -m Hi

# A list of 400 guests at 40 tables, whose rows are mixed. One table is then saved again.
{ echo Name,Table; for i in $(seq 1 400); do echo "Guest$i,$((i % 40))"; done; } > guests.csv
"$PROGRAM" Ada Bo -m "With love" --list guests.csv -o tables > list
test "$(grep -c preview-shut list)" = 80
for table in $(seq 0 39); do
  cat tables/table-$table-card-*-front.svg > fronts
  test "$(grep -c "aria-label=\"Table $table\"" fronts)" = 12
  grep -o 'aria-label="Guest[0-9]*"' fronts | sort > seated
  sed -n "s/\(.*\),$table\$/aria-label=\"\1\"/p" guests.csv | sort | diff - seated
done

seq 1000 100000 | sed 's/.*/Guest&,&/' >> guests.csv
"$PROGRAM" Ada Bo -m "With love" --list guests.csv --only 7 -o one > list
test "$(grep -c svg list)" = 20
for file in $(grep svg list); do cmp "one/$file" "tables/$file"; done

printf 'Name,Table\n"%s",1\nJo,"%s"\n' "$book" "$book" > guests.csv
expect_too_long Ada Bo --list guests.csv -m Hi
printf 'Name,Table\nJo,"%s"\n' "$book" > guests.csv
expect_too_long Ada Bo --list guests.csv -m Hi
