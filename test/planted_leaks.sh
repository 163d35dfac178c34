#!/bin/sh
# Plants leaks in a copy of the project, and expects the compiler to refuse each one.
set -eu

project=$PWD
copy=$(mktemp -d)
trap 'rm -rf "$copy"' EXIT

copy_afresh() {
  rm -rf "$copy/site"
  mkdir "$copy/site"
  (cd "$project" && cp -R package.stet saved "$copy" &&
    cp -R site/index.html site/style.css site/public site/src "$copy/site")
  cd "$copy"
}

# Adds $2 to the desk's module $1, and has the lineup mark whoever $3 gives. Stet has to report $4.
expect_refused() {
  copy_afresh
  printf '\n%s\n' "$2" >> "site/src/desk/$1.stet"
  lineup=$project/site/src/accusation.stet
  {
    grep -qx "import ./desk/$1" "$lineup" || echo "import ./desk/$1"
    sed "s|<b>{person.full_name}</b>|& if person == $1.$3 { <small>\"looks nervous\"</small> }|" \
      "$lineup"
  } > site/src/accusation.stet

  if report=$(stet check 2>&1); then
    echo "This leak got through: $2"
    exit 1
  fi

  case $report in
    *"$4"*) ;;
    *) printf 'This leak should have been refused with "%s": %s\n%s\n' "$4" "$2" "$report"; exit 1 ;;
  esac
}

# These are planted beside the sealed night.
in_evidence() { expect_refused evidence "$@"; }

in_evidence 'pub live hint = @mystery.answer.person' hint 'pub live hint = @mystery.answer.person'

opened='claim never uses Envelope.open'
dealt='claim never uses deal'
in_evidence 'pub live hint = @mystery.open().answer.person' hint "$opened"
in_evidence 'pub var hint = @mystery.open().answer.person' hint "$opened"
in_evidence 'pub fn hint() -> cast.Person { @mystery.open().answer.person }' 'hint()' "$opened"
in_evidence 'pub fn hint() -> cast.Person { Envelope(current.id).open().answer.person }' 'hint()' \
  "$opened"
in_evidence 'pub live hint = @mystery' 'hint.open().answer.person' "$opened"
in_evidence 'pub var hint = cast.Person.cook
task peek { @hint = @mystery.open().answer.person }' hint "$opened"
in_evidence 'pub live hint = @mystery.mystery.answer.person' hint private-field
in_evidence 'pub live hint = dealer.deal(current.id).answer.person' hint "$dealt"

# No other module of the desk, old or new, can reach that night or get one of its own.
expect_refused glass 'pub live hint = evidence.mystery.open().answer.person' hint not-public
expect_refused deeds 'pub live hint = dealer.deal(current.id).answer.person' hint "$dealt"
expect_refused leak 'import ./current
import ./envelope { Envelope }

pub live hint = Envelope(current.id).open().answer.person' hint "$opened"
expect_refused leak 'import random
import ../rules/cast { Person }
import ../rules/dealer
import ./current

pub fn hint() -> Person {
  var rng = random.new(current.id.number)
  dealer.lay_trails(:ordinary, [], edit rng)?.first()?.crossing.person else :cook
}' 'hint()' not-public

# The claims see only the functions that the page calls, so no file of the page may have others.
uncalled() { stet check --unused 2>&1 | grep '^site/src/[^:]*\.stet:'; }

copy_afresh
if uncalled; then
  echo "Call or remove that, so that the claims in app.stet can see whether it reads the night."
  exit 1
fi

for file in site/src/desk/*.stet; do printf '\n%s\n' 'pub fn hint() -> Int { 0 }' >> "$file"; done
printf '\n%s\n' 'pub fn peek() -> cast.Person { @mystery.open().answer.person }' \
  >> site/src/desk/evidence.stet
found=$(uncalled || true)
for expected in site/src/desk/*.stet peek; do
  case $found in
    *"$expected"*) ;;
    *) echo "A function that nothing calls yet got through: $expected"; exit 1 ;;
  esac
done
