#!/bin/sh
# Plants leaks in a copy of the project, and expects the compiler to refuse each one.
set -eu

project=$PWD
copy=$(mktemp -d)
trap 'rm -rf "$copy"' EXIT

# Adds $1 to the desk, and has the lineup mark whoever $2 gives. Stet has to report $3.
expect_refused() {
  rm -rf "$copy/site"
  mkdir "$copy/site"
  (cd "$project" && cp -R package.stet saved "$copy" &&
    cp -R site/index.html site/style.css site/public site/src "$copy/site")
  cd "$copy"
  printf '\n%s\n' "$1" >> site/src/desk.stet
  sed "s|<b>{person.full_name}</b>|& if person == $2 { <small>\"looks nervous\"</small> }|" \
    "$project/site/src/accusation.stet" > site/src/accusation.stet

  if report=$(stet check 2>&1); then
    echo "This leak got through: $1"
    exit 1
  fi

  case $report in
    *"$3"*) ;;
    *) printf 'This leak should have been refused with "%s": %s\n%s\n' "$3" "$1" "$report"; exit 1 ;;
  esac
}

expect_refused 'pub live hint = @mystery.answer.person' desk.hint 'pub live hint = @mystery.answer.person'

opened='claim never uses Envelope.open'
expect_refused 'pub live hint = @mystery.open().answer.person' desk.hint "$opened"
expect_refused 'pub var hint = @mystery.open().answer.person' desk.hint "$opened"
expect_refused 'pub fn hint() -> Person { @mystery.open().answer.person }' 'desk.hint()' "$opened"
expect_refused 'pub fn hint() -> Person { Envelope(@id).open().answer.person }' 'desk.hint()' "$opened"
expect_refused 'pub live hint = @mystery' 'desk.hint.open().answer.person' "$opened"
expect_refused 'pub var hint = Person.cook
task peek { @hint = @mystery.open().answer.person }' desk.hint "$opened"
expect_refused 'pub live hint = @mystery.mystery.answer.person' desk.hint private-field
expect_refused 'pub live hint = dealer.deal(@id).answer.person' desk.hint 'claim never uses deal'
expect_refused 'pub live hint = dealer.deal_hard(@id.number).answer.person' desk.hint private

# The claims see only the functions that the page calls, so the desk may have no others.
uncalled() { stet check --unused 2>&1 | grep '^site/src/desk.stet'; }

cp "$project/site/src/desk.stet" "$project/site/src/accusation.stet" site/src
if uncalled; then
  echo "Call or remove that, so that the claims in app.stet can see whether it reads the night."
  exit 1
fi

printf '\n%s\n' 'pub fn hint() -> Person { @mystery.open().answer.person }' >> site/src/desk.stet
uncalled > /dev/null || { echo "A leak that nothing calls yet got through."; exit 1; }
