#!/bin/sh
# Adds exports that would publish their caller's ticks to a copy of the project, one at a time, and
# fails unless a `claim never uses` refuses each.
set -eu
project=$(cd "$(dirname "$0")/.." && pwd)
copy=$(mktemp -d)
trap 'rm -r "$copy"' EXIT
cd "$project"
cp -R package.stet saved share site src "$copy"
cd "$copy"

# Adds its input to the file $1.
expect_refused() {
  cat "$project/$1" - > "$1"
  if stet check > report 2>&1 || ! grep -q "^$1:.*other-route" report; then
    diff "$project/$1" "$1" || true
    cat report
    echo "No claim refused this edit to $1."
    exit 1
  fi
  cp "$project/$1" "$1"
}

# $2 is a text that the file $1 can make from the caller's ticks.
try_leaks() {
  expect_refused "$1" <<END

export mutation boast(user: User, edit db: State) {
  ticked = $2
  db.names.put(user.id, "Can do {ticked}")
}
END

  # This one reads before its transaction begins.
  expect_refused "$1" <<END

data Boast { ticked: Text }

Boast is backend.Change {
  fn save(self, user: User, edit db: State, edit _tx: backend.Tx) {
    db.names.put(user.id, "Can do {@ticked}")
  }
}

export mutation boast(user: User) -> backend.After<Boast, ()> {
  db = state.database.state()
  backend.After(Boast { ticked: $2 })
}
END

  # This one makes a transaction of its own.
  expect_refused "$1" <<END

export mutation boast(user: User) {
  db = state.database.state()
  ticked = $2
  state.database.change(user, (saved, _) => saved.names.put(user.id, "Can do {ticked}"))
}
END
}

try_leaks src/moves.stet \
  'list(user, db).filter(move => move.standing is :ticked).map(move => move.name).join(", ")'
try_leaks src/today.stet '(plan(user, db)?.ready else []).map(move => move.name).join(", ")'
