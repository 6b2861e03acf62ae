#!/bin/sh
# Checks that a user's program doesn't compile if it mixes two kinds (rule 7 of NOTES.md), or
# changes what a generator, a layout or an identifier holds.
set -eu
. test/support/user_project.sh

failures=0

report() {
  printf '%s\n  %s\n' "$1" "$2"
  cat check.log
  failures=$((failures + 1))
}

# Checks a module that has one line of the user's own.
check() {
  cat > src/shop.stet <<END
import local/tickid

pub type Order {}
pub type Customer {}
pub type Id<Kind> = tickid.Id<Kind>
pub type Generator<Kind> = tickid.Generator<Kind>
pub type Reserving<Kind> = tickid.ReservingGenerator<Kind>
pub type Layout = tickid.Layout

pub fn cancel(_order: Id<Order>) {}

$1
END
  stet check src/shop.stet > check.log 2>&1
}

compiles() {
  check "$1" || report "This should compile:" "$1"
}

# It has to fail with this error code, so that a slip in the line can't pass for a refusal.
refused() {
  if check "$2" || ! grep -q "^src/shop.stet:.*: error: $1:" check.log; then
    report "This should be refused with $1:" "$2"
  fi
}

# The line has to compile when KIND is Order, and be refused when it's Customer.
only_orders() {
  compiles "$(echo "$2" | sed s/KIND/Order/g)"
  refused "$1" "$(echo "$2" | sed s/KIND/Customer/g)"
}

# Passing and storing
only_orders type-mismatch 'pub fn f(id: Id<KIND>) { cancel(id) }'
only_orders type-mismatch 'pub fn f(id: Id<KIND>) -> Id<Order> { id }'
only_orders type-mismatch 'pub fn f(edit ids: Set<Id<Order>>, id: Id<KIND>) { ids.add(id) }'
only_orders type-mismatch 'pub fn f(g: Generator<KIND>) -> Generator<Order> { g }'

# Comparing
only_orders not-comparable 'pub fn f(a: Id<Order>, b: Id<KIND>) -> Bool { a == b }'
only_orders not-comparable 'pub fn f(a: Id<Order>, b: Id<KIND>) -> Bool { a < b }'

# Resuming
only_orders type-mismatch \
  'pub fn f(l: Layout, id: Id<KIND>) -> Generator<Order> { Generator<Order>.resume(l, 0, id) }'
only_orders type-mismatch \
  'pub fn f(l: Layout, id: Id<KIND>) -> Generator<Order> { Generator.resume(l, 0, id) }'

# A generator gives only its own kind, and is followed by a generator of that kind.
only_orders type-mismatch 'pub fn f(edit g: Generator<KIND>, now: Moment) { cancel(g.issue(now)) }'
only_orders type-mismatch 'pub fn f(g: Generator<KIND>, now: Moment) { cancel(g.next(now).0) }'
only_orders type-mismatch \
  'pub fn f(g: Generator<KIND>, now: Moment) -> Generator<Order> { g.next(now).1 }'

# A reserving worker's marks and identifiers are of its own kind too.
only_orders type-mismatch 'pub fn f(edit g: Reserving<Order>, mark: Id<KIND>) { g.confirm(mark) }'
only_orders type-mismatch \
  'pub fn f(l: Layout, id: Id<KIND>) -> Reserving<Order> { Reserving.resume(l, 0, id, 1s) }'
only_orders type-mismatch 'pub fn f(g: Reserving<KIND>, at: Moment) { cancel(g.mark_to_save(at)) }'
only_orders type-mismatch 'pub fn f(edit g: Reserving<KIND>, now: Moment) { cancel(g.issue(now)) }'
only_orders type-mismatch 'pub fn f(edit g: Reserving<KIND>) -> Id<Order>? { g.close() }'

# One function can't pass on the refusals of two kinds, as README.md says.
only_orders type-shape \
  'pub fn f(a: Reserving<Order>, b: Reserving<KIND>, at: Moment) { _ = (a.next(at), b.next(at)) }'

# The plain generator inside a reserving one would issue with nothing reserved.
refused private-field 'pub fn f(g: Reserving<Order>, now: Moment) { cancel(g.plain.next(now).0) }'

# A number or a text becomes an identifier only by a call that says so.
compiles 'pub fn f(id: Id<Customer>) { cancel(Id.from_bits(id.bits)) }'
refused type-mismatch 'pub fn f(id: Id<Customer>) { cancel(id.bits) }'
refused type-mismatch 'pub fn f(id: Id<Customer>) { cancel(id.text()) }'
refused private-field 'pub fn f(id: Id<Customer>) { cancel(Id { ..id }) }'

# The proofs of rules 1 to 3, 5 and 8 to 10 suppose that only the package changes these fields.
read_only() {
  type=$1
  shift
  for field in "$@"; do
    compiles "pub fn f(a: $type, b: $type) -> Bool { a.$field == b.$field }"
    refused private-field "pub fn f(edit a: $type, b: $type) { a.$field = b.$field }"
  done
}

read_only 'Id<Order>' bits
read_only 'Generator<Order>' layout worker max_lead last
read_only 'Reserving<Order>' span confirmed is_closed
read_only Layout epoch tick_length time_bits worker_bits counter_bits

[ "$failures" -eq 0 ]
