#!/bin/sh
# Runs the built program, $PROGRAM, on very wide, deep and explosive trees, at its default limits.
set -eu

# Runs the program on the file `in`, and checks its exit code and a line of its report. A third
# argument has options to give it.
expect_report() {
  code=0
  timeout 60 "$PROGRAM" in ${3-} > out || code=$?
  [ "$code" = "$1" ] || { echo "expected exit code $1 for '$2', but got $code"; exit 1; }
  grep -qF -- "$2" out || { echo "expected '$2', but got: $(head out)"; exit 1; }
}

faults() { seq "$1" | sed 's/.*/f& = fault/'; }

{ echo 'outcome top = any {'; faults 200000; echo '}'; } > in
expect_report 0 'Single faults: 200,000'

{ echo 'outcome top = at least 3 {'; faults 100; echo '}'; } > in
expect_report 0 'Combinations of 3 faults: 161,700'

# The billion triples are too many to list, but the shared clock is still found.
{
  echo 'outcome top = all { a = new channel, b = new channel, c = new channel }'
  echo 'clock = fault part channel = any { clock'; faults 1000; echo '}'
} > in
expect_report 3 'CUT SHORT by the work limit of 10,000,000 steps.'
expect_report 3 'The list is whole up to 2 faults.'
expect_report 3 'Common cause: clock is behind 1.1, 1.2 and 1.3'

# This has as many levels as a tree may.
{
  printf 'outcome '
  seq 999 | awk '{ print "n" $1 " = any { f" $1 " = fault, n" $1 + 1 " }" }'
  echo 'n1000 = fault'
} > in
expect_report 0 'Single faults: 1,000'

# This stands for 2^60 faults.
{
  echo 'outcome top = new p1 part p61 = fault'
  seq 60 | awk '{ print "part p" $1 " = any { a = new p" $1 + 1 ", b = new p" $1 + 1 " }" }'
} > in
expect_report 3 'The tree is too large to expand'

# Each of 32,768 instances looks up a name of 20 MB, which is never printed.
{
  long=$(head -c 20000000 /dev/zero | tr '\0' n)
  echo "outcome top = new p1 part p16 = any { k.f } k = new $long part $long = any { f = fault }"
  seq 15 | awk '{ print "part p" $1 " = any { a = new p" $1 + 1 ", b = new p" $1 + 1 " }" }'
} > in
expect_report 3 'The tree is too large to expand'

# Each of 400,000 parameters is looked for among the others.
{
  parameters=$(seq 400000 | sed 's/^/x/')
  echo "outcome top = fault part p($parameters) = any { $parameters }"
} > in
expect_report 3 'The tree is too large to expand'

# Prints $1 faults, each with the probability $2.
rated_faults() { faults "$1" | sed "s/$/ @ $2/"; }

# This is close to 1 - e^-2, where a sum of the combinations would be 2.
{ echo 'outcome top = any {'; rated_faults 200000 1e-5; echo '}'; } > in
expect_report 0 'Probability of the outcome: 8.65e-1' --rank=200000

{ echo 'outcome top = all {'; rated_faults 200000 1e-30; echo '}'; } > in
expect_report 0 'Probability of the outcome: 1.00e-6000000' --rank=200000

# Joining these follows a path of 100,000 nodes.
{
  echo 'outcome top = any { a = new channel, b = new channel }'
  echo 'part channel = all {'; rated_faults 100000 0.99999; echo '}'
} > in
expect_report 0 'Probability of the outcome: 6.00e-1' --rank=5

# Their pairs are too many to list.
{
  echo 'outcome top = all { a = new channel, b = new channel }'
  echo 'part channel = any {'; rated_faults 100000 1e-5; echo '}'
} > in
expect_report 3 'Probability of the outcome: 4.00e-1' --rank=5

# In the written order, these 60 pairs need 2^60 nodes.
{
  echo 'outcome top = any { all {'; rated_faults 60 0.1; echo '}'
  seq 60 | sed 's/.*/all { f&, g& = fault @ 0.1 }/'; echo '}'
} > in
expect_report 0 'Probability of the outcome: 4.53e-1' --rank=5

# These need as many in the other order too.
{
  echo 'outcome top = any { all {'; rated_faults 60 0.1; echo '} all {'
  rated_faults 60 0.1 | sed 's/^f/g/'; echo '}'
  seq 60 | sed 's/.*/all { f&, g& }/'; echo '}'
} > in
expect_report 3 "The outcome's probability was CUT SHORT by the work limit" --rank=5

# Of 200,000 faults, the last has failed.
{ echo 'outcome top = any {'; faults 200000; echo '}'; } > in
expect_report 0 'This fault alone causes the outcome.' '-f f200000'

{ echo 'outcome top = at least 2 {'; rated_faults 200000 1e-5; echo '}'; } > in
expect_report 0 'Single faults: 199,999' '-f f200000 -s 1'
expect_report 0 'Probability of the outcome: 8.65e-1' '-f f100000 -s 1 -r 5'

# The failed fault is shared by 50,000 hazards, each of which has a common cause to trace.
{
  echo 'test = fault outcome top = any {'
  seq 50000 | sed 's/.*/all { test, f& = fault, f& }/'; echo '}'
} > in
expect_report 0 'Common cause: f50000 is behind 1.50000.2 and 1.50000.3' '-f test'

# The failed fault settles a gate of 200,000 faults, which each of 60 sizes then passes over.
{
  echo 'outcome top = all { any { relay = fault, at least 100 {'; rated_faults 200000 1e-5
  echo '} }'; seq 60 | sed 's/.*/g& = fault @ 0.1/'; echo '}'
} > in
expect_report 0 'Combinations of 60 faults: 1' '-f relay -s 60'
expect_report 0 'Probability of the outcome: 1.00e-60' '-f relay -r 5'
