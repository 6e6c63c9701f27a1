#!/bin/sh
# Runs the built program, $PROGRAM, with real processes, locks and files. It starts in an empty
# folder. Its runs are in the past, so the policy decides whether their deadlines have passed.
set -eu

mkdir shared public
lastpiece() { "$PROGRAM" --shared shared --public public "$@"; }
fail() { echo "$*"; exit 1; }

set_deadline() {
  cat > shared/policy.json <<END
{"run_hours": [0, 6, 12, 18], "deadline_minutes": $1, "pieces": [
  {"name": "wind", "rule": "required"},
  {"name": "rain", "rule": "borrow"},
  {"name": "temperature", "rule": "borrow_or_omit"}]}
END
}

# Checks that the revision in folder $1 has just the files that its manifest lists, by checksum,
# and that they're read-only.
check_revision() {
  listed=$(sed -n 's/.*"sha256": "\(.*\)"/\1/p' "$1/manifest.json" | sort)
  found=$(sha256sum "$1"/pieces/* | cut -d ' ' -f 1 | sort)
  [ "$listed" = "$found" ] || fail "$1 doesn't match its manifest"
  if stat -c %A "$1/manifest.json" "$1"/pieces/* | grep -q w; then fail "$1 has a writable file"; fi
}

check_latest() {
  [ "$(readlink "public/$1/latest")" = "$2" ] || fail "the latest for $1 isn't $2"
  check_revision "public/$1/latest"
}

# Usage: kill_repeatedly DELAYS CHECK ARGUMENT...
# Starts the program once for each delay, kills it after that many seconds, and then runs CHECK.
kill_repeatedly() {
  delays=$1 check=$2
  shift 2
  for delay in $delays; do
    code=0
    timeout -s KILL "$delay" "$PROGRAM" --shared shared --public public "$@" > /dev/null || code=$?
    [ $code = 0 ] || [ $code = 137 ] || fail "$1 exited with $code"
    $check
  done
}

# Before the deadline, two runs' producers and a seal all race. Each edition is published once.
set_deadline 100000000
for piece in wind rain temperature; do echo "$piece" > "$piece"; done
for day in $(seq 10 29); do
  hour=2020-01-${day}T18Z
  jobs=
  for run in 00 06; do
    for piece in wind rain temperature; do
      lastpiece deposit --run "2020-01-${day}T${run}Z" --for "$hour" "$piece" "$piece" >> log &
      jobs="$jobs $!"
    done
  done

  lastpiece seal >> log
  for job in $jobs; do wait "$job"; done
  [ "$(grep -c "^$hour.*published" log)" = 2 ] || fail "$hour wasn't published once for each run"
  check_latest "$hour" "run-2020-01-${day}T06Z/r1"
done

# After the deadline, large pieces are borrowed and revised, despite kills.
set_deadline 90
hour=2020-02-01T18Z
edition=public/$hour/run-2020-02-01T06Z
head -c 200000000 /dev/urandom > large
lastpiece deposit --run 2020-02-01T00Z --for $hour rain large > /dev/null
check_first_revision() { if [ -e $edition/r1 ]; then check_revision $edition/r1; fi; }
kill_repeatedly "0.02 0.05 0.1 0.2 0.4 0.8" check_first_revision \
  deposit --run 2020-02-01T06Z --for $hour wind large

lastpiece deposit --run 2020-02-01T06Z --for $hour wind large > /dev/null
check_latest $hour run-2020-02-01T06Z/r1
cmp large $edition/r1/pieces/rain
lastpiece deposit --run 2020-02-01T06Z --for $hour rain rain > /dev/null
check_latest $hour run-2020-02-01T06Z/r2
[ $edition/r1/pieces/wind -ef $edition/r2/pieces/wind ] || fail "the revisions don't share a file"
leftovers=$(find shared public -name '.*' ! -name .lock ! -name .public-id)
[ -z "$leftovers" ] || fail "the kills left these behind: $leftovers"

# A pipe looks finished even if its writer died, so it's refused, and without waiting for a writer.
mkfifo pipe
if lastpiece deposit --run 2020-02-01T06Z --for $hour temperature pipe 2> err; then
  fail "a pipe was deposited"
fi

grep -q "it's a pipe" err || fail "a pipe was refused with: $(cat err)"

# The lock is an ordinary flock, and status doesn't need it.
exec 9< shared/$hour/.lock
flock 9
if lastpiece --wait 100ms seal 2> err; then fail "seal ignored the lock"; fi
grep -q "$hour/.lock" err || fail "seal gave up with: $(cat err)"
lastpiece status --for $hour | grep -q "revision 2 (omitted temperature), latest"
exec 9<&-

# A large correction takes effect once, despite kills.
echo more >> large
amend="--run 2020-02-01T06Z --for $hour --reason rerun"
kill_repeatedly "0.02 0.05 0.1 0.2 0.4 0.8" true correct $amend wind large

lastpiece correct $amend wind large > /dev/null
check_latest $hour run-2020-02-01T06Z/r3
cmp large $edition/r3/pieces/wind

# Withdrawals race with each other and with the older run, which ends up as the latest.
jobs=
for _ in 1 2 3; do
  lastpiece withdraw $amend wind > /dev/null &
  jobs="$jobs $!"
done

lastpiece deposit --run 2020-02-01T00Z --for $hour wind wind > /dev/null
for job in $jobs; do wait "$job"; done
check_latest $hour run-2020-02-01T00Z/r1
[ "$(grep -c '"action"' public/$hour/notices.json)" = 2 ] || fail "a notice wasn't given just once"

# Waivers race with each other. One is the first, and the edition goes out once.
hour=2020-02-02T18Z
lastpiece deposit --run 2020-02-02T06Z --for $hour wind wind > /dev/null
jobs=
for _ in 1 2 3; do
  lastpiece waive --run 2020-02-02T06Z --for $hour rain >> waivers &
  jobs="$jobs $!"
done

lastpiece status --for $hour > /dev/null
for job in $jobs; do wait "$job"; done
check_latest $hour run-2020-02-02T06Z/r1
[ "$(grep -c ': waived rain' waivers)" = 1 ] || fail "rain wasn't waived just once"
[ "$(grep -c published waivers)" = 1 ] || fail "$hour wasn't published just once"

# A forecast time with large pieces, one of them withdrawn, is retired beside seal, despite kills.
hour=2020-02-01T18Z
for _ in $(seq 30); do lastpiece seal --for $hour; done > sealed &
sealer=$!
kill_repeatedly "0.002 0.005 0.01 0.02 0.05" true retire --for $hour

[ "$(lastpiece retire --for $hour)" = "$hour: retired" ] || fail "$hour wasn't retired"
wait $sealer
[ ! -s sealed ] || fail "seal said, during a retirement: $(cat sealed)"
leftovers=$(find shared public -name "*$hour")
[ -z "$leftovers" ] || fail "the retirement left these behind: $leftovers"

# Whatever the umask, all can read what's put in either folder.
hour=2020-02-03T18Z
(
  umask 077
  for piece in wind rain temperature; do
    lastpiece deposit --run 2020-02-03T06Z --for $hour $piece $piece > /dev/null
  done

  lastpiece correct --run 2020-02-03T06Z --for $hour --reason rerun rain wind > /dev/null
)

locked=$(find shared/$hour public/$hour -type d ! -perm -555 -o -type f ! -perm -444)
[ -z "$locked" ] || fail "readers are locked out of these: $locked"

# A default ACL overrides the umask. This one is u::rwx,g::r-x,o::---, if the machine can set it.
if python3 -c 'import os; os.setxattr("public", "system.posix_acl_default",
    bytes.fromhex("02000000 01000700ffffffff 04000500ffffffff 20000000ffffffff"))' 2> /dev/null; then
  chmod 755 public
  if lastpiece seal 2> err; then fail "seal ignored a default ACL"; fi
  grep -q "public: its default ACL" err || fail "a default ACL was refused with: $(cat err)"
fi
