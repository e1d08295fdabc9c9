#!/bin/sh
# Shows that the compiler refuses each misuse of a Ref that could free an object while it's held, or
# keep one forever. It runs in the package's folder.
set -eu

mkdir -p tmp
folder=$(mktemp -d tmp/misuse_XXXXXX)
trap 'rm -r "$folder"' EXIT

# Checks a user's program, which has a counter and one reference, and goes on with the given lines.
check() {
  {
    echo 'import refcache'
    echo 'fn main() {'
    echo '  var cache = refcache.Refcache<Text>.new(2)'
    echo '  ref = cache.insert("Algebra")'
    printf '  %s\n' "$@"
    echo '}'
  } > "$folder/main.stet"
  stet check "$folder/main.stet" > "$folder/report" 2>&1
}

complain() {
  echo "check failed: $1" >&2
  cat "$folder/report" >&2
  exit 1
}

# It names the error too, so that a typo in the program can't pass for a refusal.
refused() {
  what=$1 error=$2
  shift 2
  if check "$@"; then complain "$what compiles"; fi
  grep -q "error: $error:" "$folder/report" || complain "$what isn't refused as $error"
}

check 'cache.release(0, ref)' || complain "a correct program is refused"

refused "releasing a Ref twice" use-after-move \
  'cache.release(0, ref)' \
  'cache.release(1, ref)'
refused "using a Ref after its release" use-after-move \
  'cache.release(0, ref)' \
  'Console.print(cache.get(ref))'
refused "releasing a Ref that was forgotten" use-after-move \
  'ref.forget()' \
  'cache.release(0, ref)'
refused "copying a Ref" unmet-trait \
  'cache.release(0, copy ref)' \
  'cache.release(1, ref)'
refused "losing a Ref" not-finished \
  'Console.print(cache.get(ref))'
refused "losing the Ref that a lookup found" not-finished \
  '_ = cache.lookup(0, ref.weak())' \
  'cache.release(0, ref)'
refused "pointing a Ref at another object" private-field \
  'var other = ref' \
  'other.index += 1' \
  'cache.release(0, other)'
refused "copying a counter" use-after-move \
  'var twin = cache' \
  'twin.release(0, cache.acquire(0, ref))' \
  'cache.release(0, ref)'
